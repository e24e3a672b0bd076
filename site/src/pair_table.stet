// The same votes as the chart, to sort, search and filter, or to hear from a screen reader.
import fields
import extra/data_table { DataTable, Query, column }
import ./pairs { Pair, outcome }

data Row { a: Text, b: Text, for_a: Int, for_b: Int, result: Text }
pub Row is fields.Fields

fn row_of(pair: Pair) -> Row {
  Row {
    a: pair.a.title(),
    b: pair.b.title(),
    for_a: pair.votes.first,
    for_b: pair.votes.second,
    result: outcome(pair.votes.verdict()),
  }
}

pub view PairTable(pairs: [Pair]) {
  var query = Query { page_size: 10 }

  live columns = [
    column("a", "Tooth A"),
    column("b", "Tooth B"),
    column("for_a", "Votes for A", numeric: true),
    column("for_b", "Votes for B", numeric: true),
    column("result", "Result", filter: true),
  ]

  live table = data_table.table(
    pairs.map(row_of),
    row => "{row.a}, {row.b}",
    @columns,
    @query,
    on.query: @query = value,
  )

  <DataTable table={@table} label="Votes on each pair"/>
}
