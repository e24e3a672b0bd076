// Every pair of teeth, with its votes.
import ./history { History }
import ./order { shared_order }
import ./teeth { Tooth, has_no_repeats }
import ./votes { Tally, Verdict, tally }

// `column` and `row` are the positions of `a` and `b` in the list that the pairs were made from.
pub data Pair { a: Tooth, b: Tooth, column: Size, row: Size, votes: Tally }

// The teeth that fall, in their order, and then the rest.
pub fn all_teeth(order: [Tooth]) -> List<Tooth> {
  claim every tooth: Tooth { result.has(tooth) }
  claim result.size >= order.size and result[..order.size] == order
  claim if has_no_repeats(order) { has_no_repeats(result) }

  rest = Tooth.all.filter(tooth => not order.has(tooth))
  prove has_no_repeats(rest)
  order + rest
}

pub fn pairs_of(histories: [History], teeth: [Tooth]) -> List<Pair> {
  claim every pair in result { is_in_its_square(histories, teeth, pair) }

  // Each square below the chart's diagonal is filled, and only once.
  claim every column in 0..teeth.size {
    every row in column + 1..teeth.size { has_square(result, column, row) }
  }

  claim is_in_chart_order(result)

  var pairs = List<Pair>()
  for column, a in teeth {
    for row in column + 1..teeth.size {
      invariant every pair in pairs {
        is_in_its_square(histories, teeth, pair)
          and (pair.column < column or (pair.column == column and pair.row < row))
      }

      b = teeth[row]
      pairs.push(Pair { a, b, column, row, votes: tally(histories, a, b) })
    }
  }

  pairs
}

// A pair has the teeth that label its column and its row, and the votes on those two.
spec fn is_in_its_square(histories: [History], teeth: [Tooth], pair: Pair) -> Bool {
  pair.column < pair.row < teeth.size
    and pair.a == teeth[pair.column]
    and pair.b == teeth[pair.row]
    and pair.votes == tally(histories, pair.a, pair.b)
}

spec fn has_square(pairs: [Pair], column: Int, row: Int) -> Bool {
  any pair in pairs { pair.column == column and pair.row == row }
}

spec fn is_in_chart_order(pairs: [Pair]) -> Bool {
  every later in 0..pairs.size {
    every earlier in 0..later {
      pairs[earlier].column < pairs[later].column
        or (pairs[earlier].column == pairs[later].column and pairs[earlier].row < pairs[later].row)
    }
  }
}

spec fn is_about(pair: Pair, a: Tooth, b: Tooth) -> Bool {
  (pair.a == a and pair.b == b) or (pair.a == b and pair.b == a)
}

// The list behind the chart and the table has any two teeth exactly once, whichever way round.
pub proof fn lists_each_pair_once(histories: [History], a: Tooth, b: Tooth) {
  require a != b

  spec teeth = all_teeth(shared_order(histories))
  spec pairs = pairs_of(histories, teeth)
  claim any pair in pairs { is_about(pair, a, b) }
  claim every i, one in pairs {
    every j, other in pairs {
      if is_about(one, a, b) and is_about(other, a, b) { i == j }
    }
  }

  claim every pair in pairs { pair.a != pair.b }

  prove has_no_repeats(teeth)
  if teeth.find(a) is some(x) and teeth.find(b) is some(y) {
    prove has_square(pairs, min(x, y), max(x, y))
  }
}

pub table outcome(verdict: Verdict) -> Str {
  :first_leads  => "A first"
  :second_leads => "B first"
  :tied         => "Uncertain: a tie"
  :no_evidence  => "Uncertain: no evidence"
}

claim every verdict: Verdict {
  outcome(verdict).starts_with("Uncertain") == verdict.is_uncertain
}

test "each of the 190 pairs is listed once" (lost: List<Tooth>) {
  history = History(lost)
  pairs = pairs_of([history], all_teeth(history.numbered))
  expect pairs.size == 190 and pairs.all(pair => pair.a != pair.b)
  expect Set.of(pairs.map(pair => [Int(pair.a), Int(pair.b)].sorted())).size == 190
}
