// Every pair of teeth, with its votes.
import ./history { History }
import ./teeth { Tooth }
import ./votes { Tally, Verdict, tally }

// `column` and `row` are the positions of `a` and `b` in the list that the pairs were made from.
pub data Pair { a: Tooth, b: Tooth, column: Size, row: Size, votes: Tally }

// The teeth that fall, in their order, and then the rest.
pub fn all_teeth(order: [Tooth]) -> List<Tooth> {
  claim every tooth: Tooth { result.has(tooth) }

  order + Tooth.all.filter(tooth => not order.has(tooth))
}

pub fn pairs_of(histories: [History], teeth: [Tooth]) -> List<Pair> {
  var pairs = List<Pair>()
  for column, a in teeth {
    for row in column + 1..teeth.size {
      b = teeth[row]
      pairs.push(Pair { a, b, column, row, votes: tally(histories, a, b) })
    }
  }

  pairs
}

pub table outcome(verdict: Verdict) -> Str {
  :first_leads  => "A first"
  :second_leads => "B first"
  :tied         => "Uncertain: a tie"
  :no_evidence  => "Uncertain: no evidence"
}

test "each of the 190 pairs is listed once" (lost: List<Tooth>) {
  history = History(lost)
  pairs = pairs_of([history], all_teeth(history.lost))
  expect pairs.size == 190 and pairs.all(pair => pair.a != pair.b)
  expect Set.of(pairs.map(pair => [Int(pair.a), Int(pair.b)].sorted())).size == 190
}
