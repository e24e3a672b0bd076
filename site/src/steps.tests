import ./helpers { a, any_class, b, c, class_of, d, votes_by_model }

test "a class that agrees has no contest, and nothing uncertain" {
  steps = steps_of(class_of("CD C -"))
  expect steps.map(step => step.lost_by) == [2, 1]
  expect steps.all(step => step.contest is none and step.hesitation() == 0.0)
  expect not steps.any(step => step.is_uncertain())
}

test "the rival is the tooth with the largest share of the votes" {
  // Here C beats D by 3 to 1, and A by 3 to 2.
  steps = steps_of(class_of("CD CD CD AD A"))
  expect steps[0].contest == Contest { rival: a, votes: Tally { first: 3, second: 2 } }
  expect steps[0].contest?.outcome() == :won and steps[0].hesitation() == 0.8
  expect not steps[0].is_uncertain()
}

test "both teeth of a tie are uncertain" {
  steps = steps_of(class_of("CDA ACD"))
  expect steps.map(step => step.tooth) == [c, a, d]
  expect steps.map(step => step.doubts.tied_with) == [[a], [c, d], [a]]
  expect steps.map(step => step.contest?.outcome()) == [:level, :level, none]
  expect steps.all(step => step.is_uncertain())
}

test "a tooth that falls ahead of one that beats it is uncertain" {
  steps = steps_of(class_of("CDA DAC ACD"))
  expect steps.map(step => step.tooth) == [a, c, d]
  expect steps[0].contest == Contest { rival: d, votes: Tally { first: 1, second: 2 } }
  expect steps[0].contest?.outcome() == :lost
    and steps[0].is_uncertain()
    and steps[0].hesitation() == 1.0
}

test "a tooth that only waits for a circle to be broken isn't uncertain" {
  steps = steps_of(class_of("CDAB DACB ACDB"))
  expect steps.map(step => step.is_uncertain()) == [true, true, true, false]
}

// Three children who each lose these three teeth in a different turn.
fn circle_of(teeth: [Tooth]) -> List<List<Tooth>> {
  List.filled_by(3, turn => teeth[turn..] + teeth[..turn])
}

test "a tooth that falls between two circles is on neither" {
  (first, second) = (circle_of([c, d, a]), circle_of(Tooth.all[..3]))
  steps = steps_of(List.filled_by(3, child => History(first[child] + [b] + second[child])))
  expect steps[3].tooth == b
  expect steps.map(step => step.is_uncertain()) == [true, true, true, false, true, true, true]
}

// A slow model that shares no code with the real one. It tells whether the tooth ties, whether
// following wins from it comes back to it, and whether it has no votes with another lost tooth.
fn doubts_by_model(histories: [History], tooth: Tooth) -> (Bool, Bool, Bool) {
  wins = votes_by_model(histories)
  (start, places) = (Int(tooth), Tooth.all.map(it => Int(it)))
  var ends: List<Int> = [start], comes_back = false
  for _ in 0..20 {
    ends = places.filter(y => ends.any(x => wins[x][y] > wins[y][x]))
    if ends.has(start) { comes_back = true }
  }

  lost = histories.flat_map(history => history.numbered + history.mysteries).map(it => Int(it))
  lacks_votes = lost.any(y => y != start and wins[start][y] + wins[y][start] == 0)
  (places.any(y => 0 < wins[start][y] == wins[y][start]), comes_back, lacks_votes)
}

test "the uncertain teeth match a plain model, in classes that are full of ties and circles" {
  set_time_limit(120s)
  var kinds_seen = Set<(Bool, Bool, Bool)>()
  for seed in 0..400 {
    histories = any_class(seed)
    for step in steps_of(histories) {
      (ties, comes_back, lacks_votes) = doubts_by_model(histories, step.tooth)
      expect step.is_uncertain() == (ties or comes_back or lacks_votes)
      expect step.doubts.is_on_circle == comes_back
      _ = kinds_seen.add((ties, comes_back, lacks_votes))
    }
  }

  expect kinds_seen.size == 8
}

test "two teeth with no votes are both uncertain, but aren't a disagreement" {
  steps = steps_of(class_of("A+(BC)"))
  expect steps.map(step => step.is_uncertain()) == [false, true, true]
  expect steps.all(step => step.contest is none and step.hesitation() == 0.0)
}

test "a sure step's score is its closest vote, or else its unopposed one with the fewest votes" {
  set_time_limit(120s)
  for seed in 0..200 {
    histories = any_class(seed)
    (wins, steps) = (votes_by_model(histories), steps_of(histories))
    for at, step in steps {
      if step.is_uncertain() { continue }
      standing = Tooth.all.filter(tooth => steps[..at + 1].all(it => it.tooth != tooth))
      scores = standing.map(other => {
        Tally {
          first: wins[Int(step.tooth)][Int(other)],
          second: wins[Int(other)][Int(step.tooth)],
        }
      })

      score = step.score else panic("some teeth never fall")
      expect scores.has(score) and score.first > score.second
      expect scores.all(it => it.second * score.first <= score.second * it.first)
      expect score.second > 0 or scores.all(it => it.first >= score.first)
    }
  }
}

test "a tooth that's both tied and beaten loses its contest" {
  // Here A ties with B, 3 to 3, and loses to D by 2 to 4.
  circle = class_of("CDA DAC ACD")
  histories = circle + circle.map(history => History([b] + history.numbered))
  step = step_at(histories, [a, b, c, d], 0)
  expect step.doubts.tied_with == [b] and step.contest?.outcome() == :lost
  expect step.contest == Contest { rival: d, votes: Tally { first: 2, second: 4 } }
}
