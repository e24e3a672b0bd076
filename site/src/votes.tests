import ./helpers { mystery_class, votes_by_model }

const a = Tooth.bottom_left_front
const b = Tooth.bottom_right_front
const c = Tooth.top_left_front

expect vote(History([a, b]), a, b) == :first
expect vote(History([b, c, a]), a, b) == :second

test "a lost tooth went before one that's still in place" {
  expect vote(History([c, a]), a, b) == :first
  expect vote(History([b]), a, b) == :second
}

test "two teeth that are still in place give no evidence" {
  expect vote(History([c]), a, b) == :both_in_place
  expect tally([History(), History([c])], a, b).verdict() == :no_evidence
}

test "a child with many gaps counts no more than a child with one" {
  counted = tally([History([a] + Tooth.all), History([b]), History()], a, b)
  expect counted == Tally { first: 1, second: 1 }
  expect counted.verdict() == :tied
}

test "the tooth with more votes leads" {
  histories = [History([a]), History([b, a]), History([b])]
  expect tally(histories, a, b).verdict() == :second_leads
  expect tally(histories, b, a).verdict() == :first_leads
}

test "a mystery tooth went before one that's still in place" {
  history = History([c], [a], each(false, true))
  expect vote(history, a, b) == :first and vote(history, b, a) == :second
}

test "two mystery teeth give no vote" {
  expect vote(History([c], [a, b], each(false, true)), a, b) == :order_unknown
}

test "a numbered tooth only goes before a mystery one if the box is ticked" {
  (unticked, ticked) = (History([a], [b]), History([a], [b], true))
  expect vote(unticked, a, b) == :order_unknown and vote(unticked, b, a) == :order_unknown
  expect vote(ticked, a, b) == :first and vote(ticked, b, a) == :second
}

test "the votes match a plain model" {
  for seed in 0..30 {
    histories = mystery_class(seed)
    votes = votes_by_model(histories)
    for one in Tooth.all {
      expect Tooth.all.map(other => tally(histories, one, other).first) == votes[Int(one)]
    }
  }
}
