import ./helpers { a, c, class_of, d, mystery_class, votes_by_model }

expect vote(History([c, d]), c, d) == :first
expect vote(History([d, a, c]), c, d) == :second

test "a lost tooth went before one that's still in place" {
  expect vote(History([a, c]), c, d) == :first
  expect vote(History([d]), c, d) == :second
}

test "two teeth that are still in place give no evidence" {
  expect vote(History([a]), c, d) == :both_in_place
  expect tally(class_of("- A"), c, d).verdict() == :no_evidence
}

test "a child with many gaps counts no more than a child with one" {
  counted = tally([History([c] + Tooth.all), History([d]), History()], c, d)
  expect counted == Tally { first: 1, second: 1 }
  expect counted.verdict() == :tied
}

test "the tooth with more votes leads" {
  histories = class_of("C DC D")
  expect tally(histories, c, d).verdict() == :second_leads
  expect tally(histories, d, c).verdict() == :first_leads
}

test "a mystery tooth went before one that's still in place" {
  history = History([a], [c], each(false, true))
  expect vote(history, c, d) == :first and vote(history, d, c) == :second
}

test "two mystery teeth give no vote" {
  expect vote(History([a], [c, d], each(false, true)), c, d) == :order_unknown
}

test "a numbered tooth only goes before a mystery one if the box is ticked" {
  (unticked, ticked) = (History([c], [d]), History([c], [d], true))
  expect vote(unticked, c, d) == :order_unknown and vote(unticked, d, c) == :order_unknown
  expect vote(ticked, c, d) == :first and vote(ticked, d, c) == :second
}

test "the votes match a plain model" {
  for seed in 0..30 {
    histories = mystery_class(seed)
    votes = votes_by_model(histories)
    for one in Tooth.all {
      expect Tooth.all.map(other => tally(histories, one, other).first) == votes[Int(one)]
    }
  }
}
