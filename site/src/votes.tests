const a = Tooth.bottom_left_front
const b = Tooth.bottom_right_front
const c = Tooth.top_left_front

expect vote(History([a, b]), a, b) == :first
expect vote(History([b, c, a]), a, b) == :second

test "a lost tooth went before one that's still in place" {
  expect vote(History([c, a]), a, b) == :first
  expect vote(History([b]), a, b) == :second
}

test "two teeth that are still in place give no evidence" {
  expect vote(History([c]), a, b) == :no_vote
  expect tally([History(), History([c])], a, b).verdict() == :no_evidence
}

test "a child with many gaps counts no more than a child with one" {
  counted = tally([History([a] + Tooth.all), History([b]), History()], a, b)
  expect counted == Tally { first: 1, second: 1 }
  expect counted.verdict() == :tied
}

test "the tooth with more votes leads" {
  histories = [History([a]), History([b, a]), History([b])]
  expect tally(histories, a, b).verdict() == :second_leads
  expect tally(histories, b, a).verdict() == :first_leads
}
