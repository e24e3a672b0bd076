const a = Tooth.bottom_left_front
const b = Tooth.bottom_right_front
const c = Tooth.top_left_front
const d = Tooth.top_right_front

expect shared_order([]) == []
expect shared_order([History(), History()]) == []

test "one child's order is the class's order" (teeth: List<Tooth>) {
  history = History(teeth)
  expect shared_order([history]) == history.lost
}

test "short lists and long lists combine" {
  histories = [
    History([b]),
    History([a, b]),
    History([b, a, d]),
    History([a, b, d, c]),
    History([b]),
  ]
  expect shared_order(histories) == [b, a, d, c]
}

test "a tooth that wins every pair goes first, though another is more often at the top of a list" {
  histories = List.filled(3, History([a, c, b]))
    + List.filled(2, History([b, c, a]))
    + List.filled(2, History([c, b, a]))
  expect shared_order(histories) == [c, b, a]
}

test "a circle is broken in favor of the tooth with the largest lead" {
  // Here a beats b by 6 to 3, b beats c by 7 to 2, and c beats a by 5 to 4.
  histories = List.filled(4, History([a, b, c]))
    + List.filled(3, History([b, c, a]))
    + List.filled(2, History([c, a, b]))
  expect shared_order(histories) == [a, b, c]

  // Here a beats b by only 4 to 3, while b beats c and c beats a by 5 to 2.
  others = List.filled(2, History([a, b, c]))
    + List.filled(3, History([b, c, a]))
    + List.filled(2, History([c, a, b]))
  expect shared_order(others) == [b, c, a]
}

test "it doesn't matter which child comes to the screen first" (lists: List<List<Tooth>>) {
  histories = lists.map(teeth => History(teeth))
  expect shared_order(histories) == shared_order(histories.reversed())
}

test "a child with no gaps changes nothing" (lists: List<List<Tooth>>) {
  histories = lists.map(teeth => History(teeth))
  expect shared_order(histories + [History()]) == shared_order(histories)
}

// A slow model that shares no code with the real one. Each child's list is walked once, and each
// lost tooth gets a vote over every tooth that hasn't come up yet.
fn order_by_model(lists: [List<Tooth>]) -> List<Tooth> {
  var wins = List.filled(20, List.filled(20, 0))
  for list in lists {
    for at, winner in list {
      for loser in Tooth.all {
        if not list[..at + 1].has(loser) { wins[Int(winner)][Int(loser)] += 1 }
      }
    }
  }

  var left = Tooth.all.filter(tooth => lists.any(list => list.has(tooth)))
  var order = List<Tooth>()
  while left.size > 0 {
    ranked = left.sorted_by(tooth => {
      behind = left.map(other => wins[Int(other)][Int(tooth)] - wins[Int(tooth)][Int(other)])
      (behind.count(margin => margin > 0), behind.sum())
    })

    order.push(ranked[0])
    left.retain(tooth => not order.has(tooth))
  }

  order
}

test "the order matches a plain model" (lists: List<List<Tooth>>) {
  histories = lists.map(teeth => History(teeth))
  expect shared_order(histories) == order_by_model(histories.map(history => history.lost))
}
