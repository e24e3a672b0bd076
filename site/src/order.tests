import random
import ./helpers { class_of, lettered, muddled_class, mystery_class, votes_by_model }
import ./votes { Tally }

const a = Tooth.bottom_left_front
const b = Tooth.bottom_right_front
const c = Tooth.top_left_front
const d = Tooth.top_right_front
const side = Tooth.bottom_left_side

expect shared_order([]) == []
expect shared_order([History(), History()]) == []

test "one child's order is the class's order" (teeth: List<Tooth>) {
  history = History(teeth)
  expect shared_order([history]) == history.numbered
}

test "short lists and long lists combine" {
  histories = [
    History([b]),
    History([a, b]),
    History([b, a, d]),
    History([a, b, d, c]),
    History([b]),
  ]
  expect shared_order(histories) == [b, a, d, c]
}

test "a tooth that wins every pair goes first, though another is more often at the top of a list" {
  histories = List.filled(3, History([a, c, b]))
    + List.filled(2, History([b, c, a]))
    + List.filled(2, History([c, b, a]))
  expect shared_order(histories) == [c, b, a]
}

test "a circle is broken in favor of the tooth with the largest lead" {
  // Here a beats b by 6 to 3, b beats c by 7 to 2, and c beats a by 5 to 4.
  histories = List.filled(4, History([a, b, c]))
    + List.filled(3, History([b, c, a]))
    + List.filled(2, History([c, a, b]))
  expect shared_order(histories) == [a, b, c]

  // Here a beats b by only 4 to 3, while b beats c and c beats a by 5 to 2.
  others = List.filled(2, History([a, b, c]))
    + List.filled(3, History([b, c, a]))
    + List.filled(2, History([c, a, b]))
  expect shared_order(others) == [b, c, a]
}

// The only circle is a, side, d. No tooth loses fewer pairs than c, but a beats it.
fn class_with_a_tooth_off_the_circle() -> List<History> {
  lists: List<List<Tooth>> = [
    [a],
    [c, b, a, side],
    [side, d, a, c],
    [side, c, d],
    [d, a, c, b, side],
  ]
  lists.map(teeth => History(teeth))
}

test "a tooth that's on no circle waits for the one that beats it" {
  histories = class_with_a_tooth_off_the_circle()
  expect tally(histories, a, c) == Tally { first: 3, second: 2 }
  expect shared_order(histories) == [a, c, side, d, b]
}

test "it doesn't matter which child comes to the screen first" (lists: List<List<Tooth>>) {
  histories = lists.map(teeth => History(teeth))
  expect shared_order(histories) == shared_order(histories.reversed())
}

test "a child with no gaps changes nothing" (lists: List<List<Tooth>>) {
  histories = lists.map(teeth => History(teeth))
  expect shared_order(histories + [History()]) == shared_order(histories)
}

// This is Warshall's way to find every chain of links among these places.
fn chains_by_model(places: [Int], is_link: fn(Int, Int) -> Bool) -> List<List<Bool>> {
  var leads = List.filled_by(20, x => List.filled_by(20, y => is_link(x, y)))
  for via in places {
    for x in places {
      for y in places {
        if leads[x][via] and leads[via][y] { leads[x][y] = true }
      }
    }
  }

  leads
}

// A slow model that shares no code with the real one. Without `heeds_unopposed`, it's the rule from
// before there were mystery teeth.
fn order_by_model(histories: [History], heeds_unopposed: Bool = true) -> List<Tooth> {
  wins = votes_by_model(histories)
  var left = Tooth.all.filter(tooth => histories.any(it => (it.numbered + it.mysteries).has(tooth)))
  var order = List<Tooth>()
  while left.size > 0 {
    places = left.map(tooth => Int(tooth))
    leads = chains_by_model(places, (x, y) => wins[x][y] > wins[y][x])
    leads_unopposed = chains_by_model(places, (x, y) => wins[x][y] > wins[y][x] == 0)
    free = left.filter(tooth => {
      x = Int(tooth)
      places.all(y => {
        if heeds_unopposed and wins[y][x] > wins[x][y] == 0 { return leads_unopposed[x][y] }
        wins[y][x] <= wins[x][y] or leads[x][y]
      })
    })

    ranked = free.sorted_by(tooth => {
      behind = left.map(other => wins[Int(other)][Int(tooth)] - wins[Int(tooth)][Int(other)])
      (behind.count(margin => margin > 0), behind.sum())
    })

    order.push(ranked[0])
    left.retain(tooth => not order.has(tooth))
  }

  order
}

test "the order matches a plain model" (lists: List<List<Tooth>>) {
  histories = lists.map(teeth => History(teeth))
  expect shared_order(histories) == order_by_model(histories, heeds_unopposed: false)
}

// Generated lists seldom make a circle, so these classes are shuffled from a few teeth.
test "the order matches the model in classes that are full of circles" {
  set_time_limit(120s)
  for seed in 0..400 {
    histories = muddled_class(seed)
    expect shared_order(histories) == order_by_model(histories, heeds_unopposed: false)
  }
}

// Fewer than one shuffled class in a hundred holds a tooth back, so these start from one that does.
test "the order matches the model when more children join a class that holds a tooth back" {
  set_time_limit(120s)
  var rng = random.new(1)
  for _ in 0..400 {
    extra = List.filled_by(2, _ => History(rng.sample([a, b, c, d, side], rng.below(6))))
    histories = class_with_a_tooth_off_the_circle() + extra
    expect shared_order(histories) == order_by_model(histories, heeds_unopposed: false)
  }
}

fn order_of(class: Str) -> Text {
  shared_order(class_of(class))
    .map(tooth => {
      at = lettered.find(tooth) else panic("it has a letter")
      "ABCDE"[at..at + 1]
    })
    .join("")
}

test "a circle of unopposed wins is broken like any other" {
  expect order_of("AB(C) BC(A) CA(B)") == "ABC"
  expect order_of("AB(C) BC(A) BC(A) CA(B)") == "BCA"
}

test "a circle is broken at a win that someone opposed, if it has one" {
  expect order_of("CAB BC(A) BC(A)") == "CAB"

  // B has the largest lead here, but A beats it unopposed.
  expect order_of("CAB BC(A) BC(A) BC(A) BC(A)") == "CAB"
}

test "the order matches the model in classes with mystery teeth" {
  set_time_limit(120s)
  var held_back = 0
  for seed in 0..400 {
    histories = mystery_class(seed)
    order = shared_order(histories)
    expect order == order_by_model(histories)
    if order != order_by_model(histories, heeds_unopposed: false) { held_back += 1 }
  }

  // Otherwise these classes wouldn't try the rule for unopposed wins.
  expect held_back >= 5
}
