import random
import ./helpers {
  a, b, c, class_of, d, e, letter_of, muddled_class, mystery_class, votes_by_model,
}
import ./votes { Tally }

expect shared_order([]) == []
expect shared_order(class_of("- -")) == []

test "one child's order is the class's order" (teeth: List<Tooth>) {
  history = History(teeth)
  expect shared_order([history]) == history.numbered
}

test "short lists and long lists combine" {
  histories = class_of("D CD DCB CDBA D")
  expect shared_order(histories) == [d, c, b, a]
}

test "a tooth that wins every pair goes first, though another is more often at the top of a list" {
  histories = List.filled(3, History([c, a, d]))
    + List.filled(2, History([d, a, c]))
    + List.filled(2, History([a, d, c]))
  expect shared_order(histories) == [a, d, c]
}

test "a circle is broken in favor of the tooth with the largest lead" {
  // Here C beats D by 6 to 3, D beats A by 7 to 2, and A beats C by 5 to 4.
  histories = List.filled(4, History([c, d, a]))
    + List.filled(3, History([d, a, c]))
    + List.filled(2, History([a, c, d]))
  expect shared_order(histories) == [c, d, a]

  // Here C beats D by only 4 to 3, while D beats A and A beats C by 5 to 2.
  others = List.filled(2, History([c, d, a]))
    + List.filled(3, History([d, a, c]))
    + List.filled(2, History([a, c, d]))
  expect shared_order(others) == [d, a, c]
}

// The only circle is C, E, B. No tooth loses fewer pairs than A, but C beats it.
fn class_with_a_tooth_off_the_circle() -> List<History> { class_of("C ADCE EBCA EAB BCADE") }

test "a tooth that's on no circle waits for the one that beats it" {
  histories = class_with_a_tooth_off_the_circle()
  expect tally(histories, c, a) == Tally { first: 3, second: 2 }
  expect shared_order(histories) == [c, a, e, b, d]
}

test "it doesn't matter which child comes to the screen first" (lists: List<List<Tooth>>) {
  histories = lists.map(teeth => History(teeth))
  expect shared_order(histories) == shared_order(histories.reversed())
}

test "a child with no gaps changes nothing" (lists: List<List<Tooth>>) {
  histories = lists.map(teeth => History(teeth))
  expect shared_order(histories + [History()]) == shared_order(histories)
}

// This is Warshall's way to find every chain of links among these places.
fn chains_by_model(places: [Int], is_link: fn(Int, Int) -> Bool) -> List<List<Bool>> {
  var leads = List.filled_by(20, x => List.filled_by(20, y => is_link(x, y)))
  for via in places {
    for x in places {
      for y in places {
        if leads[x][via] and leads[via][y] { leads[x][y] = true }
      }
    }
  }

  leads
}

// A slow model that shares no code with the real one. Without `heeds_unopposed`, it's the rule from
// before there were mystery teeth.
fn order_by_model(histories: [History], heeds_unopposed: Bool = true) -> List<Tooth> {
  wins = votes_by_model(histories)
  var left = Tooth.all.filter(tooth => histories.any(it => (it.numbered + it.mysteries).has(tooth)))
  var order = List<Tooth>()
  while left.size > 0 {
    places = left.map(tooth => Int(tooth))
    leads = chains_by_model(places, (x, y) => wins[x][y] > wins[y][x])
    leads_unopposed = chains_by_model(places, (x, y) => wins[x][y] > wins[y][x] == 0)
    free = left.filter(tooth => {
      x = Int(tooth)
      places.all(y => {
        if heeds_unopposed and wins[y][x] > wins[x][y] == 0 { return leads_unopposed[x][y] }
        wins[y][x] <= wins[x][y] or leads[x][y]
      })
    })

    ranked = free.sorted_by(tooth => {
      behind = left.map(other => wins[Int(other)][Int(tooth)] - wins[Int(tooth)][Int(other)])
      (behind.count(margin => margin > 0), behind.sum())
    })

    order.push(ranked[0])
    left.retain(tooth => not order.has(tooth))
  }

  order
}

test "the order matches a plain model" (lists: List<List<Tooth>>) {
  histories = lists.map(teeth => History(teeth))
  expect shared_order(histories) == order_by_model(histories, heeds_unopposed: false)
}

// Generated lists seldom make a circle, so these classes are shuffled from a few teeth.
test "the order matches the model in classes that are full of circles" {
  set_time_limit(120s)
  for seed in 0..400 {
    histories = muddled_class(seed)
    expect shared_order(histories) == order_by_model(histories, heeds_unopposed: false)
  }
}

// Fewer than one shuffled class in a hundred holds a tooth back, so these start from one that does.
test "the order matches the model when more children join a class that holds a tooth back" {
  set_time_limit(120s)
  var rng = random.new(1)
  for _ in 0..400 {
    extra = List.filled_by(2, _ => History(rng.sample([c, d, a, b, e], rng.below(6))))
    histories = class_with_a_tooth_off_the_circle() + extra
    expect shared_order(histories) == order_by_model(histories, heeds_unopposed: false)
  }
}

fn order_of(class: Str) -> Text { shared_order(class_of(class)).map(letter_of).join("") }

test "a circle of unopposed wins is broken like any other" {
  expect order_of("AB(C) BC(A) CA(B)") == "ABC"
  expect order_of("AB(C) BC(A) BC(A) CA(B)") == "BCA"
}

test "a circle is broken at a win that someone opposed, if it has one" {
  expect order_of("CAB BC(A) BC(A)") == "CAB"

  // B has the largest lead here, but A beats it unopposed.
  expect order_of("CAB BC(A) BC(A) BC(A) BC(A)") == "CAB"
}

test "the order matches the model in classes with mystery teeth" {
  set_time_limit(120s)
  var held_back = 0
  for seed in 0..400 {
    histories = mystery_class(seed)
    order = shared_order(histories)
    expect order == order_by_model(histories)
    if order != order_by_model(histories, heeds_unopposed: false) { held_back += 1 }
  }

  // Otherwise these classes wouldn't try the rule for unopposed wins.
  expect held_back >= 5
}
