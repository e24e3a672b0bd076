// Makes up a class, for a lesson that has no real one.
import random { Rng }
import ./classroom { Child, Classroom }
import ./history { History }
import ./names { Name }
import ./teeth { Jaw, Kind, Tooth }

const class_size = 24

const first_names: List<Text> = [
  "Ada", "Amir", "Bea", "Caleb", "Chen", "Dara", "Diego", "Elif", "Emeka", "Finn", "Gita", "Hana",
  "Hugo", "Imani", "Ivan", "Jun", "Kai", "Lena", "Luca", "Maya", "Milo", "Nia", "Noor", "Omar",
  "Pia", "Quinn", "Ravi", "Rosa", "Sami", "Tess", "Uma", "Vik", "Wren", "Yara", "Yusuf", "Zoe",
]

// Roughly when a tooth comes out, in years. It only has to make the invented children believable,
// and no smile is ever compared with it.
table rough_age(jaw: Jaw, kind: Kind) -> F64 {
  :bottom | :front  => 6.2
  :top    | :front  => 6.9
  :bottom | :side   => 7.3
  :top    | :side   => 8.0
  :bottom | :pointy => 9.7
  _       | :molar  => 10.1
  :top    | :pointy => 11.0
  _       | :back   => 11.2
}

// The same seed always gives the same class.
pub fn invent_class(seed: Int) -> Classroom {
  var rng = random.new(seed), class = Classroom()
  names = rng.sample(first_names, class_size)
  var histories = List.filled_by(class_size, _ => invent_history(edit rng))
  for turn, edit history in histories[..3 + rng.below(4)] {
    // It takes two gaps to have a tooth of each kind.
    while history.numbered.size < 2 { history = invent_history(edit rng) }
    history = with_mysteries(edit rng, history.numbered, turn % 2 == 0)
  }

  for id, name in names {
    class.put(Child { id: u32(id), name: Name(name), history: histories[id] }) catch _ {
      panic("the invented names are all valid and different")
    }
  }

  class
}

fn invent_history(edit rng: Rng) -> History {
  age = 5.8 + 4.2 * rng.float()
  var losses = List<(F64, Tooth)>()
  for tooth in Tooth.all {
    lost_at = rough_age(tooth.jaw, tooth.kind) + 0.28 * rng.normal()
    if lost_at < age { losses.push((lost_at, tooth)) }
  }

  History(losses.sorted_by(loss => loss.0).map(loss => loss.1))
}

// A child only ticks the box if their mystery teeth really are their last ones.
fn with_mysteries(edit rng: Rng, teeth: [Tooth], is_ticked: Bool) -> History {
  count = 1 + rng.below(teeth.size - 1)
  mysteries = if is_ticked { teeth[teeth.size - count..].list() } else { rng.sample(teeth, count) }
  History(teeth.filter(tooth => not mysteries.has(tooth)), mysteries, is_ticked)
}

test "three to six invented children have mystery teeth, and only some tick the box" (seed: Int) {
  histories = invent_class(seed).children.map(child => child.history)
  mysterious = histories.filter(history => not history.mysteries.is_empty())
  expect 3 <= mysterious.size <= 6
  expect 0 < mysterious.count(history => history.are_mysteries_last) < mysterious.size
}

test "every invented class is full, and has something to compare" (seed: Int) {
  children = invent_class(seed).children
  expect children.size == 24
  expect children.any(child => child.history.numbered.size >= 2)
}

expect invent_class(1) == invent_class(1) and invent_class(1) != invent_class(2)
