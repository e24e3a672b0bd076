// Makes up a class, for a lesson that has no real one.
import random { Rng }
import ./classroom { Child, Classroom }
import ./history { History }
import ./names { Name }
import ./teeth { Jaw, Kind, Tooth }

const class_size = 24

const first_names: List<Text> = [
  "Ada", "Amir", "Bea", "Caleb", "Chen", "Dara", "Diego", "Elif", "Emeka", "Finn", "Gita", "Hana",
  "Hugo", "Imani", "Ivan", "Jun", "Kai", "Lena", "Luca", "Maya", "Milo", "Nia", "Noor", "Omar",
  "Pia", "Quinn", "Ravi", "Rosa", "Sami", "Tess", "Uma", "Vik", "Wren", "Yara", "Yusuf", "Zoe",
]

// Roughly when a tooth comes out, in years. It only has to make the invented children believable,
// and no smile is ever compared with it.
table rough_age(jaw: Jaw, kind: Kind) -> F64 {
  :bottom | :front  => 6.2
  :top    | :front  => 6.9
  :bottom | :side   => 7.3
  :top    | :side   => 8.0
  :bottom | :pointy => 9.7
  _       | :molar  => 10.1
  :top    | :pointy => 11.0
  _       | :back   => 11.2
}

// The same seed always gives the same class.
pub fn invent_class(seed: Int) -> Classroom {
  var rng = random.new(seed), class = Classroom()
  for id, name in rng.sample(first_names, class_size) {
    history = invent_history(edit rng)
    class.put(Child { id: u32(id), name: Name(name), history }) catch _ {
      panic("the invented names are all valid and different")
    }
  }

  class
}

fn invent_history(edit rng: Rng) -> History {
  age = 5.8 + 4.2 * rng.float()
  var losses = List<(F64, Tooth)>()
  for tooth in Tooth.all {
    lost_at = rough_age(tooth.jaw, tooth.kind) + 0.28 * rng.normal()
    if lost_at < age { losses.push((lost_at, tooth)) }
  }

  History(losses.sorted_by(loss => loss.0).map(loss => loss.1))
}

test "every invented class is full, and has something to compare" (seed: Int) {
  children = invent_class(seed).children
  expect children.size == 24
  expect children.any(child => child.history.numbered.size >= 2)
}

expect invent_class(1) == invent_class(1) and invent_class(1) != invent_class(2)
