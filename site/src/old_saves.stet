// The first version of the page saved names that look blank, read alike, or hide a judging word.
// Such a name mustn't cost a class its smiles, so it's changed as the class is loaded.
import json { Json }
import unicode
import ./classroom { Child, Classroom }
import ./history { History }
import ./names { Name, tidied }

data NameV1 { text: Text }
pub NameV1 is Json

data ChildV1 { id: u32, name: NameV1, history: History }
pub ChildV1 is Json

type ClassroomV1 { children: List<ChildV1> }

// As in the first version, a list that has someone twice isn't loaded.
pub ClassroomV1 is StandIn {
  fn stand_in(self) -> List<ChildV1> { @children }

  fn from_stand_in(take children: List<ChildV1>) -> ClassroomV1? {
    ids = Set.of(children.map(child => child.id))
    keys = Set.of(children.map(child => unicode.name_key(child.name.text)))
    if ids.size == children.size == keys.size { ClassroomV1 { children } } else { none }
  }
}

pub type SavedV1 { class: ClassroomV1 }
pub SavedV1 is Json

// The names that are still good go in first, so that a new name never takes one of theirs.
pub fn SavedV1.upgraded(self) -> Classroom {
  var class = Classroom(), refused = List<ChildV1>()
  for child in @class.children {
    if not admit(edit class, child, child.name.text) { refused.push(child) }
  }

  for child in refused {
    // This leaves room for a number.
    short = unicode.first_graphemes(tidied(child.name.text), 15)
    stem = Name(short).text catch _ { "Smile" }

    // There are more numbers here than other children, so one of them is free.
    for number in 2..@class.children.size + 2 {
      if admit(edit class, child, "{stem} {number}") { break }
    }
  }

  class
}

fn admit(edit class: Classroom, child: ChildV1, name: Str) -> Bool {
  class.put(Child { id: child.id, name: Name(name), history: child.history }) catch _ {
    return false
  }

  true
}
