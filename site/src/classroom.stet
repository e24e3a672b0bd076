// The children of one class.
import json { Json }
import extra/text_order
import ./history { History }
import ./names { Name, NameProblem }

pub data Child { key id: u32, name: Name, history: History }
pub Child is Json

pub type Classroom { pub readonly children: List<Child> }
  // Nobody is in the class twice, which would give them two votes.
  claim every i, a in @children {
    every j, b in @children { i == j or (a.id != b.id and a.name.key() != b.name.key()) }
  }

pub fn Classroom.new() -> Classroom { Classroom { children: [] } }

// Another tab may change the class at any time. So each change says which smiles the person was
// looking at, and any other smile, or any newer version of those, has to outlast it.
spec fn loses_only(seen: [Child], before: [Child], after: [Child]) -> Bool {
  every child in before { seen.has(child) or after.has(child) }
}

// What has happened to a child's smile since it was seen.
pub type Stale = changed | removed

// Adds a child, or replaces the smile that they were `seen` to have.
pub fn Classroom.put(edit self, child: Child, seen: Child? = none) {
  claim loses_only(if seen is some(smile) { [smile] } else { [] }, old @children, @children)

  // Only a smile that's added afresh can put an id in the class, so an erased one stays erased.
  claim every after in @children {
    seen is none or any before in old @children { before.id == after.id }
  }

  spec is_changed = any other in old @children { other.id == child.id and seen != other }
  spec is_removed = seen is not none and every other in old @children { other.id != child.id }
  spec is_taken = any other in old @children {
    other.id != child.id and other.name.key() == child.name.key()
  }

  claim fails == (is_changed or is_removed or is_taken)
  claim if fails { identical(self, old self) }
  claim if succeeds {
    @children == (old @children).filter(other => other.id != child.id) + [child]
  }

  if @children.any(other => other.id == child.id and seen != other) { fail Stale.changed }
  if seen is not none and @children.all(other => other.id != child.id) { fail Stale.removed }
  key = child.name.key()
  if @children.any(other => other.id != child.id and other.name.key() == key) {
    fail NameProblem.taken
  }

  @children.retain(other => other.id != child.id)
  @children.push(child)
}

pub fn Classroom.remove(edit self, seen: Child) {
  claim loses_only([seen], old @children, @children)

  // A removal can be undone, so one that erased nothing would bring back what someone else erased.
  claim succeeds == (old @children).has(seen)
  claim if fails { identical(self, old self) }
  claim if succeeds {
    @children == (old @children).filter(child => child.id != seen.id)
  }

  if @children.any(child => child.id == seen.id and child != seen) { fail Stale.changed }
  if not @children.has(seen) { fail Stale.removed }
  @children.retain(child => child.id != seen.id)
}

pub fn Classroom.clear(edit self, seen: [Child]) {
  claim loses_only(seen, old @children, @children)
  claim every child in @children { (old @children).has(child) and not seen.has(child) }

  @children.retain(child => not seen.has(child))
}

pub fn Classroom.smile_of(self, id: u32) -> Child? {
  claim every child in @children { (result == child) == (child.id == id) }
  claim if result is some(child) { @children.has(child) and child.id == id }

  @children.first_where(child => child.id == id)
}

// This class, with these children as the other one has them. One that it lacks is erased.
pub fn Classroom.taking(self, ids: [u32], other: Classroom) -> Classroom {
  proved require every taken in other.children {
    every kept in @children {
      not ids.has(taken.id) or ids.has(kept.id) or taken.name.key() != kept.name.key()
    }
  }

  claim every child: Child {
    result.children.has(child)
      == if ids.has(child.id) { other.children.has(child) } else { @children.has(child) }
  }

  claim every id: u32 {
    result.smile_of(id) == if ids.has(id) { other.smile_of(id) } else { @smile_of(id) }
  }

  kept = @children.filter(child => not ids.has(child.id))
  Classroom { children: kept + other.children.filter(child => ids.has(child.id)) }
}

// The alphabet says nothing about anyone's teeth, so it's the order that smiles are shown in.
pub fn Classroom.by_name(self) -> List<Child> {
  claim is_permutation(result, @children)

  @children.sorted_by(child => (text_order.sort_key(child.name.key()), child.name.key()))
}

// A class is saved as its list of children, and a list that has someone twice isn't loaded.
pub Classroom is StandIn {
  fn stand_in(self) -> List<Child> { @children }

  fn from_stand_in(take children: List<Child>) -> Classroom? {
    var class = Classroom()
    for child in children {
      class.put(child) catch _ { return none }
    }

    class
  }
}
