// Joins the changes that a tab couldn't store to whatever other tabs have stored since.
import ./classroom { Child, Classroom }

// The ids of the smiles that were added, changed or erased between one class and the other.
pub fn differences(before: Classroom, after: Classroom) -> List<u32> {
  claim every id: u32 {
    result.has(id) == (before.smile_of(id) != after.smile_of(id))
  }

  changed_or_erased = before.children.filter(child => after.smile_of(child.id) != child)
  added = after.children.filter(child => before.smile_of(child.id) is none)
  changed_or_erased.map(child => child.id) + added.map(child => child.id)
}

// `mine` is this tab's class, and `theirs` is the stored one. Both were made from `base`.
pub fn merge(base: Classroom, mine: Classroom, theirs: Classroom) -> Classroom {
  // What another tab has stored always wins, whether it added a smile, changed it or erased it.
  claim every id: u32 {
    theirs.smile_of(id) == base.smile_of(id) or result.smile_of(id) == theirs.smile_of(id)
  }

  // Any other smile is as this tab has it, unless a different child has been stored under its name.
  claim every id: u32 {
    theirs.smile_of(id) != base.smile_of(id)
      or result.smile_of(id) == mine.smile_of(id)
      or (result.smile_of(id) == theirs.smile_of(id) and is_name_held(id, mine, theirs, result))
  }

  // No smile that another tab erased comes back. Each one is stored, or is new in this tab.
  claim every child in result.children {
    theirs.children.has(child) or (mine.children.has(child) and not base.children.has(child))
  }

  var ids = differences(base, mine).filter(id => theirs.smile_of(id) == base.smile_of(id))

  // A change of name that's dropped keeps the old name in use, which may block another change.
  while mine.children.first_where(child => is_blocked(child, ids, theirs)) is some(blocked) {
    invariant every id in ids {
      theirs.smile_of(id) == base.smile_of(id) and mine.smile_of(id) != base.smile_of(id)
    }

    invariant every id: u32 {
      ids.has(id)
        or theirs.smile_of(id) != base.smile_of(id)
        or mine.smile_of(id) == base.smile_of(id)
        or (mine.smile_of(id) is some(child) and is_held_outside(child, ids, theirs))
    }

    ids.retain(id => id != blocked.id)
  }

  theirs.taking(ids, mine)
}

fn is_blocked(child: Child, ids: [u32], theirs: Classroom) -> Bool {
  ids.has(child.id)
    and theirs.children.any(other => not ids.has(other.id) and other.name.key() == child.name.key())
}

spec fn is_held_outside(child: Child, ids: [u32], theirs: Classroom) -> Bool {
  any other in theirs.children {
    other.id != child.id and not ids.has(other.id) and other.name.key() == child.name.key()
  }
}

spec fn is_name_held(id: u32, mine: Classroom, theirs: Classroom, merged: Classroom) -> Bool {
  mine.smile_of(id) is some(child) and any other in theirs.children {
    other.id != id and other.name.key() == child.name.key() and merged.children.has(other)
  }
}
