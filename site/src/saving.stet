// The real class. It's what this browser has stored, with any changes of this tab's that the
// browser wouldn't take. Every change to it goes through `change`.
import router
import ./classroom { Child, Classroom }
import ./device
import ./merging { differences, merge }
import ./warnings

// The class that this tab shows, and the stored one that it differs from.
data Unsaved { base: Classroom, mine: Classroom }

var unsaved: Unsaved? = none
var changes_made = 0

pub live class = @unsaved?.mine else device.class
pub live is_unreadable = device.is_unreadable

pub fn put(child: Child, seen: Child?) { change(class => class.put(child, seen: seen)) }

pub fn remove(seen: Child) { change(class => class.remove(seen)) }

pub fn clear(seen: [Child]) {
  rest = change(class => class.clear(seen), is_clearing: true)
  for kept in seen.filter_map(child => rest.smile_of(child.id)) { warnings.say_not_erased(kept) }
}

// Shows the changed class, stores it if the browser will take it, and returns it. If `make_change`
// fails, then nothing has changed.
fn change<E>(
  make_change: fn(edit Classroom) fails E,
  is_clearing: Bool = false,
) -> ignorable Classroom fails E {
  // A tab that was frozen may not have heard of the latest save.
  device.read_again()
  var changed = @class
  make_change(edit changed)

  base = copy device.class
  @unsaved = Unsaved { base, mine: changed }
  @changes_made += 1
  device.write(changed)

  // Spare copies have names in them too. One that couldn't be read may be all that's left of an
  // earlier class, so only clearing erases that.
  if erased_count(base, changed) > 0 { erase_spare_copies(:replaced) }
  if is_clearing { erase_spare_copies(:every_kind) }

  // A change only counts as saved once it's been read back. If it isn't, `own_up` says so.
  device.read_again()
  catch_up()
  changed
}

fn erase_spare_copies(copies: device.SpareCopies) {
  for _ in 0..device.erase(copies) { warnings.say_spare_copy_left() }
}

// Brings the unsaved changes up to date with the stored class, and says which of them were lost.
// device.stet calls this too, whenever it hears of a save.
pub fn catch_up() {
  Unsaved { base, mine } = copy @unsaved else return
  theirs = device.class
  merged = merge(base, mine, theirs)
  for id in differences(base, mine).filter(id => merged.smile_of(id) != mine.smile_of(id)) {
    if mine.smile_of(id) is some(child) {
      warnings.say_not_kept(child)
    } else if merged.smile_of(id) is some(child) {
      warnings.say_not_erased(child)
    }
  }

  is_all_stored = differences(theirs, merged).is_empty()
  @unsaved = if is_all_stored { none } else { Unsaved { base: theirs, mine: merged } }
}

// The message goes when this stops or restarts, so there's only ever one.
task own_up {
  run while @unsaved is not none
  restart on @changes_made

  Unsaved { base, mine } = @unsaved else return
  await warnings.say_not_saved(erased_count(base, mine))
}

task ask_before_leaving {
  run while @unsaved is not none

  await router.ask_before_leaving("Leave, and lose the changes that couldn't be saved?")
}

fn erased_count(before: Classroom, after: Classroom) -> Size {
  before.children.count(child => after.smile_of(child.id) is none)
}
