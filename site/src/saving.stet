// The real class. It's what this browser has stored, with any changes of this tab's that the
// browser wouldn't take.
import json { Json }
import router
import storage
import widgets/toasts
import ./classroom { Child, Classroom }
import ./merging { differences, merge }
import ./old_saves { SavedV1 }

data Saved { class: Classroom }

Saved is Json {
  is_saved = true
  version = 2
  fn upgrade(take old: SavedV1) -> Saved { Saved { class: old.upgraded() } }
}

const store_key = "whole-class-smiles"

// A slot whose save has failed holds on to its own value, and stops hearing other tabs. So one slot
// only writes, and the other only reads.
live writer = storage.slot(store_key, Saved { class: Classroom() }, shows_notice: false)
live reader = storage.slot(store_key, Saved { class: Classroom() }, on.outside_change: catch_up())

// The class that this tab shows, and the stored one that it differs from.
data Unsaved { base: Classroom, mine: Classroom }

var unsaved: Unsaved? = none
var changes_made = 0

pub live class = @unsaved?.mine else @reader.value.class
pub live is_unreadable = @reader.is_unreadable

task ask_before_leaving {
  run while @unsaved is not none

  await router.ask_before_leaving("Leave, and lose the changes that couldn't be saved?")
}

// A toast with a button goes when its caller stops, so there's only ever one of these.
task own_up {
  run while @unsaved is not none
  restart on @changes_made

  Unsaved { base, mine } = @unsaved else return
  var words = "Your changes couldn't be saved on this device."
  left = erased_count(base, mine)
  if left > 0 {
    words.add(" {left.with_noun("smile", "smiles")} couldn't be erased from it.")
  }

  _ = await toasts.show_with_button(words, "OK", kind: :error, duration: 0s)
}

fn erased_count(before: Classroom, after: Classroom) -> Size {
  before.children.count(child => after.smile_of(child.id) is none)
}

// The class to make a change to. A tab that was frozen may not have heard of the latest save.
pub fn newest() -> Classroom {
  @reader.read_again()
  @class
}

// Shows a class that was made from the `newest`, and stores it if the browser will take it.
pub fn keep(take changed: Classroom) {
  base = copy @reader.value.class
  @unsaved = Unsaved { base, mine: changed }
  @changes_made += 1
  @writer.set(Saved { class: changed })
  if erased_count(base, changed) > 0 { erase_spare_copies(kind: "replaced") }

  // A change only counts as saved once it's been read back.
  @reader.read_again()
  catch_up()
}

// Brings the unsaved changes up to date with the stored class, and says which of them were lost.
fn catch_up() {
  Unsaved { base, mine } = copy @unsaved else return
  stored = @reader.value.class
  merged = merge(base, mine, stored)
  for id in differences(base, mine).filter(id => merged.smile_of(id) != mine.smile_of(id)) {
    if mine.smile_of(id) is some(child) {
      say_not_kept(child)
    } else if merged.smile_of(id) is some(child) {
      say_not_erased(child)
    }
  }

  is_all_stored = differences(stored, merged).is_empty()
  @unsaved = if is_all_stored { none } else { Unsaved { base: stored, mine: merged } }
}

fn say_not_kept(child: Child) {
  name = child.name.in_sentence()
  warn("{name}'s smile from this tab couldn't be kept, because another tab saved first.")
}

pub fn say_not_erased(child: Child) {
  warn("{child.name.in_sentence()}'s smile couldn't be erased, because another tab changed it.")
}

// This stays until it's dismissed, since the tab may well be out of sight.
fn warn(words: Str) { toasts.show(words, kind: :error, duration: 0s) }

// When a slot saves over a text that it read only in part, it keeps a spare copy as "replaced". If
// it couldn't read it at all, that's "unread", "unread.2" and so on. These have names in them too.
pub fn erase_spare_copies(kind: Str = "") {
  for key in Storage.keys(:local) {
    if key.starts_with("{store_key}.{kind}") and not Storage.set(:local, key, none) {
      warn("A spare copy of the class couldn't be erased from this device.")
    }
  }
}
