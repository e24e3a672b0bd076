// What this browser has stored: the class, and any spare copies of its earlier saves.
import json { Json }
import storage
import ./classroom { Classroom }
import ./old_saves { SavedV1 }
import ./saving

pub data Saved { class: Classroom }

pub Saved is Json {
  is_saved = true
  version = 2
  fn upgrade(take old: SavedV1) -> Saved { Saved { class: old.upgraded() } }
}

const store_key = "whole-class-smiles"

// A slot whose save has failed holds on to its own value, and stops hearing other tabs. So one slot
// only writes, and the other only reads.
live writer = storage.slot(store_key, Saved { class: Classroom() }, shows_notice: false)

live reader =
  storage.slot(store_key, Saved { class: Classroom() }, on.outside_change: saving.catch_up())

pub live class = @reader.value.class
pub live is_unreadable = @reader.is_unreadable

pub fn read_again() { @reader.read_again() }

// The browser may refuse this, and only reading the class again will tell.
pub fn write(take class: Classroom) { @writer.set(Saved { class }) }

// When a slot saves over a text that it read only in part, it keeps a spare copy as "replaced". If
// it couldn't read it at all, that's "unread", "unread.2" and so on.
pub table SpareCopies | key_start: Str {
  replaced            | "{store_key}.replaced"
  every_kind          | "{store_key}."
}

// Returns how many of them couldn't be erased.
pub fn erase(copies: SpareCopies) -> Int {
  var left = 0
  for key in Storage.keys(:local) {
    if key.starts_with(copies.key_start) and not Storage.set(:local, key, none) { left += 1 }
  }

  left
}
