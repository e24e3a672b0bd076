// The class that's on the screen, and what follows from it. The real class is saved in this
// browser, and the invented one lasts until the page is reloaded.
import json { Json }
import router
import storage
import ./classroom { Child, Classroom }
import ./invented { invent_class }
import ./old_saves { SavedV1 }
import ./steps { steps_of }

pub table Source | label: Str {
  invented       | "Invented class"
  ours           | "Our class"
}

data Saved { class: Classroom }

Saved is Json {
  is_saved = true
  version = 2
  fn upgrade(take old: SavedV1) -> Saved { Saved { class: old.upgraded() } }
}

const store_key = "whole-class-smiles"

live store = storage.slot(store_key, Saved { class: Classroom() })

// When a slot saves over a text that it read only in part, or couldn't read at all, it keeps a
// spare copy of that text. Those have children's names in them too.
type SpareCopy = replaced | unread

fn erase(spare: SpareCopy) { _ = Storage.set(:local, "{store_key}.{spare.name}", none) }

// This seed's class has a split vote, a tie and some agreement, so the first show has them all.
var invented_class = invent_class(12)
var chosen: Source? = none

// Until someone chooses, the page shows the real class if there is one.
pub live source: Source = @chosen
  else if @store.value.class.children.is_empty() { :invented } else { :ours }

pub live children = if @source == :ours {
  @store.value.class.by_name()
} else {
  @invented_class.by_name()
}

pub live is_unreadable = @store.is_unreadable
pub live histories = @children.map(child => child.history)
pub live steps = steps_of(@histories)

// If the device wouldn't take a change, it's only on the screen.
task ask_before_leaving {
  run while @store.has_failed

  await router.ask_before_leaving("Leave, and lose the changes that couldn't be saved?")
}

pub fn choose(source: Source) { @chosen = source }

pub fn invent_another() { @invented_class = invent_class(Random.below(1_000_000_000)) }

// Shows the class that the child was saved in. It fails if another child there has their name, or
// if their smile has changed or gone since it was `seen`.
pub fn save(source: Source, child: Child, seen: Child?) {
  match source {
    :invented => @invented_class.put(child, seen: seen)
    :ours => @store.change(saved => saved.class.put(child, seen: seen))
  }

  @chosen = source
}

pub fn remove(seen: Child) {
  @store.change(saved => saved.class.remove(seen))
  erase(:replaced)
  @chosen = :ours
}

pub fn clear(seen: [Child]) {
  @store.change(saved => saved.class.clear(seen))
  for spare in SpareCopy.all { erase(spare) }
  @chosen = :ours
}
