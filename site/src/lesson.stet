// The class that's on the screen, and what follows from it. The real class is saved in this
// browser, and the invented one lasts until the page is reloaded.
import ./classroom { Child }
import ./invented { invent_class }
import ./saving
import ./steps { steps_of }

pub table Source | label: Str {
  invented       | "Invented class"
  ours           | "Our class"
}

// This seed's class has a split vote, a tie and some agreement, so the first show has them all.
var invented_class = invent_class(12)
var chosen: Source? = none

// Until someone chooses, the page shows the real class if there is one.
pub live source: Source = @chosen
  else if saving.class.children.is_empty() { :invented } else { :ours }

pub live children = if @source == :ours {
  saving.class.by_name()
} else {
  @invented_class.by_name()
}

pub live histories = @children.map(child => child.history)
pub live steps = steps_of(@histories)

pub fn choose(source: Source) { @chosen = source }

pub fn invent_another() { @invented_class = invent_class(Random.below(1_000_000_000)) }

// Shows the class that the child was saved in. It fails if another child there has their name, or
// if their smile has changed or gone since it was `seen`.
pub fn save(source: Source, child: Child, seen: Child?) {
  match source {
    :invented => @invented_class.put(child, seen: seen)
    :ours => saving.put(child, seen)
  }

  @chosen = source
}

pub fn remove(seen: Child) {
  saving.remove(seen)
  @chosen = :ours
}

pub fn clear(seen: [Child]) {
  saving.clear(seen)
  @chosen = :ours
}
