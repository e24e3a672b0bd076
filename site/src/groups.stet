// Sorts the small smiles into groups.
import ./classroom { Child }
import ./history { History }
import ./teeth { Side, Tooth }
import ./votes { remembers_before }

// `history` compares the first `depth` teeth that each child lost.
pub type Grouping = everyone | gaps | symmetry | history(depth: Size)

// These are the only things that the page ever says about a smile. Each describes it, and none
// measures it against an age or against the shared order.
pub type Label =
  | everyone
  | gaps(Size)
  | mirror
  | more_on(Side)
  | criss_cross
  | story(List<Tooth>)
  | one_of_a_kind
  | mystery

pub fn Label.text(self) -> Text {
  match self {
    :everyone => "Everyone, A to Z"
    :gaps(0) | :story([]) => "No gaps"
    :gaps(count) => count.with_noun("gap", "gaps")
    :mirror => "Both sides match"
    :more_on(side) => "More gaps on the {side.name}"
    :criss_cross => "Criss-cross gaps"
    :story([only]) => only.title()
    :story([first, second]) => "{first.title()}, then {second.label()}"
    :story(teeth) => "Same {teeth.size} teeth, same order"
    :one_of_a_kind => "One of a kind"
    :mystery => "A bit of a mystery"
  }
}

fn symmetry_of(history: History) -> Label {
  claim (result == :mirror) == every tooth in history.gaps() { history.has_lost(tooth.twin()) }

  gaps = history.gaps()
  if gaps.all(tooth => history.has_lost(tooth.twin())) { return :mirror }
  left = gaps.count(tooth => tooth.side == :left)
  right = gaps.size - left
  if left == right {
    :criss_cross
  } else {
    :more_on(if left > right { :left } else { :right })
  }
}

// The first `depth` teeth that a child lost, unless their votes leave that open.
fn story_of(history: History, depth: Size) -> List<Tooth>? {
  claim if result is some(teeth) { begins(history, depth, teeth) }
  claim every story: Story {
    if begins(history, depth, story.teeth) { result == story.teeth }
  }

  prove every story: Story {
    if begins(history, depth, story.teeth) {
      story.teeth.size <= settled_count(history)
        and story.teeth == (history.numbered + history.mysteries)[..story.teeth.size]
    }
  } by {
    votes_settle_no_more(history, depth, story.teeth, story.teeth.size)
  }

  gaps = history.gaps()
  size = min(depth, gaps.size)
  if size <= settled_count(history) { gaps[..size] } else { none }
}

// How many of a child's first teeth their votes settle.
fn settled_count(history: History) -> Int {
  // Without the tick, a mystery tooth may have come out before any of the numbered ones.
  if history.has_both_kinds() and not history.are_mysteries_last { return 0 }
  history.numbered.size + if history.mysteries.size == 1 { 1 } else { 0 }
}

// A story that the votes settle is the start of the child's gaps, and no longer than that count.
proof fn votes_settle_no_more(history: History, depth: Size, teeth: [Tooth], count: Int) {
  require begins(history, depth, teeth), 0 <= count <= teeth.size

  spec gaps = history.numbered + history.mysteries
  claim count <= settled_count(history) and teeth[..count] == gaps[..count]

  if count > 0 {
    at = count - 1
    votes_settle_no_more(history, depth, teeth, at)

    // The next tooth would need a vote over each mystery tooth that's left.
    prove Tooth.all.all_distinct(tooth => tooth)
    prove history.mysteries.all_distinct(tooth => tooth)
    prove every other in history.mysteries { not teeth[..at].has(other) }
    prove every other in history.mysteries {
      teeth[at] == other or remembers_before(history, teeth[at], other)
    }

    prove if history.mysteries.size > 1 { history.mysteries[0] != history.mysteries[1] }
    prove not teeth[..at].has(gaps[at])
    prove teeth[at] == gaps[at] or remembers_before(history, teeth[at], gaps[at])
    prove teeth[at] == gaps[at]
    prove count <= settled_count(history)
  }
}

// What a label means. Only the matching of histories looks at any other child.
pub spec fn describes(label: Label, child: Child, class: [Child], grouping: Grouping) -> Bool {
  lost = child.history.gaps()
  is_mirrored = every tooth in lost { lost.has(tooth.twin()) }
  left = lost.count(tooth => tooth.side == :left)
  right = lost.count(tooth => tooth.side == :right)
  match (grouping, label) {
    (:everyone, :everyone) => true
    (:gaps, :gaps(count)) => count == lost.size
    (:symmetry, :mirror) => is_mirrored
    (:symmetry, :more_on(:left)) => not is_mirrored and left > right
    (:symmetry, :more_on(:right)) => not is_mirrored and right > left
    (:symmetry, :criss_cross) => not is_mirrored and left == right
    (:history(depth), :story(teeth)) =>
      begins(child.history, depth, teeth) and sharing(class, depth, teeth) > 1
    (:history(depth), :one_of_a_kind) => any story: Story {
      begins(child.history, depth, story.teeth) and sharing(class, depth, story.teeth) <= 1
    }
    (:history(depth), :mystery) => every story: Story {
      not begins(child.history, depth, story.teeth)
    }
    else => false
  }
}

spec data Story { teeth: List<Tooth> }

// Whether the child's own votes make these their first `depth` teeth, or all their teeth if they've
// lost fewer. They vote for each of them over every tooth that isn't listed before it.
spec fn begins(history: History, depth: Size, teeth: [Tooth]) -> Bool {
  teeth.size == min(depth, history.numbered.size + history.mysteries.size)
    and every at, tooth in teeth {
      history.has_lost(tooth) and not teeth[..at].has(tooth) and every other: Tooth {
        teeth[..at + 1].has(other) or remembers_before(history, tooth, other)
      }
    }
}

spec fn sharing(class: [Child], depth: Size, teeth: [Tooth]) -> Int {
  class.count(child => begins(child.history, depth, teeth))
}

fn label_of(child: Child, class: [Child], grouping: Grouping) -> Label {
  claim describes(result, child, class, grouping)

  match grouping {
    :everyone => :everyone
    :gaps => :gaps(child.history.gaps().size)
    :symmetry => symmetry_of(child.history)
    :history(depth) => {
      story = story_of(child.history, depth) else return :mystery
      alike = class.count(other => story_of(other.history, depth) == story)
      spec found = Story { teeth: story }
      prove every other in class {
        (story_of(other.history, depth) == found.teeth) == begins(other.history, depth, found.teeth)
      }

      prove begins(child.history, depth, found.teeth)
        and sharing(class, depth, found.teeth) == alike
      if alike > 1 { :story(story) } else { :one_of_a_kind }
    }
  }
}

table rank(label: Label) -> Int {
  :gaps(count)         => count
  :story(teeth)        => teeth.size
  :everyone or :mirror => 0
  :more_on(side)       => 1 + Int(side)
  :criss_cross         => 3
  :one_of_a_kind       => 21
  :mystery             => 22
}

pub data Group { key label: Label, members: List<Child> }

pub fn groups_of(class: [Child], grouping: Grouping) -> List<Group> {
  // Each child is in the group that has their label, and in no other.
  claim every child in class {
    any group in result { group.label == label_of(child, class, grouping) }
  }

  claim every group in result {
    group.members == class.filter(child => label_of(child, class, grouping) == group.label)
  }

  claim every later in 0..result.size {
    every earlier in 0..later { result[earlier].label != result[later].label }
  }

  // No group is empty, and its label is true of everyone in it.
  claim every group in result {
    not group.members.is_empty()
      and every child in group.members { describes(group.label, child, class, grouping) }
  }

  labels = distinct(class.map(child => label_of(child, class, grouping)).sorted_by(rank))
  labels.map(label => {
    Group { label, members: class.filter(child => label_of(child, class, grouping) == label) }
  })
}

fn distinct(labels: [Label]) -> List<Label> {
  claim every label in labels { result.has(label) }
  claim every label in result { labels.has(label) }
  claim every later in 0..result.size {
    every earlier in 0..later { result[earlier] != result[later] }
  }

  var seen = List<Label>()
  for label in labels {
    if not seen.has(label) { seen.push(label) }
  }

  seen
}
