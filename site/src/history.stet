// One child's lost teeth, with as much of their order as they remember.
import json { Json }
import ./teeth { Tooth, has_no_repeats }

pub type History {
  pub readonly numbered: List<Tooth>,
  // The teeth that the child has lost, but doesn't remember when.
  pub readonly mysteries: List<Tooth> = [],
  // The child says that the mystery teeth came out after the numbered ones.
  pub readonly are_mysteries_last: Bool = false,
}
  // No tooth is lost twice.
  // allow(slow-guard): A list of over twenty teeth has a repeat among its first twenty-one.
  claim has_no_repeats(@numbered)
  // allow(slow-guard): By now, at most twenty teeth are numbered.
  claim every tooth in @mysteries { not @numbered.has(tooth) }
  // Mystery teeth are kept in reading order, so nothing can depend on which was clicked first.
  claim @mysteries == Tooth.all.filter(tooth => @mysteries.has(tooth))
  claim if @are_mysteries_last { not @numbered.is_empty() and not @mysteries.is_empty() }

// Before there were mystery teeth, every lost tooth was numbered.
pub History is Json { numbered as "lost" }

// If a tooth is listed twice, only the first time counts.
pub fn History.new(
  teeth: [Tooth] = [],
  mysteries: [Tooth] = [],
  are_mysteries_last: Bool = false,
) -> History {
  claim every tooth: Tooth { result.numbered.has(tooth) == teeth.has(tooth) }
  claim every tooth: Tooth {
    result.mysteries.has(tooth) == (mysteries.has(tooth) and not teeth.has(tooth))
  }

  claim result.are_mysteries_last == (are_mysteries_last and result.has_both_kinds())

  // Each change rebuilds the history from a list, whose order has to be kept.
  claim if has_no_repeats(teeth) { result.numbered == teeth }

  var numbered = List<Tooth>()
  for tooth in teeth {
    if not numbered.has(tooth) { numbered.push(tooth) }
  }

  unnumbered = Tooth.all.filter(tooth => mysteries.has(tooth) and not numbered.has(tooth))
  is_last = are_mysteries_last and not numbered.is_empty() and not unnumbered.is_empty()
  History { numbered, mysteries: unnumbered, are_mysteries_last: is_last }
}

pub fn History.has_lost(self, tooth: Tooth) -> Bool {
  claim result == any gap in @numbered + @mysteries { gap == tooth }

  @numbered.has(tooth) or @mysteries.has(tooth)
}

// Every lost tooth, of either kind.
pub fn History.gaps(self) -> List<Tooth> {
  claim has_no_repeats(result)

  prove has_no_repeats(@mysteries)
  @numbered + @mysteries
}

pub fn History.has_both_kinds(self) -> Bool {
  not @numbered.is_empty() and not @mysteries.is_empty()
}

// Gives a tooth the next number, or puts it back if it was lost already.
pub fn History.toggle(edit self, tooth: Tooth) {
  claim @numbered
    == if (old self).has_lost(tooth) {
      (old @numbered).filter(other => other != tooth)
    } else {
      old @numbered + [tooth]
    }

  claim every other: Tooth {
    @mysteries.has(other) == ((old @mysteries).has(other) and other != tooth)
  }

  claim @are_mysteries_last == (old @are_mysteries_last and @has_both_kinds())

  numbered = if @has_lost(tooth) { without(@numbered, tooth) } else { @numbered + [tooth] }
  self = History(numbered, without(@mysteries, tooth), @are_mysteries_last)
}

// Takes a lost tooth's number away, and the others close up.
pub fn History.make_mystery(edit self, tooth: Tooth) {
  claim @numbered == (old @numbered).filter(other => other != tooth)
  claim every other: Tooth {
    @has_lost(other) == ((old self).has_lost(other) or other == tooth)
  }

  claim @are_mysteries_last == (old @are_mysteries_last and @has_both_kinds())

  self = History(without(@numbered, tooth), @mysteries + [tooth], @are_mysteries_last)
}

// Gives a mystery tooth the next number.
pub fn History.number(edit self, tooth: Tooth) {
  claim if (old @mysteries).has(tooth) { @numbered == old @numbered + [tooth] }
  claim every other: Tooth {
    @has_lost(other) == ((old self).has_lost(other) or other == tooth)
  }

  claim @are_mysteries_last == (old @are_mysteries_last and @has_both_kinds())

  self = History(@numbered + [tooth], @mysteries, @are_mysteries_last)
}

// Two children who made the same choices have equal histories, whichever mystery tooth they clicked
// first. So that can't change a vote, a step or a group.
pub proof fn keeps_no_order_of_mysteries(a: History, b: History) {
  require a.numbered == b.numbered and a.are_mysteries_last == b.are_mysteries_last
  require every tooth: Tooth { a.has_lost(tooth) == b.has_lost(tooth) }
  claim a == b

  filter_same(Tooth.all, tooth => a.mysteries.has(tooth), tooth => b.mysteries.has(tooth))
}

fn without(teeth: [Tooth], tooth: Tooth) -> List<Tooth> { teeth.filter(other => other != tooth) }

test "a second click puts a tooth back, and the others keep their order" {
  var history = History([:bottom_left_front, :top_left_front, :bottom_right_front])
  history.toggle(:top_left_front)
  expect history.numbered == [:bottom_left_front, :bottom_right_front]
  history.toggle(:top_left_front)
  expect history.numbered == [:bottom_left_front, :bottom_right_front, :top_left_front]
}

test "the box is cleared whenever either kind of tooth runs out" {
  (numbered, mystery) = (Tooth.top_left_front, Tooth.top_right_front)
  var history = History([numbered], [mystery], true)
  match each(0..4) {
    0 => history.toggle(numbered)
    1 => history.toggle(mystery)
    2 => history.make_mystery(numbered)
    else => history.number(mystery)
  }

  expect not history.are_mysteries_last
}

test "a saved history that loses a tooth twice isn't loaded" {
  expect json.try_decode<History>(`{"lost":["top_left_side"]}`) == History([:top_left_side])
  expect json.try_decode<History>(`{"lost":["top_left_side","top_left_side"]}`) is none
  expect json.try_decode<History>(`{"lost":["top_left_side"],"mysteries":["top_left_side"]}`)
    is none
  expect json.try_decode<History>(`{"lost":[],"mysteries":["top_left_side","top_left_side"]}`)
    is none
}

test "a history is saved whole" (numbered: List<Tooth>, mysteries: List<Tooth>, is_ticked: Bool) {
  history = History(numbered, mysteries: mysteries, are_mysteries_last: is_ticked)
  expect json.try_decode<History>(json.encode(history)) == history
}
