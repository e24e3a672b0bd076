import json
import random
import test_tabs { BrowserTab, TabStorageArea, css, open_tab }
import ./classroom { Child }
import ./history { History }
import ./names { Name }
import ./teeth { Tooth }

// Every test calls these five teeth A to E, as constants and in `class_of`. The page's own "tooth
// A" and "tooth B" are whichever two it's comparing.
pub const a = Tooth.top_left_front
pub const b = Tooth.top_right_front
pub const c = Tooth.bottom_left_front
pub const d = Tooth.bottom_right_front
pub const e = Tooth.bottom_left_side
pub const lettered: List<Tooth> = [a, b, c, d, e]

pub fn letter_of(tooth: Tooth) -> Text {
  at = lettered.find(tooth) else panic("it has a letter")
  "ABCDE"[at..at + 1]
}

pub fn fill_in(tab: BrowserTab, name: Str, lost: [Tooth]) {
  tab.click("Add my smile")
  tab.type("First name or nickname", name)
  for tooth in lost { tab.click(tooth.title()) }
}

pub fn add_child(tab: BrowserTab, name: Str, lost: [Tooth]) {
  fill_in(tab, name, lost)
  tab.click("Save smile")
}

pub fn make_mystery(tab: BrowserTab, tooth: Tooth) { tab.click("Not sure when: {tooth.label()}") }

// Worked by hand: D beats both A and C by 3 to 1, and they tie, 2 to 2. The tie goes by reading
// order, so the order is D, A, C.
pub fn open_small_class() -> BrowserTab {
  open_class([("Eve", []), ("Ada", [d, c]), ("Bo", [d, c]), ("Cy", [d, a]), ("Di", [a, c])])
}

// Each of the three teeth beats the next by 2 to 1, and reading order puts A first.
pub fn open_circle_class() -> BrowserTab { open_histories(class_of("CDA DAC ACD")) }

fn teeth_of(letters: Str) -> List<Tooth> {
  letters.bytes.filter(it => it is 'A'..='E').map(it => lettered[Int(it - 'A')])
}

// "AB(CD)" is a child who numbered A and then B, and has C and D as mystery teeth. "AB+(CD)" has
// ticked the box too, and "-" has no gaps.
pub fn class_of(children: Str) -> List<History> {
  children.split(' ').list().map(child => {
    (numbered, mysteries) = child.cut('(')
    History(teeth_of(numbered), teeth_of(mysteries else ""), child.has('+'))
  })
}

// Opens the page on a class that's already saved, in which every lost tooth is numbered.
pub fn open_class(lists: List<(Text, List<Tooth>)>) -> BrowserTab {
  tab = open_tab("/")
  store_smiles(tab, lists.map(list => list.0), lists.map(list => History(list.1)))
  tab
}

pub fn open_histories(histories: [History]) -> BrowserTab {
  tab = open_tab("/")
  store_class(tab, histories)
  tab
}

// The children are Ada, Bo, Cy and so on.
pub fn store_class(tab: BrowserTab, histories: [History]) {
  store_smiles(tab, ["Ada", "Bo", "Cy", "Di", "Eve", "Flo", "Gus"], histories)
}

fn store_smiles(tab: BrowserTab, names: [Text], histories: [History]) {
  children = List.filled_by(histories.size, at => {
    Child { id: u32(at), name: Name(names[at]), history: histories[at] }
  })

  tab.store(:local, "whole-class-smiles", "\{\"stet_version\":2,\"class\":{json.encode(children)}}")
}

pub fn names_shown(tab: BrowserTab) -> List<Text> { tab.texts(css(".portrait .name")) }

// Two tabs show Ada, Bo and Cy.
pub fn open_three_twice() -> (BrowserTab, BrowserTab) {
  (open_histories(class_of("ABC ABC BCA")), open_tab("/"))
}

pub fn clear_class(tab: BrowserTab) {
  tab.click("Clear class")
  tab.click("Erase")
}

pub fn remove_smile(tab: BrowserTab, name: Str) {
  tab.click("{name}'s smile")
  tab.click("Remove")
}

pub fn names_after_reload(tab: BrowserTab) -> List<Text> {
  tab.reload()
  tab.click("Our class")
  names_shown(tab)
}

pub fn is_kept_anywhere(tab: BrowserTab, name: Str) -> Bool {
  [TabStorageArea.local, :session, :device, :tab, :unsent].any(area => {
    tab.stored_keys(area).any(key => (tab.stored(area, key) else "").contains(name))
  })
}

pub fn heading(tab: BrowserTab) -> Text { tab.texts(css(".caption h2")).join("") }

// A few children who lose the same few teeth in any order, which makes many ties and circles.
pub fn muddled_class(seed: Int) -> List<History> {
  var rng = random.new(seed), histories = List<History>()
  teeth = rng.sample(Tooth.all, 4 + rng.below(5))
  for _ in 0..3 + rng.below(5) {
    histories.push(History(rng.sample(teeth, teeth.size - rng.below(3))))
  }

  histories
}

// The same class, with some of its teeth made mysteries and some of its boxes ticked.
pub fn mystery_class(seed: Int) -> List<History> {
  var rng = random.new(-seed), histories = List<History>()
  for history in muddled_class(seed) {
    teeth = history.numbered
    histories.push(History(teeth[..rng.below(teeth.size + 1)], teeth, rng.below(3) == 0))
  }

  histories
}

// Even seeds have no mystery teeth, and odd ones do.
pub fn any_class(seed: Int) -> List<History> {
  if seed % 2 == 0 { muddled_class(seed / 2) } else { mystery_class(seed / 2) }
}

// A slow model of the votes, which shares no code with the real one. `[x][y]` is how many children
// put tooth x before tooth y.
pub fn votes_by_model(histories: [History]) -> List<List<Int>> {
  var votes = List.filled(20, List.filled(20, 0))
  for history in histories {
    in_place =
      Tooth.all.filter(it => not history.numbered.has(it) and not history.mysteries.has(it))
    for at, winner in history.numbered {
      var losers = history.numbered[at + 1..] + in_place
      if history.are_mysteries_last { losers.extend(history.mysteries) }
      for loser in losers { votes[Int(winner)][Int(loser)] += 1 }
    }

    for winner in history.mysteries {
      for loser in in_place { votes[Int(winner)][Int(loser)] += 1 }
    }
  }

  votes
}
