import json
import random
import test_tabs { BrowserTab, css, open_tab }
import ./classroom { Child }
import ./history { History }
import ./names { Name }
import ./teeth { Tooth }

pub const low_left = Tooth.bottom_left_front
pub const low_right = Tooth.bottom_right_front
pub const high_left = Tooth.top_left_front

pub fn fill_in(tab: BrowserTab, name: Str, lost: [Tooth]) {
  tab.click("Add my smile")
  tab.type("First name or nickname", name)
  for tooth in lost { tab.click(tooth.title()) }
}

pub fn add_child(tab: BrowserTab, name: Str, lost: [Tooth]) {
  fill_in(tab, name, lost)
  tab.click("Save smile")
}

// Worked by hand: low_right beats both of the others by 3 to 1, and they tie, 2 to 2. The tie goes
// by reading order, so the order is low_right, high_left, low_left.
pub fn open_small_class() -> BrowserTab {
  open_class([
    ("Eve", []),
    ("Ada", [low_right, low_left]),
    ("Bo", [low_right, low_left]),
    ("Cy", [low_right, high_left]),
    ("Di", [high_left, low_left]),
  ])
}

// Each of the three teeth beats the next by 2 to 1, and reading order puts high_left first.
pub fn open_circle_class() -> BrowserTab {
  open_class([
    ("Ada", [low_left, low_right, high_left]),
    ("Bo", [low_right, high_left, low_left]),
    ("Cy", [high_left, low_left, low_right]),
  ])
}

// Opens the page on a class that's already saved.
pub fn open_class(lists: List<(Text, List<Tooth>)>) -> BrowserTab {
  children = List.filled_by(lists.size, at => {
    Child { id: u32(at), name: Name(lists[at].0), history: History(lists[at].1) }
  })

  tab = open_tab("/")
  tab.store(:local, "whole-class-smiles", "\{\"stet_version\":2,\"class\":{json.encode(children)}}")
  tab
}

pub fn names_shown(tab: BrowserTab) -> List<Text> { tab.texts(css(".portrait .name")) }

pub fn heading(tab: BrowserTab) -> Text { tab.texts(css(".caption h2")).join("") }

// A few children who lose the same few teeth in any order, which makes many ties and circles.
pub fn muddled_class(seed: Int) -> List<History> {
  var rng = random.new(seed), histories = List<History>()
  teeth = rng.sample(Tooth.all, 4 + rng.below(5))
  for _ in 0..3 + rng.below(5) {
    histories.push(History(rng.sample(teeth, teeth.size - rng.below(3))))
  }

  histories
}
