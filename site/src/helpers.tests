import test_tabs { BrowserTab, css, open_tab }
import ./teeth { Tooth }

pub const low_left = Tooth.bottom_left_front
pub const low_right = Tooth.bottom_right_front
pub const high_left = Tooth.top_left_front

pub fn fill_in(tab: BrowserTab, name: Str, lost: [Tooth]) {
  tab.click("Add my smile")
  tab.type("First name or nickname", name)
  for tooth in lost { tab.click(tooth.title()) }
}

pub fn add_child(tab: BrowserTab, name: Str, lost: [Tooth]) {
  fill_in(tab, name, lost)
  tab.click("Save smile")
}

// Worked by hand: low_right beats low_left by 3 to 1 and high_left by 3 to 1, and low_left ties
// with high_left, 2 to 2. low_left's one vote against low_right gives it no lead over high_left,
// so the tie goes by reading order. The order is low_right, high_left, low_left.
pub fn open_small_class() -> BrowserTab {
  tab = open_tab("/")
  add_child(tab, "Eve", [])
  add_child(tab, "Ada", [low_right, low_left])
  add_child(tab, "Bo", [low_right, low_left])
  add_child(tab, "Cy", [low_right, high_left])
  add_child(tab, "Di", [high_left, low_left])
  tab
}

pub fn names_shown(tab: BrowserTab) -> List<Text> { tab.texts(css(".portrait .name")) }

pub fn heading(tab: BrowserTab) -> Text { tab.texts(css(".caption h2")).join("") }
