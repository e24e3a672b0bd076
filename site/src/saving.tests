// What the page does when the browser won't store a change.
import test_tabs { BrowserTab, css }
import ./helpers {
  add_child, clear_class, is_kept_anywhere, lettered, names_after_reload, names_shown,
  open_three_twice,
}

with test_tabs

const a = lettered[0]
const b = lettered[1]
const not_saved = "couldn't be saved on this device"

fn says(tab: BrowserTab, words: Str) -> Bool { tab.screen().contains(words) }

// Two tabs show Ada, Bo and Cy, and the first has a Di that it couldn't store.
fn open_with_unsaved_di() -> (BrowserTab, BrowserTab) {
  (tab, other) = open_three_twice()
  tab.set_storage_full(true)
  add_child(tab, "Di", [a])
  expect says(tab, not_saved)
  tab.click("Dismiss")
  expect not says(tab, not_saved)
  (tab, other)
}

test "each change that can't be stored is announced, and is stored with the next that can be" {
  (tab, _) = open_with_unsaved_di()
  add_child(tab, "Eve", [])
  expect says(tab, not_saved) and names_shown(tab).size == 5
  tab.set_storage_full(false)
  add_child(tab, "Flo", [])
  expect not says(tab, not_saved)
  expect names_after_reload(tab) == ["Ada", "Bo", "Cy", "Di", "Eve", "Flo"]
  expect tab.browser_messages() == []
}

test "a tab goes on saving after another has saved first, and keeps what that one saved" {
  (tab, other) = open_with_unsaved_di()
  tab.set_storage_full(false)
  add_child(other, "Flo", [])
  add_child(tab, "Eve", [])
  expect names_after_reload(tab) == ["Ada", "Bo", "Cy", "Di", "Eve", "Flo"]
}

test "Clear class erases what it counted after another tab has saved first" {
  (tab, other) = open_with_unsaved_di()
  tab.set_storage_full(false)
  add_child(other, "Flo", [])
  tab.click("Clear class")
  is_flo_counted = says(tab, "This erases 5 smiles")
  tab.click("Erase")
  tab.reload()
  expect ["Ada", "Bo", "Cy", "Di"].filter(name => is_kept_anywhere(tab, name)) == []
  expect is_kept_anywhere(tab, "Flo") != is_flo_counted
}

test "a stored smile wins its name from an unsaved one, and the page says so" {
  (tab, other) = open_with_unsaved_di()
  tab.set_storage_full(false)
  add_child(other, "Di", [b])
  add_child(tab, "Eve", [])
  expect says(tab, "Di's smile from this tab couldn't be kept")
  expect names_after_reload(tab) == ["Ada", "Bo", "Cy", "Di", "Eve"]
  tab.click("Di's smile")
  expect tab.texts(css(".entry")) == ["1st {b.label()}"]
}
