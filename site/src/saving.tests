// What the page does when the browser won't store a change, and with the spare copies that it
// keeps.
import json
import random
import test_tabs { BrowserTab, css, open_tab }
import ./device { Saved }
import ./helpers { a, b, c, class_of, d, lettered }
import ./page_helpers {
  add_child, clear_class, is_kept_anywhere, marks_shown, names_after_reload, names_shown,
  open_histories, open_three, open_three_twice, remove_smile, saved_smile, storage_key, store_saved,
  toggle_tooth,
}
import ./teeth { Tooth }

with test_tabs

const not_saved = "couldn't be saved on this device"

fn says(tab: BrowserTab, words: Str) -> Bool { tab.screen().contains(words) }

// Two tabs show Ada, Bo and Cy, and the first has a Di that it couldn't store.
fn open_with_unsaved_di() -> (BrowserTab, BrowserTab) {
  (tab, other) = open_three_twice()
  tab.set_storage_full(true)
  add_child(tab, "Di", [a])
  expect says(tab, not_saved)
  tab.click("Dismiss")
  expect not says(tab, not_saved)
  (tab, other)
}

test "each change that can't be stored is announced, and is stored with the next that can be" {
  (tab, _) = open_with_unsaved_di()
  add_child(tab, "Eve", [])
  expect says(tab, not_saved) and names_shown(tab).size == 5
  tab.set_storage_full(false)
  add_child(tab, "Flo", [])
  expect not says(tab, not_saved)
  expect names_after_reload(tab) == ["Ada", "Bo", "Cy", "Di", "Eve", "Flo"]
  expect tab.browser_messages() == []
}

test "a tab goes on saving after another has saved first, and keeps what that one saved" {
  (tab, other) = open_with_unsaved_di()
  tab.set_storage_full(false)
  add_child(other, "Flo", [])
  add_child(tab, "Eve", [])
  expect names_after_reload(tab) == ["Ada", "Bo", "Cy", "Di", "Eve", "Flo"]
}

test "Clear class erases what it counted after another tab has saved first" {
  (tab, other) = open_with_unsaved_di()
  tab.set_storage_full(false)
  add_child(other, "Flo", [])
  tab.click("Clear class")
  is_flo_counted = says(tab, "This erases 5 smiles")
  tab.click("Erase")
  tab.reload()
  expect ["Ada", "Bo", "Cy", "Di"].filter(name => is_kept_anywhere(tab, name)) == []
  expect is_kept_anywhere(tab, "Flo") != is_flo_counted
}

test "a stored smile wins its name from an unsaved one, and the page says so" {
  (tab, other) = open_with_unsaved_di()
  tab.set_storage_full(false)
  add_child(other, "Di", [b])
  add_child(tab, "Eve", [])
  expect says(tab, "Di's smile from this tab couldn't be kept")
  expect names_after_reload(tab) == ["Ada", "Bo", "Cy", "Di", "Eve"]
  tab.click("Di's smile")
  expect tab.texts(css(".entry")) == ["1st {b.label()}"]
}

test "Clear class says so if the browser refuses, and the next change erases them" {
  (tab, _) = open_three_twice()
  tab.set_storage_full(true)
  clear_class(tab)
  expect says(tab, "3 smiles couldn't be erased") and is_kept_anywhere(tab, "Ada")
  tab.set_storage_full(false)
  add_child(tab, "Di", [])
  expect names_after_reload(tab) == ["Di"] and not is_kept_anywhere(tab, "Ada")
}

test "Clear class says so if it keeps a smile that was changed after it was counted" {
  (tab, other) = open_three_twice()
  tab.click("Clear class")
  toggle_tooth(other, "Ada", a)
  tab.click("Erase")
  expect names_shown(tab) == ["Ada"] and says(tab, "Ada's smile couldn't be erased")
}

test "a removal that was undone before it was stored doesn't outlast another tab's" {
  (tab, other) = open_three_twice()
  tab.set_storage_full(true)
  remove_smile(tab, "Ada")
  tab.click("Undo")
  expect not says(tab, not_saved)
  tab.set_storage_full(false)
  remove_smile(other, "Ada")
  add_child(tab, "Di", [])
  expect names_after_reload(tab) == ["Bo", "Cy", "Di"]
}

test "a removal that couldn't be stored gives way to another tab's change, and the page says so" {
  (tab, other) = open_three_twice()
  tab.set_storage_full(true)
  remove_smile(tab, "Ada")
  expect tab.is_visible(
    "Your changes couldn't be saved on this device. 1 smile couldn't be erased from it."
  )

  tab.click("OK")
  expect not says(tab, not_saved)
  tab.set_storage_full(false)
  toggle_tooth(other, "Ada", d)
  expect names_shown(tab) == ["Ada", "Bo", "Cy"]
  expect tab.count(css(".portrait:first-child .crown")) == 16
  expect tab.is_visible("Ada's smile couldn't be erased, because another tab changed it.")
  tab.reload()
  tab.click("Ada's smile")
  expect marks_shown(tab) == "1234"
}

test "a tab that was frozen with unsaved changes keeps what it didn't hear of" {
  (tab, other) = open_with_unsaved_di()
  other.close()
  tab.set_storage_full(false)
  saved = tab.stored(:local, storage_key) else ""
  tab.store(:local, storage_key, saved.replace("Bo", "Flo"), is_heard: false)
  add_child(tab, "Eve", [])
  expect names_after_reload(tab) == ["Ada", "Cy", "Di", "Eve", "Flo"]
}

// The ways that the browser can come to hold Mary Ann's smile.
type Origin = this_version | first_version | untidy_name | later_version | unreadable

fn open_with_mary(origin: Origin) -> BrowserTab {
  mary = saved_smile(1, "Mary Ann", "A")
  tab = open_tab("/")
  match origin {
    :this_version => store_saved(tab, [mary])
    :first_version => store_saved(tab, [mary], is_first_version: true)
    :untidy_name => store_saved(tab, [saved_smile(1, "Mary  Ann", "A")], is_first_version: true)
    :later_version => store_saved(tab, [mary.replace(`"id"`, `"hat":true,"id"`)])
    :unreadable => store_saved(tab, [mary, `{}`])
  }

  tab
}

test "clearing a class whose names were tidied as it loaded leaves no copy in the browser" {
  tab = open_with_mary(:untidy_name)
  expect is_kept_anywhere(tab, "Mary")
  clear_class(tab)
  expect not is_kept_anywhere(tab, "Mary")
}

test "no name is left in the browser after clearing, however it was saved" {
  tab = open_with_mary(each(Origin.all))
  add_child(tab, "Ada", [c])
  expect is_kept_anywhere(tab, "Mary") and is_kept_anywhere(tab, "Ada")
  clear_class(tab)
  expect not is_kept_anywhere(tab, "Mary") and not is_kept_anywhere(tab, "Ada")
}

test "no copy of a removed smile is left in the browser, however it was saved" {
  // An unreadable class shows no smile to remove.
  tab = open_with_mary(each(Origin.all.filter(origin => origin != :unreadable)))
  remove_smile(tab, "Mary Ann")
  expect not is_kept_anywhere(tab, "Mary")
  tab.click("Undo")
  expect is_kept_anywhere(tab, "Mary")
}

test "a spare copy is kept until a change has to erase it" {
  tab = open_three()
  (replaced, unread) = ("{storage_key}.replaced", "{storage_key}.unread")
  for key in [replaced, unread, "another-page"] { tab.store(:local, key, "Mary") }
  add_child(tab, "Di", [])
  expect tab.stored_keys(:local).sorted() == ["another-page", storage_key, replaced, unread]
  remove_smile(tab, "Di")
  expect tab.stored_keys(:local).sorted() == ["another-page", storage_key, unread]
  clear_class(tab)
  expect tab.stored_keys(:local).sorted() == ["another-page", storage_key]
}

test "Clear class erases the spare copies of several saves that couldn't be read" {
  tab = open_tab("/")
  for name in ["Mary", "Nia"] {
    store_saved(tab, ["\{\"name\":\"{name}\"}"], is_first_version: true)
    tab.reload()
    add_child(tab, "Ada", [])
    expect is_kept_anywhere(tab, name)
  }

  clear_class(tab)
  expect tab.stored_keys(:local) == [storage_key]
}

test "a removal that's stored later leaves no spare copy of the smile" {
  tab = open_tab("/")
  store_saved(tab, [saved_smile(1, "Mary  Ann", "")], is_first_version: true)
  tab.set_storage_full(true)
  remove_smile(tab, "Mary Ann")
  tab.set_storage_full(false)
  add_child(tab, "Ada", [])
  expect not is_kept_anywhere(tab, "Mary")
}

// A plain model of two tabs and their storage, which shares no code with the page. A tab shows its
// own changes, and stores them all once there's room. It takes in whatever the other tab stores,
// which wins any clash. Nobody changes their name, so a class is a smile or none for each of these.
const names: List<Text> = ["Ada", "Bo", "Cy"]

// `born` tells a smile from one that was added afresh under the same name.
data Smile { born: Int, lost: List<Tooth> }
type Class = List<Smile?>

// Returns the names over which a tab's unsaved change clashes with the new save.
fn hear_of_save(edit shown: Class, before: Class, after: Class) -> List<Text> {
  var clashes = List<Text>()
  for at, name in names {
    is_afresh = shown[at] is some(smile) and smile.born != before[at]?.born
    if after[at] == before[at] or (is_afresh and after[at] is none) { continue }
    have_both_erased = shown[at] is none and after[at]?.born != before[at]?.born
    if shown[at] != before[at] and shown[at] != after[at] and not have_both_erased {
      clashes.push(name)
    }

    shown[at] = after[at]
  }

  clashes
}

fn described(class: Class) -> List<(Text, List<Tooth>)> {
  List.filled_by(names.size, at => class[at].map(it => (names[at], it.lost))).filter_map(it => it)
}

fn in_storage(tab: BrowserTab) -> List<(Text, List<Tooth>)> {
  saved = json.decode<Saved>(tab.stored(:local, storage_key) else "")
  saved.class.by_name().map(it => (it.name.text, it.history.numbered))
}

// Makes a change at random, both in the tab and in the model of what it shows.
fn change_something(tab: BrowserTab, edit shown: Class, at: Size, roll: Size, born: Int) {
  if edit shown[at] is some(smile) and roll < 4 {
    tooth = lettered[roll]
    toggle_tooth(tab, names[at], tooth)
    smile.lost = if smile.lost.has(tooth) {
      smile.lost.filter(it => it != tooth)
    } else {
      smile.lost + [tooth]
    }
  } else if shown[at] is none {
    add_child(tab, names[at], [])
    shown[at] = Smile { born, lost: [] }
  } else if roll < 6 {
    remove_smile(tab, names[at])
    shown[at] = none
  } else {
    clear_class(tab)
    shown.fill(none)
  }
}

fn dismiss_all(tab: BrowserTab) {
  while tab.count(css(".toast")) > 0 { tab.click(css(".toast:first-child .toast-dismiss")) }
}

test "whatever two tabs do as the storage fills and empties, each change is stored or owned up to" {
  set_time_limit(120s)
  var rng = random.new(each(0..8))
  (first, second) = (open_histories(class_of("- - -")), open_tab("/"))
  tabs = [first, second]
  var stored: Class = List.filled(names.size, some(Smile { born: -1, lost: [] }))
  var shown = List.filled(2, stored)
  for tab in tabs { tab.click("Our class") }
  for step in 0..16 {
    (me, is_full) = (rng.below(2), rng.below(2) == 0)
    (tab, other) = (tabs[me], tabs[1 - me])
    tab.set_storage_full(is_full)
    change_something(tab, edit shown[me], rng.below(names.size), rng.below(7), step)

    var clashes = List<Text>()
    if not is_full {
      mine = copy shown[me]
      clashes = hear_of_save(edit shown[1 - me], stored, mine)
      stored = mine
    }

    expect in_storage(tab) == described(stored)
    expect says(tab, not_saved) == (shown[me] != stored)
    expect names.filter(name => other.count(css(".toast"), showing: "{name}'s smile") > 0)
      == clashes
    for at, each_tab in tabs {
      expect names_shown(each_tab) == described(shown[at]).map(it => it.0)
      expect each_tab.count(css(".portrait .crown"))
        == described(shown[at]).sum(it => 20 - it.1.size)
      dismiss_all(each_tab)
    }
  }
}
