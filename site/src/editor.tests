import test_tabs { BrowserTab, css, open_tab, wait }
import ./helpers { a, c, d }
import ./page_helpers {
  add_child, fill_in, form_says, names_after_reload, names_shown, open_class, open_three, rename,
  toggle_tooth,
}

with test_tabs

test "a new smile joins the real class, shows its gaps and outlasts a reload" {
  tab = open_tab("/")
  add_child(tab, " Ada ", [d, a])
  tab.reload()
  expect names_shown(tab) == ["Ada"]
  expect tab.count(css(".portrait .crown")) == 18
  expect tab.count(css(".portrait [data-tooth=bottom_right_front]")) == 0
  expect tab.count(css(".portrait [data-tooth=bottom_left_front]")) == 1
  tab.click("Invented class")
  expect names_shown(tab).size == 24
}

test "names with a hyphen or an apostrophe are accepted, and are shown as typed after a reload" {
  tab = open_tab("/")
  for name in ["Mary-Jo", "D'Arcy", "O’Neil"] {
    add_child(tab, name, [c])
    expect names_shown(tab).has(name)
  }

  tab.reload()
  expect names_shown(tab) == ["D'Arcy", "Mary-Jo", "O’Neil"]
}

test "clicks are numbered in order, and a second click puts a tooth back" {
  tab = open_tab("/")
  fill_in(tab, "Ada", [d, a, c, a])
  expect tab.texts(css(".entry")) == ["1st bottom right front tooth", "2nd bottom left front tooth"]
  expect tab.texts(css("dialog .marker")) == ["2", "1"]
  tab.press_in("Top left front tooth", "space")
  tab.press_in("Bottom right front tooth", "enter")
  expect tab.texts(css(".entry")) == ["1st bottom left front tooth", "2nd top left front tooth"]
}

test "a name that's refused is explained, and the teeth are kept" {
  tab = open_tab("/")
  add_child(tab, "Ada", [])
  fill_in(tab, "", [c])
  for (name, advice) in [
    (" ", "Type a name"),
    ("ADA", "Someone has that"),
    ("W".repeat(21), "too long"),
    ("late Bo", "just right"),
  ] {
    tab.type("First name or nickname", name)
    tab.click("Save smile")
    expect form_says(tab, advice) and tab.is_focused("First name or nickname")
  }

  tab.type("First name or nickname", "Bo")
  expect not form_says(tab, "just right")
  tab.click("Save smile")
  expect names_shown(tab) == ["Ada", "Bo"] and tab.count(css(".portrait .crown")) == 39
}

test "extra spaces and invisible characters don't get a name past its checks" {
  tab = open_tab("/")
  add_child(tab, "Mary Ann", [])
  fill_in(tab, "", [c])
  for (name, advice) in [
    ("Mary  Ann", "Someone has that"),
    ("Ma\u{200B}ry Ann", "Someone has that"),
    ("\u{200B}", "Type a name"),
    ("la\u{200B}te", "just right"),
  ] {
    tab.type("First name or nickname", name)
    tab.click("Save smile")
    expect form_says(tab, advice)
  }

  tab.reload()
  expect names_shown(tab) == ["Mary Ann"]
}

test "changing a smile replaces it" {
  tab = open_tab("/")
  add_child(tab, "Ada", [c])
  toggle_tooth(tab, "Ada", a)
  expect names_shown(tab) == ["Ada"] and tab.count(css(".portrait .crown")) == 18
}

test "leaving a half-filled form asks first, and the next child starts afresh" {
  tab = open_tab("/")
  fill_in(tab, "Ada", [c])
  tab.press("escape")
  tab.click("Keep going")
  expect tab.count(css(".entry")) == 1
  tab.click("Cancel")
  tab.click("Leave")
  tab.click("Add my smile")
  expect tab.value("First name or nickname") == "" and tab.count(css(".entry")) == 0
  tab.click("Cancel")
  expect tab.count(css("dialog")) == 0 and names_shown(tab).size == 24
}

test "changing an invented smile leaves the real class alone" {
  tab = open_tab("/")
  rename(tab, "Hana", "Aaron")
  expect names_shown(tab)[0] == "Aaron" and names_shown(tab).size == 24
  tab.click("Our class")
  expect tab.is_visible("No smiles here yet") and tab.is_disabled("Play")
}

test "an invented smile can't be removed, and a change to it is gone after a reload" {
  tab = open_three()
  tab.click("Invented class")
  tab.click("Hana's smile")
  expect tab.texts(css(".editor footer button")) == ["Cancel", "Save smile"]
  tab.type("First name or nickname", "Ada B")
  tab.click("Save smile")
  expect names_shown(tab).has("Ada B")
  expect names_after_reload(tab) == ["Ada", "Bo", "Cy"]
  tab.click("Invented class")
  expect names_shown(tab).has("Hana") and not names_shown(tab).has("Ada B")
}

test "children at two tabs can add smiles at once, but not under one name" {
  (first, second) = (open_tab("/"), open_tab("/"))
  fill_in(first, "Ada", [c])
  fill_in(second, "Ada", [d])
  first.click("Save smile")
  second.click("Save smile")
  expect form_says(second, "Someone has that name")
  second.type("First name or nickname", "Ada B")
  second.click("Save smile")
  expect names_shown(first) == ["Ada", "Ada B"] and names_shown(second) == ["Ada", "Ada B"]
}

test "Enter after a name goes on to the teeth, and doesn't save a smile with none chosen" {
  tab = open_tab("/")
  fill_in(tab, "Ada", [])
  tab.press_in("First name or nickname", "enter")
  expect tab.is_focused(css("#teeth")) and tab.is_visible("Save smile")
}

test "a tooth can be dragged to an earlier place, and that order is saved" {
  set_time_limit(120s)
  tab = open_tab("/")
  fill_in(tab, "Ada", [d, a, c])
  tab.drag("Move Bottom left front tooth", "Move Bottom right front tooth")
  tab.click("Save smile")
  tab.click("Ada's smile")
  expect tab.texts(css(".entry"))
    == ["1st bottom left front tooth", "2nd bottom right front tooth", "3rd top left front tooth"]
}

test "the show waits while a smile is open" {
  tab = open_tab("/")
  tab.click("Play")
  tab.click("Hana's smile")
  wait(1m)
  tab.click("Cancel")
  expect tab.count(css(".gone")) == 0 and tab.is_visible("Play")
}

test "the browser asks before a reload throws away a half-filled form" {
  tab = open_tab("/")
  fill_in(tab, "Ada", [c, a])
  tab.reload()
  expect tab.browser_messages() == ["Leave site?"]
}

// The names and the number of teeth in place, from the form if that's open.
fn work_shown(tab: BrowserTab) -> (List<Text>, Int) {
  if tab.count(css(".editor")) == 0 {
    return (names_shown(tab), tab.count(css(".portrait .crown")))
  }

  ([tab.value("First name or nickname")], 20 - tab.count(css(".entry")))
}

test "the browser asks before a reload just when that would lose something" {
  set_time_limit(120s)
  tab = open_class([("Ada", [c])])
  tab.set_storage_full(each(false, true))
  tab.click("Ada's smile")
  tab.type("First name or nickname", each("Ada", "Ada B"))
  if each(false, true) { tab.click("Top left front tooth") }
  if each(false, true) { tab.click(each("Save smile", "Remove")) }

  before = work_shown(tab)
  tab.reload()
  tab.click("Our class")
  expect (tab.browser_messages() == ["Leave site?"]) == (work_shown(tab) != before)
}
