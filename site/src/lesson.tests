// Removing smiles and clearing the class, and forms that another tab has put out of date.
import test_tabs { BrowserTab, css, open_tab, role }
import ./helpers { a, c, class_of }
import ./page_helpers {
  add_child, box, clear_class, form_says, gap_count, heading, is_kept_anywhere, make_mystery,
  names_after_reload, names_shown, open_class, open_earlier_save, open_histories, open_small_class,
  open_three, open_three_twice, remove_smile, rename, storage_key, store_class, toggle_tooth,
}

with test_tabs

test "removing the last smile leaves an empty class, and Undo brings it back" {
  tab = open_tab("/")
  add_child(tab, "Ada", [c, a])
  tab.reload()
  remove_smile(tab, "Ada")
  expect tab.is_visible("No smiles here yet")
  tab.click("Undo")
  expect names_shown(tab) == ["Ada"] and tab.count(css(".portrait .crown")) == 18
}

test "Undo doesn't give a second vote to a child who has added their smile again" {
  tab = open_tab("/")
  add_child(tab, "Ada", [c, a])
  remove_smile(tab, "Ada")
  add_child(tab, "Ada", [c])
  tab.click("Undo")
  expect tab.is_visible("There's another Ada in the class now.")
  expect names_shown(tab) == ["Ada"] and tab.count(css(".portrait .crown")) == 19
}

test "a removal can still be undone after the class is cleared" {
  tab = open_three()
  remove_smile(tab, "Ada")
  clear_class(tab)
  tab.click("Undo")
  expect names_shown(tab) == ["Ada"]
  expect ["Ada", "Bo", "Cy"].filter(name => is_kept_anywhere(tab, name)) == ["Ada"]
}

test "clearing the class asks first" {
  tab = open_small_class()
  tab.click("Clear class")
  expect tab.is_visible("This erases 5 smiles, and can't be undone.")
  tab.press("escape")
  expect names_shown(tab).size == 5
  clear_class(tab)
  expect heading(tab) == "This grin needs a class"
  expect names_after_reload(tab) == []
}

test "Clear class asks whether to clear, and declining keeps every smile" {
  tab = open_class([("Ada", [c]), ("Bo", [])])
  tab.click("Clear class")
  expect tab.texts(css("dialog :is(h2, p, button)"))
    == ["Clear the whole class?", "This erases 2 smiles, and can't be undone.", "Cancel", "Erase"]
  tab.click("Cancel")
  expect tab.count(css("dialog")) == 0 and names_shown(tab) == ["Ada", "Bo"]
  tab.reload()
  expect names_shown(tab) == ["Ada", "Bo"]
}

test "a mystery tooth is a change that another tab can't save over, and that Undo brings back" {
  (tab, other) = (open_earlier_save(), open_tab("/"))
  tab.click("Ada's smile")
  other.click("Ada's smile")
  make_mystery(other, c)
  other.click("Save smile")
  tab.click("Save smile")
  expect form_says(tab, "changed in another tab")

  remove_smile(other, "Ada")
  other.click("Undo")
  other.click("Ada's smile")
  expect other.texts(css("dialog .marker")) == ["1", "2", "?"]
  expect not other.is_checked(box)
}

test "a tick in the box is guarded and brought back in the same way" {
  (tab, other) = (open_histories(class_of("AB(C)")), open_tab("/"))
  tab.click("Ada's smile")
  other.click("Ada's smile")
  other.click(box)
  other.click("Save smile")
  tab.click(each("Save smile", "Remove"))
  expect form_says(tab, "changed in another tab")

  remove_smile(other, "Ada")
  other.click("Undo")
  other.click("Ada's smile")
  expect other.is_checked(box)
}

// Two tabs show a class in which Ada has one gap.
fn open_twice() -> (BrowserTab, BrowserTab) { (open_class([("Ada", [c])]), open_tab("/")) }

test "a form that was left open doesn't save over another tab's change" {
  (tab, other) = open_twice()
  tab.click("Ada's smile")
  toggle_tooth(other, "Ada", a)
  tab.type("First name or nickname", "Ada B")
  tab.click("Save smile")
  expect names_shown(other) == ["Ada"] and gap_count(other) == 2
  expect tab.has_text(role(:alert), "changed in another tab")

  tab.click("Cancel")
  tab.click("Leave")
  rename(tab, "Ada", "Ada B")
  expect names_shown(other) == ["Ada B"] and gap_count(other) == 2
}

test "a form that was left open doesn't remove another tab's change, which Undo couldn't restore" {
  (tab, other) = open_twice()
  tab.click("Ada's smile")
  toggle_tooth(other, "Ada", a)
  tab.click("Remove")
  expect gap_count(other) == 2
  expect tab.has_text(role(:alert), "changed in another tab") and not tab.is_visible("Undo")
}

test "Undo doesn't replace a smile that another tab has saved since" {
  (tab, other) = open_twice()
  remove_smile(tab, "Ada")

  // A form in an earlier version of the page would do this.
  store_class(tab, class_of("CA"))
  tab.click("Undo")
  expect gap_count(other) == 2
  expect tab.is_visible("Ada's smile is already back, from another tab.")
}

test "clearing the class erases just the smiles that its question counted" {
  (tab, other) = open_twice()
  tab.click("Clear class")
  add_child(other, "Bo", [c])
  expect tab.is_visible("This erases 1 smile, and can't be undone.")
  tab.click("Erase")
  expect names_shown(other) == ["Bo"]
}

test "a form that was left open doesn't bring back a smile that another tab has erased" {
  (tab, other) = open_three_twice()
  is_cleared = each(true, false)
  left: List<Text> = if is_cleared { [] } else { ["Bo", "Cy"] }
  tab.click("Ada's smile")
  if is_cleared { clear_class(other) } else { remove_smile(other, "Ada") }
  tab.click("Save smile")
  expect not is_kept_anywhere(tab, "Ada")
  expect form_says(tab, "removed in another tab")
  expect names_after_reload(tab) == left
  add_child(tab, "Ada", [c])
  expect names_after_reload(tab) == ["Ada"] + left
}

test "no button of a form that was left open leads to an erased smile coming back" {
  (tab, other) = open_three_twice()
  tab.click("Ada's smile")
  if each(false, true) { tab.click(c.title()) }
  match each(0..3) {
    0 => clear_class(other)
    1 => remove_smile(other, "Ada")
    // A tab that's frozen doesn't hear of the change.
    else => tab.store(:local, storage_key, none, is_heard: false)
  }

  tab.click(each("Save smile", "Remove"))
  if tab.is_visible("Undo") { tab.click("Undo") }
  expect not is_kept_anywhere(tab, "Ada")
  expect form_says(tab, "removed in another tab")
}
