import test_tabs { BrowserTab, css, open_tab, role }
import ./helpers { a, c, class_of }
import ./page_helpers {
  add_child, box, clear_class, form_says, gap_count, heading, is_kept_anywhere, make_mystery,
  names_after_reload, names_shown, open_class, open_histories, open_small_class, open_three_twice,
  remove_smile, rename, saved_smile, storage_key, store_class, store_saved, toggle_tooth,
}

with test_tabs

test "removing the last smile leaves an empty class, and Undo brings it back" {
  tab = open_tab("/")
  add_child(tab, "Ada", [c, a])
  tab.reload()
  remove_smile(tab, "Ada")
  expect tab.is_visible("No smiles here yet")
  tab.click("Undo")
  expect names_shown(tab) == ["Ada"] and tab.count(css(".portrait .crown")) == 18
}

test "Undo doesn't give a second vote to a child who has added their smile again" {
  tab = open_tab("/")
  add_child(tab, "Ada", [c, a])
  remove_smile(tab, "Ada")
  add_child(tab, "Ada", [c])
  tab.click("Undo")
  expect tab.is_visible("There's another Ada in the class now.")
  expect names_shown(tab) == ["Ada"] and tab.count(css(".portrait .crown")) == 19
}

test "clearing the class asks first" {
  tab = open_small_class()
  tab.click("Clear class")
  expect tab.is_visible("This erases 5 smiles, and can't be undone.")
  tab.press("escape")
  expect names_shown(tab).size == 5
  clear_class(tab)
  expect heading(tab) == "This grin needs a class"
  expect names_after_reload(tab) == []
}

test "Clear class asks whether to clear, and declining keeps every smile" {
  tab = open_class([("Ada", [c]), ("Bo", [])])
  tab.click("Clear class")
  expect tab.texts(css("dialog :is(h2, p, button)"))
    == ["Clear the whole class?", "This erases 2 smiles, and can't be undone.", "Cancel", "Erase"]
  tab.click("Cancel")
  expect tab.count(css("dialog")) == 0 and names_shown(tab) == ["Ada", "Bo"]
  tab.reload()
  expect names_shown(tab) == ["Ada", "Bo"]
}

test "a saved class that can't be read is owned up to" {
  tab = open_tab("/")
  expect tab.count(css(".alert")) == 0
  store_saved(tab, [`{"id":1}`], is_first_version: true)
  tab.reload()
  expect tab.count(css(".alert")) == 1
  add_child(tab, "Ada", [])
  expect tab.count(css(".alert")) == 0 and names_shown(tab) == ["Ada"]
}

test "a class that the first version saved keeps its smiles, under names that can be told apart" {
  smiles = [
    saved_smile(3330359800, "Mary  Ann", "CA"),
    saved_smile(2788639468, "Mary Ann", "CA"),
    saved_smile(4196761589, "la\u{200B}te", "CA"),
    saved_smile(1236671816, "\u{200B}", "CA"),
  ]

  tab = open_tab("/")
  store_saved(tab, smiles, is_first_version: true)
  tab.reload()
  expect names_shown(tab) == ["Mary Ann", "Mary Ann 2", "Smile 2", "Smile 3"]
  expect tab.count(css(".alert")) == 0 and tab.count(css(".portrait .crown")) == 4 * 18

  add_child(tab, "Ada", [])
  tab.reload()
  expect names_shown(tab) == ["Ada", "Mary Ann", "Mary Ann 2", "Smile 2", "Smile 3"]
  expect (tab.stored(:local, storage_key) else "").starts_with(`{"stet_version":2,`)
}

// The page saved this class of ABC, ABC and BCA before it had mystery teeth.
fn open_earlier_save() -> BrowserTab {
  tab = open_tab("/")
  store_saved(tab, [
    saved_smile(3330359800, "Ada", "ABC"),
    saved_smile(2788639468, "Bo", "ABC"),
    saved_smile(4196761589, "Cy", "BCA"),
  ])

  tab.reload()
  tab
}

test "a class that was saved before mystery teeth opens with every tooth numbered" {
  tab = open_earlier_save()
  tab.click("Show all")
  expect tab.texts(css(".slot:not(.last) .summary")) == ["2 to 1", "3 to 0", "3 to 0"]
  tab.click("Cy's smile")
  expect tab.texts(css("dialog .marker")) == ["3", "1", "2"]
}

test "a mystery tooth is a change that another tab can't save over, and that Undo brings back" {
  (tab, other) = (open_earlier_save(), open_tab("/"))
  tab.click("Ada's smile")
  other.click("Ada's smile")
  make_mystery(other, c)
  other.click("Save smile")
  tab.click("Save smile")
  expect form_says(tab, "changed in another tab")

  remove_smile(other, "Ada")
  other.click("Undo")
  other.click("Ada's smile")
  expect other.texts(css("dialog .marker")) == ["1", "2", "?"]
  expect not other.is_checked(box)
}

test "a tick in the box is guarded and brought back in the same way" {
  (tab, other) = (open_histories(class_of("AB(C)")), open_tab("/"))
  tab.click("Ada's smile")
  other.click("Ada's smile")
  other.click(box)
  other.click("Save smile")
  tab.click(each("Save smile", "Remove"))
  expect form_says(tab, "changed in another tab")

  remove_smile(other, "Ada")
  other.click("Undo")
  other.click("Ada's smile")
  expect other.is_checked(box)
}

// Two tabs show a class in which Ada has one gap.
fn open_twice() -> (BrowserTab, BrowserTab) { (open_class([("Ada", [c])]), open_tab("/")) }

test "a form that was left open doesn't save over another tab's change" {
  (tab, other) = open_twice()
  tab.click("Ada's smile")
  toggle_tooth(other, "Ada", a)
  tab.type("First name or nickname", "Ada B")
  tab.click("Save smile")
  expect names_shown(other) == ["Ada"] and gap_count(other) == 2
  expect tab.has_text(role(:alert), "changed in another tab")

  tab.click("Cancel")
  tab.click("Leave")
  rename(tab, "Ada", "Ada B")
  expect names_shown(other) == ["Ada B"] and gap_count(other) == 2
}

test "a form that was left open doesn't remove another tab's change, which Undo couldn't restore" {
  (tab, other) = open_twice()
  tab.click("Ada's smile")
  toggle_tooth(other, "Ada", a)
  tab.click("Remove")
  expect gap_count(other) == 2
  expect tab.has_text(role(:alert), "changed in another tab") and not tab.is_visible("Undo")
}

test "Undo doesn't replace a smile that another tab has saved since" {
  (tab, other) = open_twice()
  remove_smile(tab, "Ada")

  // A form in an earlier version of the page would do this.
  store_class(tab, class_of("CA"))
  tab.click("Undo")
  expect gap_count(other) == 2
  expect tab.is_visible("Ada's smile is already back, from another tab.")
}

test "clearing the class erases just the smiles that its question counted" {
  (tab, other) = open_twice()
  tab.click("Clear class")
  add_child(other, "Bo", [c])
  expect tab.is_visible("This erases 1 smile, and can't be undone.")
  tab.click("Erase")
  expect names_shown(other) == ["Bo"]
}

test "clearing a class whose names were tidied as it loaded leaves no copy in the browser" {
  tab = open_with_mary(:untidy_name)
  expect is_kept_anywhere(tab, "Mary")
  clear_class(tab)
  expect not is_kept_anywhere(tab, "Mary")
}

// The ways that the browser can come to hold Mary Ann's smile.
type Origin = this_version | first_version | untidy_name | later_version | unreadable

fn open_with_mary(origin: Origin) -> BrowserTab {
  mary = saved_smile(1, "Mary Ann", "A")
  tab = open_tab("/")
  match origin {
    :this_version => store_saved(tab, [mary])
    :first_version => store_saved(tab, [mary], is_first_version: true)
    :untidy_name => store_saved(tab, [saved_smile(1, "Mary  Ann", "A")], is_first_version: true)
    :later_version => store_saved(tab, [mary.replace(`"id"`, `"hat":true,"id"`)])
    :unreadable => store_saved(tab, [mary, `{}`])
  }

  tab
}

test "no name is left in the browser after clearing, however it was saved" {
  tab = open_with_mary(each(Origin.all))
  add_child(tab, "Ada", [c])
  expect is_kept_anywhere(tab, "Mary") and is_kept_anywhere(tab, "Ada")
  clear_class(tab)
  expect not is_kept_anywhere(tab, "Mary") and not is_kept_anywhere(tab, "Ada")
}

test "no copy of a removed smile is left in the browser, however it was saved" {
  // An unreadable class shows no smile to remove.
  tab = open_with_mary(each(Origin.all.filter(origin => origin != :unreadable)))
  remove_smile(tab, "Mary Ann")
  expect not is_kept_anywhere(tab, "Mary")
  tab.click("Undo")
  expect is_kept_anywhere(tab, "Mary")
}

test "a form that was left open doesn't bring back a smile that another tab has erased" {
  (tab, other) = open_three_twice()
  is_cleared = each(true, false)
  left: List<Text> = if is_cleared { [] } else { ["Bo", "Cy"] }
  tab.click("Ada's smile")
  if is_cleared { clear_class(other) } else { remove_smile(other, "Ada") }
  tab.click("Save smile")
  expect not is_kept_anywhere(tab, "Ada")
  expect form_says(tab, "removed in another tab")
  expect names_after_reload(tab) == left
  add_child(tab, "Ada", [c])
  expect names_after_reload(tab) == ["Ada"] + left
}

test "no button of a form that was left open leads to an erased smile coming back" {
  (tab, other) = open_three_twice()
  tab.click("Ada's smile")
  if each(false, true) { tab.click(c.title()) }
  match each(0..3) {
    0 => clear_class(other)
    1 => remove_smile(other, "Ada")
    // A tab that's frozen doesn't hear of the change.
    else => tab.store(:local, storage_key, none, is_heard: false)
  }

  tab.click(each("Save smile", "Remove"))
  if tab.is_visible("Undo") { tab.click("Undo") }
  expect not is_kept_anywhere(tab, "Ada")
  expect form_says(tab, "removed in another tab")
}
