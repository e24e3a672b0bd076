// The form while messages are showing.
import test_tabs { BrowserTab, css, wait }
import ./helpers { a, c, class_of, d }
import ./page_helpers {
  fill_in, names_shown, open_touch_screen, remove_smile, store_class, three, toggle_tooth,
}

with test_tabs

test "on a phone, a smile can be saved while a removal can still be undone" {
  set_time_limit(120s)
  tab = open_touch_screen(three, width: 390, height: 664)
  remove_smile(tab, "Ada")
  fill_in(tab, "Di", [a])
  wait(8s)
  save = tab.bounding_box("Save smile")
  tab.finger_down("Save smile", save.width / 2.0, save.height / 2.0)
  tab.finger_up()
  expect tab.count(css(".editor")) == 0 and names_shown(tab) == ["Bo", "Cy", "Di"]
  wait(1s)
  tab.tap("Undo")
  expect names_shown(tab) == ["Ada", "Bo", "Cy", "Di"]
}

// Phones, one on its side, and a laptop.
const screens: List<(Int, Int)> = [(390, 664), (320, 568), (740, 360), (1366, 768)]

test "no message covers any of the form, however many there are and whenever they come" {
  set_time_limit(120s)
  (width, height) = each(screens)
  tab = open_touch_screen(three, width: width, height: height)
  tab.set_storage_full(true)
  for name in ["Ada", "Bo", "Cy"][..each(1, 3)] { remove_smile(tab, name) }
  fill_in(tab, "Di", [a, c, d])
  expect tab.count(css(".toast")) >= 2 and is_form_clear(tab)

  // Another tab's change to Ada brings one more message.
  tab.set_storage_full(false)
  store_class(tab, class_of("A ABC BCA"))
  wait(100ms)
  expect tab.has_text(css(".toasts"), "another tab") and is_form_clear(tab)

  tab.click("Cancel")
  messages = tab.bounding_box(css(".toasts"))
  expect tab.bounding_boxes(css(".confirm-buttons button"))
    .all(button => not button.overlaps(messages))
}

fn is_form_clear(tab: BrowserTab) -> Bool {
  (form, footer) = (tab.bounding_box(css(".editor")), tab.bounding_box(css(".editor footer")))
  footer.y + footer.height <= form.y + form.height + 1.0
    and not form.overlaps(tab.bounding_box(css(".toasts")))
}

test "a message that goes doesn't move the form's buttons under a finger" {
  set_time_limit(120s)
  tab = open_touch_screen(three, width: 390, height: 664)
  remove_smile(tab, "Ada")
  fill_in(tab, "Di", [a, c, d])
  save = tab.bounding_box("Save smile")
  is_undone = each(false, true)
  if is_undone { tab.tap("Undo") } else { wait(11s) }
  wait(1s)
  expect tab.count(css(".toast")) == 0 and tab.bounding_box("Save smile") == save
  tab.tap("Save smile")
  expect names_shown(tab).has("Ada") == is_undone and names_shown(tab).has("Di")
}

test "the form makes room for a message that's the first to come, or comes after the rest have gone" {
  set_time_limit(120s)
  tab = open_touch_screen(three, width: 390, height: 664)
  tab.set_storage_full(true)
  for name in ["Ada", "Bo", "Cy"] { toggle_tooth(tab, name, a) }
  tab.click("Dismiss")
  tab.set_storage_full(false)
  fill_in(tab, "Di", [a, c, d])
  for (theirs, messages) in [("A ABC BCA", 1), ("A A A", 2)] {
    store_class(tab, class_of(theirs))
    wait(100ms)
    expect tab.count(css(".toast")) == messages and is_form_clear(tab)
    tab.click(css(".toast:first-child .toast-dismiss"))
    wait(1s)
  }
}
