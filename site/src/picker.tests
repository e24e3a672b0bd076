import test_tabs { BrowserTab, css, open_tab, wait }
import ./helpers { a, b, c, class_of, d }
import ./page_helpers {
  box, fill_in, hold_key, make_mystery, marks_shown, open_histories, open_touch_screen, press_twice,
}

with test_tabs

fn scores_shown(tab: BrowserTab) -> List<Text> {
  tab.click("Show all")
  tab.texts(css(".slot:not(.last) .summary"))
}

fn open_form(child: Str) -> BrowserTab {
  tab = open_histories(class_of(child))
  tab.click("Ada's smile")
  tab
}

test "mystery teeth are listed apart, the numbered ones close up, and that outlasts a reload" {
  tab = open_tab("/")
  fill_in(tab, "Ada", [a, c, b, d])
  expect marks_shown(tab) == "1324" and not tab.is_visible(box)
  for tooth in each([c, d], [d, c]) { make_mystery(tab, tooth) }
  expect marks_shown(tab) == "12??" and not tab.is_checked(box)
  expect tab.texts(css(".entry")) == ["1st top left front tooth", "2nd top right front tooth"]
  expect tab.texts(css(".mystery")) == ["? bottom left front tooth", "? bottom right front tooth"]

  tab.click("Save smile")
  tab.reload()
  expect scores_shown(tab) == ["uncertain", "uncertain", "uncertain", "uncertain"]
  expect tab.is_visible("190 pairs of teeth, 125 uncertain")
  tab.click("Ada's smile")
  expect marks_shown(tab) == "12??"
}

test "the box is a change that's saved, and it starts unticked again after the mysteries run out" {
  tab = open_form("AB(CD)")
  tab.click(box)
  tab.click("Cancel")
  expect tab.is_visible("Leave without saving?")
  tab.click("Keep going")
  tab.click("Save smile")
  tab.reload()
  expect scores_shown(tab) == ["1 to 0", "1 to 0", "uncertain", "uncertain"]
  expect tab.is_visible("190 pairs of teeth, 121 uncertain")

  tab.click("Ada's smile")
  tab.click("Make it 3rd: {d.label()}")
  expect tab.is_checked(box)
  tab.click("Make it 4th: {c.label()}")
  expect marks_shown(tab) == "1243" and not tab.is_visible(box)
  make_mystery(tab, c)
  expect tab.is_visible(box) and not tab.is_checked(box)
}

type Gesture = click | double_click | tap | double_tap | enter | space | held_enter | held_space

fn press_tooth(tab: BrowserTab, tooth: Tooth, gesture: Gesture) {
  match gesture {
    :click => tab.click(tooth.title())
    :double_click => tab.double_click(tooth.title())
    :tap => tab.tap(tooth.title())
    :double_tap => {
      tab.tap(tooth.title())
      wait(150ms)
      tab.tap(tooth.title())
    }
    :enter | :space => tab.press_in(tooth.title(), gesture.name)
    :held_enter => hold_key(tab, tooth.title(), "enter")
    :held_space => hold_key(tab, tooth.title(), "space")
  }
}

test "however a tooth is pressed, it's pulled once, and a later press puts it back" {
  set_time_limit(120s)
  tab = open_touch_screen()
  fill_in(tab, "Ada", [])
  (left, right) = ("bottom left front tooth", "bottom right front tooth")
  var miscounted = List<Gesture>()
  for gesture in Gesture.all {
    // These are neighbors, and the second is pressed with no pause.
    for tooth in [c, d] { press_tooth(tab, tooth, gesture) }
    pulled = tab.texts(css(".entry"))
    for tooth in [d, c] {
      wait(1s)
      press_tooth(tab, tooth, gesture)
    }

    if pulled != ["1st {left}", "2nd {right}"] or tab.count(css(".entry")) > 0 {
      miscounted.push(gesture)
    }

    wait(1s)
  }

  expect miscounted == []
}

test "a plain click still puts any lost tooth back, or adds the next numbered one" {
  tab = open_form("A+(BC)")
  tab.click(b.title())
  expect marks_shown(tab) == "1-?-" and tab.is_checked(box)
  tab.click(a.title())
  expect marks_shown(tab) == "--?-" and not tab.is_visible(box)
  expect not tab.has_text(css(".lost"), "Still have them all?")
  tab.click(b.title())
  expect marks_shown(tab) == "-1?-" and not tab.is_checked(box)
  for tooth in [c, b] { tab.click(tooth.title()) }
  expect tab.has_text(css(".lost"), "Still have them all?")
}

test "making a mystery is a change, but making the same ones in another order isn't" {
  tab = open_form("A(CD)")
  tab.click("Make it 2nd: {c.label()}")
  tab.click("Cancel")
  tab.click("Keep going")
  make_mystery(tab, c)
  tab.click("Cancel")
  expect tab.count(css("dialog")) == 0
}

test "dragging a numbered tooth keeps the mystery teeth and the box" {
  set_time_limit(120s)
  tab = open_form("AB+(CD)")
  tab.drag("Move {b.title()}", "Move {a.title()}")
  expect marks_shown(tab) == "21??" and tab.is_checked(box)
}

test "a mouse that slips while it presses a tooth's button doesn't drag the row instead" {
  set_time_limit(120s)
  tab = open_form("AB")
  tab.point_at("Not sure when: {a.label()}", 20.0, 20.0)
  tab.pointer_down()
  tab.point_at("Not sure when: {a.label()}", 35.0, 25.0)
  tab.pointer_up()
  expect marks_shown(tab) == "?1--"
}

test "the keyboard follows a tooth from list to list, and a held key moves it once" {
  tab = open_form("ABC")
  key = each("enter", "space")
  hold_key(tab, "Not sure when: {a.label()}", key)
  expect marks_shown(tab) == "?12-" and tab.is_focused("Make it 3rd: {a.label()}")
  tab.press("shift+tab")
  tab.press("space")
  expect tab.is_checked(box)
  tab.press("tab")
  tab.press(key)
  expect marks_shown(tab) == "312-" and tab.is_focused("Not sure when: {a.label()}")
}

test "a double click or a double tap counts once, though the rows move under it" {
  set_time_limit(120s)
  tab = open_touch_screen(width: 360, height: 1000)
  fill_in(tab, "Ada", [a, b, c])
  is_finger = each(false, true)
  press_twice(tab, "Not sure when: {a.label()}", is_finger)
  expect marks_shown(tab) == "?12-" and not tab.is_checked(box)
  press_twice(tab, "Not sure when: {c.label()}", is_finger)
  expect marks_shown(tab) == "?1?-" and not tab.is_checked(box)
  press_twice(tab, "Make it 2nd: {a.label()}", is_finger)
  expect marks_shown(tab) == "21?-" and not tab.is_checked(box)
  press_twice(tab, box, is_finger)
  expect tab.is_checked(box)
  press_twice(tab, css(".mysteries label"), is_finger)
  expect not tab.is_checked(box)
  press_twice(tab, "Make it 3rd: {c.label()}", is_finger)
  expect marks_shown(tab) == "213-"
}

test "on a phone, the buttons suit a finger, and the first mystery tooth brings the box into view" {
  set_time_limit(120s)
  tab = open_touch_screen(width: 360, height: 640)
  fill_in(tab, "Ada", Tooth.all[2..10])
  tab.tap("Not sure when: {Tooth.all[2].label()}")
  wait(1s)
  (mysteries, footer) =
    (tab.bounding_box(css(".mysteries")), tab.bounding_box(css(".editor footer")))
  expect 0.0 < mysteries.y and mysteries.y + mysteries.height <= footer.y
  targets = tab.bounding_boxes(css(".tile button, .mysteries label"))
  expect targets.size == 9 and targets.all(it => it.width >= 44.0 and it.height >= 44.0)
  expect not tab.overflows_horizontally(css("dialog"))
}

test "Enter on the box saves the smile as it is" {
  tab = open_form("AB(C)")
  tab.press_in(box, "enter")
  expect tab.count(css(".editor")) == 0
  tab.click("Ada's smile")
  expect marks_shown(tab) == "12?-" and not tab.is_checked(box)
}
