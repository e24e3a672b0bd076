import test_tabs { BrowserTab, css, open_tab, wait }
import ./helpers { a, b, c, class_of, d }
import ./page_helpers {
  box, click_or_tap, fill_in, hold_key, make_mystery, marks_shown, names_shown, open_histories,
  open_three, open_touch_screen, three,
}

with test_tabs

fn scores_shown(tab: BrowserTab) -> List<Text> {
  tab.click("Show all")
  tab.texts(css(".slot:not(.last) .summary"))
}

fn open_form(child: Str) -> BrowserTab {
  tab = open_histories(class_of(child))
  tab.click("Ada's smile")
  tab
}

test "mystery teeth are listed apart, the numbered ones close up, and that outlasts a reload" {
  tab = open_tab("/")
  fill_in(tab, "Ada", [a, c, b, d])
  expect marks_shown(tab) == "1324" and not tab.is_visible(box)
  for tooth in each([c, d], [d, c]) { make_mystery(tab, tooth) }
  expect marks_shown(tab) == "12??" and not tab.is_checked(box)
  expect tab.texts(css(".entry")) == ["1st top left front tooth", "2nd top right front tooth"]
  expect tab.texts(css(".mystery")) == ["? bottom left front tooth", "? bottom right front tooth"]

  tab.click("Save smile")
  tab.reload()
  expect scores_shown(tab) == ["uncertain", "uncertain", "uncertain", "uncertain"]
  expect tab.is_visible("190 pairs of teeth, 125 uncertain")
  tab.click("Ada's smile")
  expect marks_shown(tab) == "12??"
}

test "the box is a change that's saved, and it starts unticked again after the mysteries run out" {
  tab = open_form("AB(CD)")
  tab.click(box)
  tab.click("Cancel")
  expect tab.is_visible("Leave without saving?")
  tab.click("Keep going")
  tab.click("Save smile")
  tab.reload()
  expect scores_shown(tab) == ["1 to 0", "1 to 0", "uncertain", "uncertain"]
  expect tab.is_visible("190 pairs of teeth, 121 uncertain")

  tab.click("Ada's smile")
  tab.click("Make it 3rd: {d.label()}")
  expect tab.is_checked(box)
  tab.click("Make it 4th: {c.label()}")
  expect marks_shown(tab) == "1243" and not tab.is_visible(box)
  make_mystery(tab, c)
  expect tab.is_visible(box) and not tab.is_checked(box)
}

type Gesture = click | double_click | tap | double_tap | enter | space | held_enter | held_space

fn press_tooth(tab: BrowserTab, tooth: Tooth, gesture: Gesture) {
  match gesture {
    :click => tab.click(tooth.title())
    :double_click => tab.double_click(tooth.title())
    :tap => tab.tap(tooth.title())
    :double_tap => {
      tab.tap(tooth.title())
      wait(150ms)
      tab.tap(tooth.title())
    }
    :enter | :space => tab.press_in(tooth.title(), gesture.name)
    :held_enter => hold_key(tab, tooth.title(), "enter")
    :held_space => hold_key(tab, tooth.title(), "space")
  }
}

test "however a tooth is pressed, it's pulled once, and a later press puts it back" {
  set_time_limit(120s)
  tab = open_touch_screen()
  fill_in(tab, "Ada", [])
  (left, right) = ("bottom left front tooth", "bottom right front tooth")
  var miscounted = List<Gesture>()
  for gesture in Gesture.all {
    // These are neighbors, and the second is pressed with no pause.
    for tooth in [c, d] { press_tooth(tab, tooth, gesture) }
    pulled = tab.texts(css(".entry"))
    for tooth in [d, c] {
      wait(1s)
      press_tooth(tab, tooth, gesture)
    }

    if pulled != ["1st {left}", "2nd {right}"] or tab.count(css(".entry")) > 0 {
      miscounted.push(gesture)
    }

    wait(1s)
  }

  expect miscounted == []
}

test "a plain click still puts any lost tooth back, or adds the next numbered one" {
  tab = open_form("A+(BC)")
  tab.click(b.title())
  expect marks_shown(tab) == "1-?-" and tab.is_checked(box)
  tab.click(a.title())
  expect marks_shown(tab) == "--?-" and not tab.is_visible(box)
  expect not tab.has_text(css(".lost"), "Still have them all?")
  tab.click(b.title())
  expect marks_shown(tab) == "-1?-" and not tab.is_checked(box)
  for tooth in [c, b] { tab.click(tooth.title()) }
  expect tab.has_text(css(".lost"), "Still have them all?")
}

test "making a mystery is a change, but making the same ones in another order isn't" {
  tab = open_form("A(CD)")
  tab.click("Make it 2nd: {c.label()}")
  tab.click("Cancel")
  tab.click("Keep going")
  make_mystery(tab, c)
  tab.click("Cancel")
  expect tab.count(css("dialog")) == 0
}

test "dragging a numbered tooth keeps the mystery teeth and the box" {
  set_time_limit(120s)
  tab = open_form("AB+(CD)")
  tab.drag("Move {b.title()}", "Move {a.title()}")
  expect marks_shown(tab) == "21??" and tab.is_checked(box)
}

test "a mouse that slips while it presses a tooth's button doesn't drag the row instead" {
  set_time_limit(120s)
  tab = open_form("AB")
  tab.point_at("Not sure when: {a.label()}", 20.0, 20.0)
  tab.pointer_down()
  tab.point_at("Not sure when: {a.label()}", 35.0, 25.0)
  tab.pointer_up()
  expect marks_shown(tab) == "?1--"
}

test "the keyboard follows a tooth from list to list, and a held key moves it once" {
  tab = open_form("ABC")
  key = each("enter", "space")
  hold_key(tab, "Not sure when: {a.label()}", key)
  expect marks_shown(tab) == "?12-" and tab.is_focused("Make it 3rd: {a.label()}")
  tab.press("shift+tab")
  tab.press("space")
  expect tab.is_checked(box)
  tab.press("tab")
  tab.press(key)
  expect marks_shown(tab) == "312-" and tab.is_focused("Not sure when: {a.label()}")
}

// The second press is on the same spot, whatever has moved there.
fn press_twice(tab: BrowserTab, target: Str, is_finger: Bool) {
  wait(1s)
  if not is_finger { return tab.double_click(target) }
  (spot, form) = (tab.bounding_box(target), tab.bounding_box(css(".editor")))
  for _ in 0..2 {
    tab.finger_down(
      css(".editor"),
      spot.x + spot.width / 2.0 - form.x,
      spot.y + spot.height / 2.0 - form.y,
    )
    tab.finger_up()
    wait(150ms)
  }
}

test "a double click or a double tap counts once, though the rows move under it" {
  set_time_limit(120s)
  tab = open_touch_screen(width: 360, height: 1000)
  fill_in(tab, "Ada", [a, b, c])
  is_finger = each(false, true)
  press_twice(tab, "Not sure when: {a.label()}", is_finger)
  expect marks_shown(tab) == "?12-" and not tab.is_checked(box)
  press_twice(tab, "Not sure when: {c.label()}", is_finger)
  expect marks_shown(tab) == "?1?-" and not tab.is_checked(box)
  press_twice(tab, "Make it 2nd: {a.label()}", is_finger)
  expect marks_shown(tab) == "21?-" and not tab.is_checked(box)
  press_twice(tab, box, is_finger)
  expect tab.is_checked(box)
  press_twice(tab, css(".mysteries label"), is_finger)
  expect not tab.is_checked(box)
  press_twice(tab, "Make it 3rd: {c.label()}", is_finger)
  expect marks_shown(tab) == "213-"
}

test "on a phone, the buttons suit a finger, and the first mystery tooth brings the box into view" {
  set_time_limit(120s)
  tab = open_touch_screen(width: 360, height: 640)
  fill_in(tab, "Ada", Tooth.all[2..10])
  tab.tap("Not sure when: {Tooth.all[2].label()}")
  wait(1s)
  (mysteries, footer) =
    (tab.bounding_box(css(".mysteries")), tab.bounding_box(css(".editor footer")))
  expect 0.0 < mysteries.y and mysteries.y + mysteries.height <= footer.y
  targets = tab.bounding_boxes(css(".tile button, .mysteries label"))
  expect targets.size == 9 and targets.all(it => it.width >= 44.0 and it.height >= 44.0)
  expect not tab.overflows_horizontally(css("dialog"))
}

test "Not sure when makes its own tooth a mystery, after a tap on a row's dots" {
  set_time_limit(120s)
  tab = open_touch_screen(three)
  is_finger = each(false, true)
  (tooth, gaps) = each((c, "12?-"), (a, "?12-"))
  tab.click("Ada's smile")
  click_or_tap(tab, "Move {a.title()}", is_finger)
  wait(3s)
  click_or_tap(tab, "Not sure when: {tooth.label()}", is_finger)
  tab.click("Save smile")
  tab.type("Tooth A", a.title())
  tab.type("Tooth B", c.title())
  expect tab.texts(css(".ballot .rope span")) == ["1", "1"]
  tab.click("Ada's smile")
  expect marks_shown(tab) == gaps and not tab.is_checked(box)
}

// What a child may have done just before a press. None of these changes the order.
type Prelude = nothing | first_dots | last_dots | dots_twice | row_words | space_and_arrow

fn play_prelude(tab: BrowserTab, prelude: Prelude, is_finger: Bool) {
  match prelude {
    :nothing => {}
    :first_dots => click_or_tap(tab, "Move {a.title()}", is_finger)
    :last_dots => click_or_tap(tab, "Move {c.title()}", is_finger)
    :dots_twice => for _ in 0..2 {
      click_or_tap(tab, "Move {b.title()}", is_finger)
      wait(600ms)
    }
    :row_words => click_or_tap(tab, css(".entry", text: "2nd {b.label()}"), is_finger)
    :space_and_arrow => {
      tab.press_in("Move {a.title()}", "space")
      tab.press("right")
    }
  }

  wait(600ms)
}

// The form's gaps and its box, or if it has closed, whether Ada is still in the class.
fn outcome(tab: BrowserTab) -> Text {
  if tab.count(css(".editor")) == 0 { return "closed, leaving {names_shown(tab).size}" }
  marks_shown(tab) + if tab.count(css(".mysteries :checked")) == 1 { " ticked" } else { "" }
}

// Presses each kind of control in a fresh form for ABC(D), and lists those that did something else.
fn misfires(prelude: Prelude, is_finger: Bool) -> List<(Text, Text)> {
  tab = open_touch_screen("ABC(D)")
  tab.set_frame_rate(10)
  var found = List<(Text, Text)>()
  for (control, promised) in [
    ("Not sure when: {a.label()}", "?12?"),
    ("Not sure when: {b.label()}", "1?2?"),
    ("Not sure when: {c.label()}", "12??"),
    ("Make it 4th: {d.label()}", "1234"),
    (a.title(), "-12?"),
    (d.title(), "123-"),
    (box, "123? ticked"),
    ("Cancel", "closed, leaving 1"),
    ("Save smile", "closed, leaving 1"),
    ("Remove", "closed, leaving 0"),
  ] {
    tab.click("Ada's smile")
    if marks_shown(tab) != "123?" { found.push((control, "opened as {marks_shown(tab)}")) }
    play_prelude(tab, prelude, is_finger)
    click_or_tap(tab, control, is_finger)
    wait(600ms)
    if outcome(tab) != promised { found.push((control, outcome(tab))) }
    if tab.count(css(".lifted")) > 0 { found.push((control, "left a row lifted")) }
    if tab.count(css(".editor")) == 1 { tab.click("Cancel") }
    if tab.is_visible("Leave") { tab.click("Leave") }
  }

  found
}

test "every control in the form does what it says on the first click, whatever came before" {
  set_time_limit(5m)
  expect misfires(each(Prelude.all), false) == []
}

test "every control in the form does what it says on the first tap, whatever came before" {
  set_time_limit(5m)
  expect misfires(each(Prelude.all), true) == []
}

test "a tooth that's still in place can be pulled while a row is lifted" {
  set_time_limit(120s)
  tab = open_touch_screen(three)
  is_finger = each(false, true)
  tab.click("Ada's smile")
  click_or_tap(tab, "Move {a.title()}", is_finger)
  wait(1s)
  expect tab.count(css(".lifted")) == 1
  click_or_tap(tab, d.title(), is_finger)
  expect tab.count(css(".lifted")) == 0
  tab.click("Save smile")
  tab.reload()
  tab.click("Ada's smile")
  expect marks_shown(tab) == "1234"
}

test "Escape puts back a row that the keys are moving, and only a second one closes the form" {
  set_time_limit(120s)
  tab = open_three()
  tab.click("Ada's smile")
  tab.press_in("Move {a.title()}", "space")
  tab.press("right")
  expect tab.count(css(".lifted")) == 1
  tab.press("escape")
  expect tab.texts(css(".entry")) == ["1st {a.label()}", "2nd {b.label()}", "3rd {c.label()}"]
  expect tab.count(css(".lifted")) == 0
  tab.press("escape")
  expect tab.count(css("dialog")) == 0
}

test "a double click or a double tap counts once while a row is lifted" {
  set_time_limit(120s)
  tab = open_touch_screen(width: 360, height: 1000)
  fill_in(tab, "Ada", [a, b, c])
  tab.tap("Move {c.title()}")
  press_twice(tab, "Not sure when: {a.label()}", each(false, true))
  expect marks_shown(tab) == "?12-"
}

test "a row can be moved by a tap on its dots and one on its new place, or by the keys" {
  set_time_limit(120s)
  tab = open_touch_screen("ABCD")
  tab.click("Ada's smile")
  tab.tap("Move {a.title()}")
  wait(1s)
  tab.tap(each("Move {c.title()}", css(".entry", text: "3rd {c.label()}")))
  expect marks_shown(tab) == "3124"

  // A press on a button puts a lifted row back, and rows can still be moved afterward.
  wait(1s)
  tab.tap("Move {b.title()}")
  tab.tap("Not sure when: {d.label()}")
  tab.press_in("Move {b.title()}", "space")
  tab.press("right")
  tab.press("space")
  expect marks_shown(tab) == "321?"
}

test "a lifted row never takes a press from the buttons that it scrolls under" {
  set_time_limit(120s)
  tab = open_touch_screen(width: 360, height: 664)
  fill_in(tab, "Ada", [a, b, c, d])
  tab.tap("Move {d.title()}")
  for _ in 0..10 {
    tab.scroll_by(css(".mirror"), 0.0, -20.0)
    wait(200ms)

    // This step fails if something else is at that point.
    for button in ["Cancel", "Save smile"] { tab.point_at(button, 60.0, 20.0) }
  }

  expect tab.bounding_box(css(".lifted")).y > tab.bounding_box(css(".editor footer")).y
}

test "a row that the keys are moving stays in sight, above the form's buttons" {
  set_time_limit(120s)
  tab = open_touch_screen(width: 360, height: 664)
  fill_in(tab, "Ada", [a, b, c, d])
  tab.scroll_by(css(".mirror"), 0.0, -1000.0)
  tab.press_in("Move {a.title()}", "space")
  for _ in 0..3 {
    tab.press("down")
    wait(1s)
    expect not tab.bounding_box(css(".lifted")).overlaps(tab.bounding_box(css(".editor footer")))
    tab.point_at(css(".lifted"), 100.0, 45.0)
  }
}

test "Enter on the box saves the smile as it is" {
  tab = open_form("AB(C)")
  tab.press_in(box, "enter")
  expect tab.count(css(".editor")) == 0
  tab.click("Ada's smile")
  expect marks_shown(tab) == "12?-" and not tab.is_checked(box)
}
