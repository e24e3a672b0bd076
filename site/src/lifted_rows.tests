// The form while one of its rows is lifted.
import test_tabs { BrowserTab, css, wait }
import ./helpers { a, b, c, d }
import ./page_helpers {
  box, click_or_tap, fill_in, marks_shown, names_shown, open_three, open_touch_screen, press_twice,
  three,
}

with test_tabs

test "Not sure when makes its own tooth a mystery, after a tap on a row's dots" {
  set_time_limit(120s)
  tab = open_touch_screen(three)
  is_finger = each(false, true)
  (tooth, gaps) = each((c, "12?-"), (a, "?12-"))
  tab.click("Ada's smile")
  click_or_tap(tab, "Move {a.title()}", is_finger)
  wait(3s)
  click_or_tap(tab, "Not sure when: {tooth.label()}", is_finger)
  tab.click("Save smile")
  tab.type("Tooth A", a.title())
  tab.type("Tooth B", c.title())
  expect tab.texts(css(".ballot .rope span")) == ["1", "1"]
  tab.click("Ada's smile")
  expect marks_shown(tab) == gaps and not tab.is_checked(box)
}

// What a child may have done just before a press. None of these changes the order.
type Prelude = nothing | first_dots | last_dots | dots_twice | row_words | space_and_arrow

fn play_prelude(tab: BrowserTab, prelude: Prelude, is_finger: Bool) {
  match prelude {
    :nothing => {}
    :first_dots => click_or_tap(tab, "Move {a.title()}", is_finger)
    :last_dots => click_or_tap(tab, "Move {c.title()}", is_finger)
    :dots_twice => for _ in 0..2 {
      click_or_tap(tab, "Move {b.title()}", is_finger)
      wait(600ms)
    }
    :row_words => click_or_tap(tab, css(".entry", text: "2nd {b.label()}"), is_finger)
    :space_and_arrow => {
      tab.press_in("Move {a.title()}", "space")
      tab.press("right")
    }
  }

  wait(600ms)
}

// The form's gaps and its box, or if it has closed, whether Ada is still in the class.
fn outcome(tab: BrowserTab) -> Text {
  if tab.count(css(".editor")) == 0 { return "closed, leaving {names_shown(tab).size}" }
  marks_shown(tab) + if tab.count(css(".mysteries :checked")) == 1 { " ticked" } else { "" }
}

// Presses each kind of control in a fresh form for ABC(D), and lists those that did something else.
fn misfires(prelude: Prelude, is_finger: Bool) -> List<(Text, Text)> {
  tab = open_touch_screen("ABC(D)")
  tab.set_frame_rate(10)
  var found = List<(Text, Text)>()
  for (control, promised) in [
    ("Not sure when: {a.label()}", "?12?"),
    ("Not sure when: {b.label()}", "1?2?"),
    ("Not sure when: {c.label()}", "12??"),
    ("Make it 4th: {d.label()}", "1234"),
    (a.title(), "-12?"),
    (d.title(), "123-"),
    (box, "123? ticked"),
    ("Cancel", "closed, leaving 1"),
    ("Save smile", "closed, leaving 1"),
    ("Remove", "closed, leaving 0"),
  ] {
    tab.click("Ada's smile")
    if marks_shown(tab) != "123?" { found.push((control, "opened as {marks_shown(tab)}")) }
    play_prelude(tab, prelude, is_finger)
    click_or_tap(tab, control, is_finger)
    wait(600ms)
    if outcome(tab) != promised { found.push((control, outcome(tab))) }
    if tab.count(css(".lifted")) > 0 { found.push((control, "left a row lifted")) }
    if tab.count(css(".editor")) == 1 { tab.click("Cancel") }
    if tab.is_visible("Leave") { tab.click("Leave") }
  }

  found
}

test "every control in the form does what it says on the first click, whatever came before" {
  set_time_limit(5m)
  expect misfires(each(Prelude.all), false) == []
}

test "every control in the form does what it says on the first tap, whatever came before" {
  set_time_limit(5m)
  expect misfires(each(Prelude.all), true) == []
}

test "a tooth that's still in place can be pulled while a row is lifted" {
  set_time_limit(120s)
  tab = open_touch_screen(three)
  is_finger = each(false, true)
  tab.click("Ada's smile")
  click_or_tap(tab, "Move {a.title()}", is_finger)
  wait(1s)
  expect tab.count(css(".lifted")) == 1
  click_or_tap(tab, d.title(), is_finger)
  expect tab.count(css(".lifted")) == 0
  tab.click("Save smile")
  tab.reload()
  tab.click("Ada's smile")
  expect marks_shown(tab) == "1234"
}

test "Escape puts back a row that the keys are moving, and only a second one closes the form" {
  set_time_limit(120s)
  tab = open_three()
  tab.click("Ada's smile")
  tab.press_in("Move {a.title()}", "space")
  tab.press("right")
  expect tab.count(css(".lifted")) == 1
  tab.press("escape")
  expect tab.texts(css(".entry")) == ["1st {a.label()}", "2nd {b.label()}", "3rd {c.label()}"]
  expect tab.count(css(".lifted")) == 0
  tab.press("escape")
  expect tab.count(css("dialog")) == 0
}

test "a double click or a double tap counts once while a row is lifted" {
  set_time_limit(120s)
  tab = open_touch_screen(width: 360, height: 1000)
  fill_in(tab, "Ada", [a, b, c])
  tab.tap("Move {c.title()}")
  press_twice(tab, "Not sure when: {a.label()}", each(false, true))
  expect marks_shown(tab) == "?12-"
}

test "a row can be moved by a tap on its dots and one on its new place, or by the keys" {
  set_time_limit(120s)
  tab = open_touch_screen("ABCD")
  tab.click("Ada's smile")
  tab.tap("Move {a.title()}")
  wait(1s)
  tab.tap(each("Move {c.title()}", css(".entry", text: "3rd {c.label()}")))
  expect marks_shown(tab) == "3124"

  // A press on a button puts a lifted row back, and rows can still be moved afterward.
  wait(1s)
  tab.tap("Move {b.title()}")
  tab.tap("Not sure when: {d.label()}")
  tab.press_in("Move {b.title()}", "space")
  tab.press("right")
  tab.press("space")
  expect marks_shown(tab) == "321?"
}

test "a lifted row never takes a press from the buttons that it scrolls under" {
  set_time_limit(120s)
  tab = open_touch_screen(width: 360, height: 664)
  fill_in(tab, "Ada", [a, b, c, d])
  tab.tap("Move {d.title()}")
  for _ in 0..10 {
    tab.scroll_by(css(".mirror"), 0.0, -20.0)
    wait(200ms)

    // This step fails if something else is at that point.
    for button in ["Cancel", "Save smile"] { tab.point_at(button, 60.0, 20.0) }
  }

  expect tab.bounding_box(css(".lifted")).y > tab.bounding_box(css(".editor footer")).y
}

test "a row that the keys are moving stays in sight, above the form's buttons" {
  set_time_limit(120s)
  tab = open_touch_screen(width: 360, height: 664)
  fill_in(tab, "Ada", [a, b, c, d])
  tab.scroll_by(css(".mirror"), 0.0, -1000.0)
  tab.press_in("Move {a.title()}", "space")
  for _ in 0..3 {
    tab.press("down")
    wait(1s)
    expect not tab.bounding_box(css(".lifted")).overlaps(tab.bounding_box(css(".editor footer")))
    tab.point_at(css(".lifted"), 100.0, 45.0)
  }
}
