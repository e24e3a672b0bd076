import test_tabs { BrowserTab, css, open_tab, wait }
import ./helpers { a, b, c, class_of, d }
import ./page_helpers {
  add_child, box, fill_in, heading, hold_key, make_mystery, open_class, open_histories, open_three,
  open_touch_screen, rename, storage_key,
}

with test_tabs

const a_beats = "Good try! The top left front tooth comes before the"

fn button(tooth: Tooth) -> Text { "Guess the {tooth.label()}" }

// Clicks the middle of a tooth's place, whatever is there.
fn click_place(tab: BrowserTab, tooth: Tooth) {
  tab.point_at(css(".grin"), shapes.center(tooth).x, shapes.center(tooth).y)
  tab.pointer_down()
  tab.pointer_up()
}

// The line counts only if it's where a screen reader will announce it.
fn line(tab: BrowserTab) -> Text { tab.texts(css("[role=status] .answer")).join("") }

fn gaps(tab: BrowserTab) -> Int { tab.count(css(".gone")) }

test "a right guess drops its tooth, and the show stays paused" {
  tab = open_three()
  expect tab.has_text(css(".caption"), "Press a tooth to guess") and line(tab) == ""
  tab.click(button(a))
  expect heading(tab) == "1st: top left front tooth" and line(tab) == "You guessed it!"
  expect tab.texts(css(".slot .summary")) == ["2 to 1"]
  wait(5s)
  expect gaps(tab) == 1 and line(tab) == "You guessed it!" and tab.is_visible("Play")
}

test "each guess drops the next tooth and replaces the line, until none is left to fall" {
  set_time_limit(120s)
  tab = open_three()
  click_place(tab, c)
  expect gaps(tab) == 1 and line(tab) == "{a_beats} bottom left front tooth, 2 to 1."
  wait(1s)
  click_place(tab, c)
  expect gaps(tab) == 2
  expect line(tab)
    == "Good try! The top right front tooth comes before the bottom left front tooth, 3 to 0."
  wait(1s)
  click_place(tab, c)
  expect gaps(tab) == 3 and line(tab) == "You guessed it!"
  click_place(tab, d)
  expect heading(tab) == "3rd: bottom left front tooth" and line(tab) == "You guessed it!"
}

test "a double click is one guess, a gap takes none, and a step takes the line away" {
  set_time_limit(120s)
  tab = open_three()
  tab.double_click(button(d))
  expect gaps(tab) == 1 and line(tab) == "{a_beats} bottom right front tooth, 3 to 0."
  wait(1s)
  click_place(tab, a)
  expect gaps(tab) == 1 and line(tab) == "{a_beats} bottom right front tooth, 3 to 0."
  tab.click("Step forward")
  expect gaps(tab) == 1 and line(tab) == ""
}

test "the keyboard can guess during a wobble, and the line doesn't come back with its tooth" {
  tab = open_three()
  tab.click("Step forward")
  expect heading(tab) == "Hmm… A or B?"
  tab.press_in(button(b), each("enter", "space"))
  expect gaps(tab) == 1 and line(tab) == "{a_beats} top right front tooth, 2 to 1."
  tab.click("Step back")
  expect gaps(tab) == 0 and line(tab) == ""
  tab.click("Step forward")
  expect gaps(tab) == 1 and line(tab) == ""
}

test "a press does nothing while the show plays, or after it ends" {
  set_time_limit(120s)
  tab = open_three()
  tab.click("Play")
  wait(100ms)
  click_place(tab, d)
  tab.press("enter")
  expect heading(tab) == "Hmm… A or B?" and line(tab) == "" and tab.is_visible("Pause")
  wait(20s)
  click_place(tab, d)
  expect heading(tab) == "That's the likely order!" and line(tab) == ""
}

test "a guess leaves the votes and the smiles alone, and another class takes its line away" {
  tab = open_histories(class_of("AB+(C) A(B) (A)"))
  (chart, saved) = (tab.texts(css(".cell")), tab.stored(:local, storage_key))
  tab.click(button(b))
  expect gaps(tab) == 1 and line(tab) == "{a_beats} top right front tooth, 2 to 0."
  expect tab.texts(css(".cell")) == chart and tab.stored(:local, storage_key) == saved
  expect [1, 2, 3].map(at => tab.count(css(".portrait:nth-child({at}) .crown"))) == [17, 18, 19]
  expect tab.stored_keys(:local) == [storage_key]
  tab.click("Invented class")
  expect line(tab) == ""
  tab.click("Our class")
  expect line(tab) == ""
}

test "a child with mystery teeth changes the line, the caption, the tray and the chart" {
  tab = open_three()
  fill_in(tab, "Di", [c, b, d])
  for tooth in [b, d] { make_mystery(tab, tooth) }
  tab.click(box)
  tab.click("Save smile")
  tab.click(button(d))
  expect line(tab)
    == "Good try! The top right front tooth comes before the bottom right front tooth, 3 to 0."
  expect tab.texts(css(".caption p"))
    == ["Uncertain: it ties 2 to 2 with the top left front tooth. Either could go first."]

  tab.click("Show all")
  expect tab.texts(css(".slot:not(.last)")) == [
    "1st top right front uncertain",
    "2nd bottom left front uncertain",
    "3rd top left front uncertain",
    "4th bottom right front 1 to 0",
  ]

  expect tab.is_visible("190 pairs of teeth, 122 uncertain")
}

test "the line stays until the show really moves" {
  tab = open_three()
  tab.click(button(a))
  for control in [css(".slot .place", text: "1st"), "Play"] {
    tab.click(control)
    expect line(tab) == "You guessed it!"
  }

  wait(2100ms)
  expect heading(tab) == "Wobble, wobble…" and line(tab) == ""
  wait(1s)
  expect gaps(tab) == 2 and line(tab) == ""
}

test "a change of name takes the line away, and so does a smile from another tab" {
  tab = open_three()
  tab.click(button(a))
  rename(tab, "Ada", "Adele")
  expect gaps(tab) == 1 and line(tab) == ""
  tab.click(button(b))
  expect line(tab) == "You guessed it!"
  add_child(open_tab("/"), "Di", [c])
  expect gaps(tab) == 0 and line(tab) == ""
}

test "a class with no lost teeth has nothing to guess" {
  tab = open_histories(class_of("-"))
  expect Tooth.all.all(tooth => tab.is_disabled(button(tooth)))
}

test "a held key is one guess, and the focus stays in place when its tooth falls" {
  tab = open_three()
  (key, tooth) = (each("enter", "space"), each(a, d))
  hold_key(tab, button(tooth), key)
  expect gaps(tab) == 1 and tab.is_focused(button(tooth))
  tab.press("tab")
  expect tab.is_focused(button(Tooth.all[Int(tooth) + 1]))
}

test "Tab passes over a gap" {
  tab = open_three()
  tab.click("Step forward")
  tab.click("Step forward")
  tab.press_in(button(b), "shift+tab")
  expect tab.is_focused(button(:top_left_side))
}

fn tap_place(tab: BrowserTab, tooth: Tooth) {
  tab.finger_down(css(".grin"), shapes.center(tooth).x, shapes.center(tooth).y)
  tab.finger_up()
  wait(150ms)
}

test "a double tap is one guess, even if the finger slips to the next tooth" {
  set_time_limit(120s)
  tab = open_touch_screen(width: 360, height: 740)
  for tooth in [d, each(d, :bottom_right_side)] { tap_place(tab, tooth) }
  expect gaps(tab) == 1 and line(tab).ends_with("before the bottom right front tooth, 13 to 9.")

  // A tap on a gap isn't the first half of anything.
  wait(1s)
  for tooth in [c, d] { tap_place(tab, tooth) }
  expect gaps(tab) == 2 and line(tab) == "You guessed it!"
}

test "the longest line is whole and in sight, covers nothing, and moves no tooth or button" {
  set_time_limit(120s)
  (x, y, z) = (Tooth.bottom_left_pointy, Tooth.bottom_right_side, Tooth.bottom_right_pointy)
  tab = open_class([("Ada", [x, y, z]), ("Bo", [y, z, x]), ("Cy", [z, x, y])])
  for (width, height) in [
    (320, 640), (390, 844), (520, 900), (1024, 768), (1280, 720), (1920, 1080),
  ] {
    tab.resize(width, height)
    tab.click(button(z))
    expect line(tab).contains("in a circle of votes")
    (answer, stage) = (tab.bounding_box(css(".answer")), tab.bounding_box(css(".stage")))
    expect stage.x <= answer.x and answer.x + answer.width <= stage.x + stage.width
    expect answer.y + answer.height <= F64(height)
      and not tab.overflows_horizontally(css(".answer"))
    others = tab.bounding_boxes(css(".reach, .controls, .caption h2, .caption p, .stage .tug"))
    expect not others.any(other => other.overlaps(answer))

    // This is the same beat without the line.
    tab.click("Step back")
    tab.click("Step forward")
    expect tab.bounding_boxes(css(".reach, .controls")) == others[..21]
    tab.click("Step back")
    wait(1s)
  }
}
