// What has to hold all over the page.
import test_tabs { css, open_tab, wait }
import ./helpers { a, b, c }
import ./names { is_judging }
import ./page_helpers { add_child, heading, open_class, open_small_class }
import ./teeth { Tooth }

with test_tabs

test "the lesson in README.md runs as it's shown" {
  tab = open_tab("/")
  add_child(tab, "Ada", [a, b, c])
  add_child(tab, "Bo", [a, b, c])
  add_child(tab, "Cy", [b, c, a])
  tab.click("Play")
  wait(100ms)
  expect heading(tab) == "Hmm… A or B?"
  if each(false, true) { tab.click("Show all") } else { wait(1m) }
  expect tab.texts(css(".slot")) == [
    "1st top left front 2 to 1",
    "2nd top right front 3 to 0",
    "3rd bottom left front 3 to 0",
    "17 more no evidence uncertain",
  ]
}

test "a child's left is on the left in every mouth" {
  set_time_limit(120s)
  tab = open_class([("Ada", [])])
  tab.click("Ada's smile")
  for mouth in [".grin", ".portrait", ".mirror"] {
    left = tab.bounding_box(css("{mouth} [data-tooth=top_left_back]"))
    right = tab.bounding_box(css("{mouth} [data-tooth=top_right_back]"))
    expect left.x < right.x
  }
}

test "nothing that the page says during a lesson judges a smile" {
  set_time_limit(120s)
  tab = open_small_class()
  while not tab.is_disabled("Step forward") {
    expect not is_judging(tab.screen())
    tab.click("Step forward")
  }

  for control in ["Gaps", "Symmetry", "History", "Table", "Eve's smile"] {
    tab.click(control)
    expect not is_judging(tab.screen())
  }
}

test "the page fits a phone, even with a long name and every tooth lost" {
  set_time_limit(120s)
  tab = open_class([("W".repeat(20), Tooth.all), ("Bo", Tooth.all.reversed())])
  tab.resize(360, 740)
  for control in ["Show all", "History", "Table"] {
    tab.click(control)
    expect not tab.overflows_horizontally(css("html"))
  }

  tab.click("{"W".repeat(20)}'s smile")
  expect not tab.overflows_horizontally(css("dialog"))
}

test "clicking at random never breaks the page" {
  set_time_limit(120s)
  open_small_class().run_random_steps(40)
}
