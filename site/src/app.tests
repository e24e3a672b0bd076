// What has to hold all over the page.
import test_tabs { css }
import ./names { is_judging }
import ./page_helpers { open_class, open_small_class }
import ./teeth { Tooth }

with test_tabs

test "a child's left is on the left in every mouth" {
  set_time_limit(120s)
  tab = open_class([("Ada", [])])
  tab.click("Ada's smile")
  for mouth in [".grin", ".portrait", ".mirror"] {
    left = tab.bounding_box(css("{mouth} [data-tooth=top_left_back]"))
    right = tab.bounding_box(css("{mouth} [data-tooth=top_right_back]"))
    expect left.x < right.x
  }
}

test "nothing that the page says during a lesson judges a smile" {
  set_time_limit(120s)
  tab = open_small_class()
  while not tab.is_disabled("Step forward") {
    expect not is_judging(tab.screen())
    tab.click("Step forward")
  }

  for control in ["Gaps", "Symmetry", "History", "Table", "Eve's smile"] {
    tab.click(control)
    expect not is_judging(tab.screen())
  }
}

test "the page fits a phone, even with a long name and every tooth lost" {
  set_time_limit(120s)
  tab = open_class([("W".repeat(20), Tooth.all), ("Bo", Tooth.all.reversed())])
  tab.resize(360, 740)
  for control in ["Show all", "History", "Table"] {
    tab.click(control)
    expect not tab.overflows_horizontally(css("html"))
  }

  tab.click("{"W".repeat(20)}'s smile")
  expect not tab.overflows_horizontally(css("dialog"))
}

test "clicking at random never breaks the page" {
  set_time_limit(120s)
  open_small_class().run_random_steps(40)
}
