// Regrouping the small smiles.
import test_tabs { css, open_tab }
import ./helpers { c, class_of }
import ./page_helpers { groups_shown, open_class, open_histories, open_small_class }
import ./teeth { Tooth }

with test_tabs

test "the smiles regroup, and nobody is lost on the way" {
  set_time_limit(120s)
  tab = open_tab("/")
  everyone = tab.texts(css(".portrait .name"))
  for arrangement in ["Gaps", "Symmetry", "History", "Name"] {
    tab.click(arrangement)
    expect tab.texts(css(".portrait .name")).sorted() == everyone
    expect (tab.count(css(".group")) == 1) == (arrangement == "Name")
  }
}

test "each grouping shows the groups that were worked by hand" {
  set_time_limit(120s)
  tab = open_small_class()
  tab.click("Gaps")
  expect groups_shown(tab) == ["No gaps 1 Eve", "2 gaps 4 Ada Bo Cy Di"]
  tab.click("Symmetry")
  expect groups_shown(tab)
    == ["Both sides match 3 Ada Bo Eve", "More gaps on the left 1 Di", "Criss-cross gaps 1 Cy"]
  tab.click("History")
  expect groups_shown(tab) == [
    "Bottom right front tooth, then bottom left front tooth 2 Ada Bo",
    "One of a kind 3 Cy Di Eve",
  ]
  tab.type("Match on", "the first tooth")
  expect groups_shown(tab) == ["Bottom right front tooth 3 Ada Bo Cy", "One of a kind 2 Di Eve"]
}

test "histories that begin alike only match until they part" {
  set_time_limit(120s)
  start = Tooth.all[..4]
  tab = open_class([("Ada", start), ("Bo", start + [c]), ("Cy", start)])
  tab.click("History")
  tab.type("Match on", "the first four teeth")
  expect groups_shown(tab) == ["Same 4 teeth, same order 3 Ada Bo Cy"]
  tab.type("Match on", "every tooth, in order")
  expect groups_shown(tab) == ["Same 4 teeth, same order 2 Ada Cy", "One of a kind 1 Bo"]
}

test "a mystery tooth is a gap like any other, in the drawing and under Gaps and Symmetry" {
  set_time_limit(120s)
  tab = open_histories(class_of("ABC AB+(C) AB+(CD) AB(C) (A)"))
  expect tab.count(css(".portrait .crown")) == 5 * 20 - 14
  expect tab.count(css(".portrait [data-tooth=top_left_front]")) == 0
  tab.click("Gaps")
  expect groups_shown(tab) == ["1 gap 1 Eve", "3 gaps 3 Ada Bo Di", "4 gaps 1 Cy"]
  tab.click("Symmetry")
  expect groups_shown(tab) == ["Both sides match 1 Cy", "More gaps on the left 4 Ada Bo Di Eve"]
}

test "the smiles whose history can't be matched go last, even if there's only one" {
  set_time_limit(120s)
  tab = open_histories(class_of("ABC AB+(C) AB+(CD) AB(C) (A)"))
  tab.click("History")
  tab.type("Match on", "the first tooth")
  expect groups_shown(tab) == ["Top left front tooth 4 Ada Bo Cy Eve", "A bit of a mystery 1 Di"]
  tab.type("Match on", "the first two teeth")
  expect groups_shown(tab) == [
    "Top left front tooth, then top right front tooth 3 Ada Bo Cy",
    "One of a kind 1 Eve",
    "A bit of a mystery 1 Di",
  ]

  tab.type("Match on", "every tooth, in order")
  expect groups_shown(tab)
    == ["Same 3 teeth, same order 2 Ada Bo", "One of a kind 1 Eve", "A bit of a mystery 2 Cy Di"]
}
