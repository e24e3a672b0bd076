// Playing the show, and stepping through it.
import test_tabs { css, open_tab, wait }
import ./helpers { c }
import ./page_helpers { add_child, heading, names_shown, open_small_class, open_three, rename }

with test_tabs

test "the page opens on an invented class, and waits to be played" {
  tab = open_tab("/")
  wait(10s)
  expect tab.count(css(".portrait .smile")) == 24
  expect heading(tab) == "24 smiles, one giant grin"
  expect tab.count(css(".socket")) == 20 and tab.count(css(".gone")) == 0
  expect tab.is_disabled("Step back")
}

test "the show plays to its end, and can be played again" {
  tab = open_tab("/")
  tab.click("Play")
  wait(1m)
  expect heading(tab) == "That's the likely order!"
  expect tab.count(css(".gone")) == 9 and tab.count(css(".unknown")) == 11
  expect tab.is_disabled("Step forward")
  tab.click("Again")
  wait(100ms)
  expect tab.count(css(".gone")) == 0 and tab.count(css(".loose")) == 2
}

test "pausing or stepping holds the show where it is" {
  tab = open_tab("/")
  tab.click("Play")
  wait(100ms)
  tab.click("Pause")
  wait(1m)
  expect heading(tab) == "Hmm… A or B?"
  tab.click("Play")
  tab.click("Step forward")
  wait(1m)
  expect tab.count(css(".gone")) == 1 and tab.is_visible("Play")
  tab.click("Step back")
  expect tab.count(css(".gone")) == 0
}

test "at a hesitation, each child shows one vote, unless both teeth are in place" {
  set_time_limit(120s)
  tab = open_small_class()
  tab.click("Step forward")
  expect tab.texts(css(".stage .tug p")) == ["A top left front", "bottom right front B"]
  expect tab.texts(css(".stage .rope span")) == ["1", "3"]
  expect tab.attribute(css(".stage .rope [data-letter=a]"), "style") == "flex-grow: 1;"
  expect tab.attribute(css(".stage .rope [data-letter=b]"), "style") == "flex-grow: 3;"
  expect tab.count(css(".slot.filled")) == 0
  expect tab.texts(css(".loose[data-socket=top_left_front]")) == ["A"]
  expect tab.texts(css(".loose[data-socket=bottom_right_front]")) == ["B"]
  expect tab.texts(css(".portrait[data-vote=a] .name")) == ["Di"]
  expect tab.texts(css(".portrait[data-vote=b] .name")) == ["Ada", "Bo", "Cy"]
  expect tab.texts(css(".portrait .letter")) == ["B", "B", "B", "A"]

  tab.click("2nd")
  expect heading(tab) == "2nd: top left front tooth"
  expect tab.texts(css(".stage .rope span")) == ["2", "2"]
  expect tab.texts(css(".portrait[data-vote=a] .name")) == ["Cy", "Di"]
}

test "the grin hesitates longer over a tie than over a clear vote" {
  tab = open_small_class()
  tab.click("Play")
  wait(2300ms)
  expect heading(tab) == "1st: bottom right front tooth"
  wait(5300ms)
  expect heading(tab) == "Hmm… A or B?"
  wait(300ms)
  expect heading(tab) == "2nd: top left front tooth"
}

test "the show starts over when the class changes under it" {
  tab = open_small_class()
  tab.click("Play")
  wait(5s)
  expect tab.count(css(".gone")) == 1
  add_child(open_tab("/"), "Flo", [c])
  wait(5s)
  expect heading(tab) == "6 smiles, one giant grin" and tab.count(css(".gone")) == 0

  tab.click("Invented class")
  before = names_shown(tab)
  tab.click("Play")
  tab.click("Invent another")
  wait(5s)
  expect names_shown(tab) != before and heading(tab) == "24 smiles, one giant grin"
}

test "a change of name restarts the show only if it puts the smiles' histories in another order" {
  tab = open_three()
  for _ in 0..4 { tab.click("Step forward") }
  expect heading(tab) == "2nd: top right front tooth"
  (name, expected) =
    each(("Abe", "2nd: top right front tooth"), ("Zed", "3 smiles, one giant grin"))
  rename(tab, "Ada", name)
  expect heading(tab) == expected
}
