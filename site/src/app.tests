import test_tabs { css, open_tab, wait }
import ./helpers { heading }

with test_tabs

test "the page opens on an invented class, and waits to be played" {
  tab = open_tab("/")
  wait(10s)
  expect tab.count(css(".smile")) == 24
  expect heading(tab) == "24 smiles, one giant grin"
  expect tab.count(css(".socket")) == 20 and tab.count(css(".gone")) == 0
  expect tab.is_disabled("Step back")
}

test "the show plays to its end, and can be played again" {
  tab = open_tab("/")
  tab.click("Play")
  wait(1m)
  expect heading(tab) == "That's the likely order!"
  expect tab.count(css(".gone")) == 9 and tab.count(css(".unknown")) == 11
  expect tab.is_disabled("Step forward")
  tab.click("Again")
  wait(100ms)
  expect tab.count(css(".gone")) == 0 and tab.count(css(".loose")) == 2
}

test "pausing or stepping holds the show where it is" {
  tab = open_tab("/")
  tab.click("Play")
  wait(100ms)
  tab.click("Pause")
  wait(1m)
  expect heading(tab) == "Hmm… A or B?"
  tab.click("Play")
  tab.click("Step forward")
  wait(1m)
  expect tab.count(css(".gone")) == 1 and tab.is_visible("Play")
  tab.click("Step back")
  expect tab.count(css(".gone")) == 0
}

test "the smiles regroup, and nobody is lost on the way" {
  tab = open_tab("/")
  everyone = tab.texts(css(".portrait .name"))
  for arrangement in ["Gaps", "Symmetry", "History", "Name"] {
    tab.click(arrangement)
    expect tab.texts(css(".portrait .name")).sorted() == everyone
    expect (tab.count(css(".group")) == 1) == (arrangement == "Name")
  }
}
