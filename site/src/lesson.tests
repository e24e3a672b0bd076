import test_tabs { css, open_tab, wait }
import ./helpers { add_child, heading, high_left, low_left, names_shown, open_small_class }

with test_tabs

test "removing the last smile leaves an empty class, and Undo brings it back" {
  tab = open_tab("/")
  add_child(tab, "Ada", [low_left, high_left])
  tab.reload()
  tab.click("Ada's smile")
  tab.click("Remove")
  expect tab.is_visible("No smiles here yet")
  tab.click("Undo")
  expect names_shown(tab) == ["Ada"] and tab.count(css(".portrait .crown")) == 18
}

test "Undo doesn't give a second vote to a child who has added their smile again" {
  tab = open_tab("/")
  add_child(tab, "Ada", [low_left, high_left])
  tab.click("Ada's smile")
  tab.click("Remove")
  add_child(tab, "Ada", [low_left])
  tab.click("Undo")
  expect tab.is_visible("There's another Ada in the class now.")
  expect names_shown(tab) == ["Ada"] and tab.count(css(".portrait .crown")) == 19
}

test "clearing the class asks first" {
  tab = open_small_class()
  tab.click("Clear class")
  expect tab.is_visible("This erases 5 smiles, and can't be undone.")
  tab.press("escape")
  expect names_shown(tab).size == 5
  tab.click("Clear class")
  tab.click("Erase")
  expect heading(tab) == "This grin needs a class"
  tab.reload()
  tab.click("Our class")
  expect names_shown(tab) == []
}

test "a saved class that can't be read is owned up to" {
  tab = open_tab("/")
  expect tab.count(css(".alert")) == 0
  tab.store(:local, "whole-class-smiles", `{"class":[{"id":1}]}`)
  tab.reload()
  expect tab.count(css(".alert")) == 1
  add_child(tab, "Ada", [])
  expect tab.count(css(".alert")) == 0 and names_shown(tab) == ["Ada"]
}

test "the show starts over when the class changes under it" {
  tab = open_small_class()
  tab.click("Play")
  wait(5s)
  expect tab.count(css(".gone")) == 1
  add_child(open_tab("/"), "Flo", [low_left])
  wait(5s)
  expect heading(tab) == "6 smiles, one giant grin" and tab.count(css(".gone")) == 0

  tab.click("Invented class")
  before = names_shown(tab)
  tab.click("Play")
  tab.click("Invent another")
  wait(5s)
  expect names_shown(tab) != before and heading(tab) == "24 smiles, one giant grin"
}

test "a class that the first version saved keeps its smiles, under names that can be told apart" {
  lost = `"history":{"lost":["bottom_left_front","top_left_front"]}`
  saved_children = [
    (3330359800, "Mary  Ann"),
    (2788639468, "Mary Ann"),
    (4196761589, "la\u{200B}te"),
    (1236671816, "\u{200B}"),
  ].map(((id, name)) => "\{\"id\":{id},\"name\":\{\"text\":\"{name}\"},{lost}}")

  tab = open_tab("/")
  tab.store(:local, "whole-class-smiles", "\{\"class\":[{saved_children.join(",")}]}")
  tab.reload()
  expect names_shown(tab) == ["Mary Ann", "Mary Ann 2", "Smile 2", "Smile 3"]
  expect tab.count(css(".alert")) == 0 and tab.count(css(".portrait .crown")) == 4 * 18

  add_child(tab, "Ada", [])
  tab.reload()
  expect names_shown(tab) == ["Ada", "Mary Ann", "Mary Ann 2", "Smile 2", "Smile 3"]
  expect (tab.stored(:local, "whole-class-smiles") else "").starts_with(`{"stet_version":2,`)
}
