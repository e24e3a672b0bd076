import test_tabs { BrowserTab, css, wait }
import ./helpers { open_circle_class, open_class, open_small_class }

with test_tabs

fn ballot(tab: BrowserTab) -> List<Text> { tab.texts(css(".outcome, .voters h3, .voters li")) }

test "the chart marks the tied pairs and those with no evidence" {
  tab = open_small_class()

  // Nobody has lost 17 teeth, which make 136 pairs, and one more pair is tied.
  expect tab.is_visible("190 pairs of teeth, 137 uncertain")
  expect tab.texts(css(".cell")).count(text => text == "?") == 137
  expect tab.attribute(css(".cell[data-verdict=tied]"), "data-pair")
    == "top_left_front bottom_left_front"
  expect tab.texts(css(".cell"))[..3] == ["3–1", "3–1", "3–0"]
  expect tab.texts(css(".scroller .tooth"))[..4]
    == ["bottom right front", "top left front", "bottom left front", "top left back"]

  // The tie is in the second tooth's column and the third tooth's row.
  expect tab.attribute(css(".cell[data-verdict=tied]"), "transform") == "translate(37 52)"
}

test "picking a square shows where each child stands" {
  tab = open_small_class()
  tab.click(css(".cell[data-pair='bottom_right_front bottom_left_front']"))
  expect ballot(tab).join(", ")
    == "A first, Lost A first: 3, Ada, Bo, Cy, Lost B first: 1, Di, Both in place, so no vote: 1, Eve"
  tab.click(css(".cell[data-verdict=tied]"))
  expect ballot(tab)[0] == "Uncertain: a tie"
}

test "any two teeth can be compared, but not a tooth with itself" {
  tab = open_small_class()
  tab.type("Tooth A", "Top left front tooth")
  expect tab.value("Tooth B") == "bottom_right_front"
  expect ballot(tab)[..3] == ["B first", "Lost A first: 1", "Di"]
  tab.type("Tooth A", "Top left back molar")
  tab.type("Tooth B", "Top right back molar")
  expect ballot(tab)[..4] == [
    "Uncertain: no evidence",
    "Lost A first: 0",
    "Lost B first: 0",
    "Both in place, so no vote: 5",
  ]
}

test "when the votes go round in a circle, the chart shows the pair that the order goes against" {
  tab = open_circle_class()
  expect tab.texts(css(".cell[data-verdict=second_leads]")) == ["1–2"]
  tab.click("1st")
  expect tab.has_text(css(".caption"), "the votes go round in a circle")
}

test "in a class with no gaps, every pair is uncertain" {
  tab = open_class([("Ada", [])])
  expect tab.is_visible("190 pairs of teeth, 190 uncertain") and tab.is_disabled("Play")
}

test "the table has the same votes, and can be searched for ties" {
  tab = open_small_class()
  tab.click("Table")
  expect tab.texts(css("tbody tr:first-child td, tbody tr:first-child th"))
    == ["Bottom right front tooth", "Top left front tooth", "3", "1", "A first"]
  tab.type(css("input[type=search]"), "tie")
  wait(1s)
  expect tab.texts(css("tbody td, tbody th"))
    == ["Top left front tooth", "Bottom left front tooth", "2", "2", "Uncertain: a tie"]
}
