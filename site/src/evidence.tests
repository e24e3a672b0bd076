import test_tabs { BrowserTab, css, open_tab, wait }
import ./helpers { c, class_of, d, muddled_class }
import ./history { History }
import ./page_helpers {
  add_child, groups_shown, open_circle_class, open_class, open_histories, open_small_class,
  open_three,
}
import ./teeth { Tooth }

with test_tabs

fn ballot(tab: BrowserTab) -> List<Text> { tab.texts(css(".outcome, .voters h3, .voters li")) }

test "the chart marks the tied pairs and those with no evidence" {
  tab = open_small_class()

  // Nobody has lost 17 teeth, which make 136 pairs, and one more pair is tied.
  expect tab.is_visible("190 pairs of teeth, 137 uncertain")
  expect tab.texts(css(".cell")).count(text => text == "?") == 137
  expect tab.attribute(css(".cell[data-verdict=tied]"), "data-pair")
    == "top_left_front bottom_left_front"
  expect tab.texts(css(".cell"))[..3] == ["3–1", "3–1", "3–0"]
  expect tab.texts(css(".scroller .tooth"))[..4]
    == ["bottom right front", "top left front", "bottom left front", "top left back"]

  // The tie is in the second tooth's column and the third tooth's row.
  expect tab.attribute(css(".cell[data-verdict=tied]"), "transform") == "translate(37 52)"
}

test "picking a square shows where each child stands" {
  tab = open_small_class()
  tab.click(css(".cell[data-pair='bottom_right_front bottom_left_front']"))
  expect ballot(tab).join(", ")
    == "A first, Lost A first: 3, Ada, Bo, Cy, Lost B first: 1, Di, "
      + "Lost both, order unknown, so no vote: 0, Both in place, so no vote: 1, Eve"
  tab.click(css(".cell[data-verdict=tied]"))
  expect ballot(tab)[0] == "Uncertain: a tie"
}

test "children who lost both teeth in an unknown order stand apart from those who have both" {
  tab = open_histories(class_of("AB (AB) (AB) -"))
  tab.click(css(".cell[data-pair='top_left_front top_right_front']"))
  expect ballot(tab).join(", ")
    == "A first, Lost A first: 1, Ada, Lost B first: 0, "
      + "Lost both, order unknown, so no vote: 2, Bo, Cy, Both in place, so no vote: 1, Di"
}

test "the lesson explains mystery teeth, and the invented class has some to look at" {
  set_time_limit(120s)
  tab = open_tab("/")
  expect tab.has_text(css(".evidence"), "That's a mystery tooth, and it still counts!")
  tab.click("History")
  expect tab.is_visible("A bit of a mystery")
}

test "any two teeth can be compared, but not a tooth with itself" {
  tab = open_small_class()
  tab.type("Tooth A", "Top left front tooth")
  expect tab.value("Tooth B") == "bottom_right_front"
  expect ballot(tab)[..3] == ["B first", "Lost A first: 1", "Di"]
  tab.type("Tooth A", "Top left back molar")
  tab.type("Tooth B", "Top right back molar")
  expect ballot(tab)[..5] == [
    "Uncertain: no evidence",
    "Lost A first: 0",
    "Lost B first: 0",
    "Lost both, order unknown, so no vote: 0",
    "Both in place, so no vote: 5",
  ]
}

test "when the votes go round in a circle, the chart shows the pair that the order goes against" {
  tab = open_circle_class()
  expect tab.texts(css(".cell[data-verdict=second_leads]")) == ["1–2"]
  tab.click("1st")
  expect tab.has_text(css(".caption"), "the votes go round in a circle")
}

test "in a class with no gaps, every pair is uncertain" {
  tab = open_class([("Ada", [])])
  expect tab.is_visible("190 pairs of teeth, 190 uncertain") and tab.is_disabled("Play")
}

test "the table has the same votes, and can be searched for ties" {
  tab = open_small_class()
  tab.click("Table")
  expect tab.texts(css("tbody tr:first-child td, tbody tr:first-child th"))
    == ["Bottom right front tooth", "Top left front tooth", "3", "1", "A first"]
  tab.type(css("input[type=search]"), "tie")
  wait(1s)
  expect tab.texts(css("tbody td, tbody th"))
    == ["Top left front tooth", "Bottom left front tooth", "2", "2", "Uncertain: a tie"]
}

// This counts the children who lost `one` while `other` was in place, without the page's own code.
fn votes_for(histories: [History], one: Tooth, other: Tooth) -> Int {
  histories.count(
    history => history.numbered.first_where(tooth => tooth == one or tooth == other) == one
  )
}

test "every square of the chart shows the votes on the two teeth that label it" {
  set_time_limit(120s)
  for seed in 0..5 {
    histories = muddled_class(seed)
    tab = open_class(List.filled_by(histories.size, at => ("Child {at}", histories[at].numbered)))
    labeled = tab.texts(css(".scroller .tooth"))
      .filter_map(label => Tooth.all.first_where(tooth => tooth.short_label() == label))
    expect labeled.sorted_by(tooth => Int(tooth)) == Tooth.all and tab.count(css(".cell")) == 190

    var uncertain = 0
    for column, one in labeled {
      for row in column + 1..20 {
        (for_one, for_other) =
          (votes_for(histories, one, labeled[row]), votes_for(histories, labeled[row], one))
        square = css(".cell[transform='translate({37 * column} {26 * row})']")
        expect tab.texts(square)
          == [if for_one == for_other { "?" } else { "{for_one}–{for_other}" }]
        if for_one == for_other { uncertain += 1 }
      }
    }

    expect tab.is_visible("190 pairs of teeth, {uncertain} uncertain")
    tab.close()
  }
}

test "choosing tooth A as tooth B swaps the two" {
  tab = open_small_class()
  tab.type("Tooth B", "Bottom right front tooth")
  expect tab.value("Tooth A") == "top_left_front" and ballot(tab)[0] == "B first"
}

test "the grouping and the pair that were chosen outlast a new smile" {
  set_time_limit(120s)
  tab = open_three()
  tab.click("Gaps")
  tab.type("Tooth A", d.title())
  tab.type("Tooth B", c.title())
  expect tab.texts(css(".ballot .rope span")) == ["0", "3"]
  add_child(tab, "Di", [d])
  expect groups_shown(tab) == ["1 gap 1 Di", "3 gaps 3 Ada Bo Cy"]
  expect ballot(tab)[0] == "B first" and tab.texts(css(".ballot .rope span")) == ["1", "3"]
}

test "the table's pages have each pair once, with its own votes and result" {
  set_time_limit(120s)
  histories = muddled_class(3)
  tab = open_class(List.filled_by(histories.size, at => ("Child {at}", histories[at].numbered)))
  tab.click("Table")
  var cells = tab.texts(css("tbody td, tbody th"))
  for _ in 1..19 {
    tab.click("Next page")
    cells.extend(tab.texts(css("tbody td, tbody th")))
  }

  var listed = Set<(Int, Int)>(), results = Set<Text>()
  for row in cells.chunks(5) {
    one = Tooth.all.first_where(tooth => tooth.title() == row[0]) else panic("A is a tooth")
    other = Tooth.all.first_where(tooth => tooth.title() == row[1]) else panic("B is a tooth")
    (for_one, for_other) = (votes_for(histories, one, other), votes_for(histories, other, one))
    expect one != other and row[2] == "{for_one}" and row[3] == "{for_other}"
    expect (row[4] == "A first") == (for_one > for_other)
      and (row[4] == "B first") == (for_other > for_one)
    expect (row[4] == "Uncertain: a tie") == (for_one == for_other and for_one > 0)
    expect (row[4] == "Uncertain: no evidence") == (for_one + for_other == 0)
    listed.add((min(Int(one), Int(other)), max(Int(one), Int(other))))
    results.add(row[4])
  }

  expect cells.size == 5 * 190 and listed.size == 190 and results.size == 4
}
