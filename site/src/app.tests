import test_tabs { BrowserTab, css, open_tab, wait }
import ./helpers { a, c, class_of, d, letter_of, lettered }
import ./names { is_judging }
import ./page_helpers { heading, open_circle_class, open_class, open_histories, open_small_class }
import ./teeth { Tooth }

with test_tabs

test "the page opens on an invented class, and waits to be played" {
  tab = open_tab("/")
  wait(10s)
  expect tab.count(css(".portrait .smile")) == 24
  expect heading(tab) == "24 smiles, one giant grin"
  expect tab.count(css(".socket")) == 20 and tab.count(css(".gone")) == 0
  expect tab.is_disabled("Step back")
}

test "the show plays to its end, and can be played again" {
  tab = open_tab("/")
  tab.click("Play")
  wait(1m)
  expect heading(tab) == "That's the likely order!"
  expect tab.count(css(".gone")) == 9 and tab.count(css(".unknown")) == 11
  expect tab.is_disabled("Step forward")
  tab.click("Again")
  wait(100ms)
  expect tab.count(css(".gone")) == 0 and tab.count(css(".loose")) == 2
}

test "pausing or stepping holds the show where it is" {
  tab = open_tab("/")
  tab.click("Play")
  wait(100ms)
  tab.click("Pause")
  wait(1m)
  expect heading(tab) == "Hmm… A or B?"
  tab.click("Play")
  tab.click("Step forward")
  wait(1m)
  expect tab.count(css(".gone")) == 1 and tab.is_visible("Play")
  tab.click("Step back")
  expect tab.count(css(".gone")) == 0
}

test "the smiles regroup, and nobody is lost on the way" {
  set_time_limit(120s)
  tab = open_tab("/")
  everyone = tab.texts(css(".portrait .name"))
  for arrangement in ["Gaps", "Symmetry", "History", "Name"] {
    tab.click(arrangement)
    expect tab.texts(css(".portrait .name")).sorted() == everyone
    expect (tab.count(css(".group")) == 1) == (arrangement == "Name")
  }
}

fn marker_in(tab: BrowserTab, tooth: Tooth) -> List<Text> {
  tab.texts(css("[data-socket={tooth.name}] .marker"))
}

test "the grin and the tray show the order that was worked by hand" {
  tab = open_small_class()
  expect tab.texts(css(".slot")) == ["1st", "2nd", "3rd", "Show all"]
  tab.click("Show all")
  expect tab.texts(css(".slot")) == [
    "1st bottom right front 3 to 1",
    "2nd top left front uncertain",
    "3rd bottom left front uncertain",
    "17 more no evidence uncertain",
  ]

  expect marker_in(tab, d) == ["1"]
  expect marker_in(tab, a) == ["2?"]
  expect marker_in(tab, c) == ["3?"]
  expect tab.count(css(".gone")) == 3 and tab.count(css(".unknown")) == 17
}

test "the grin and the tray mark every tooth on a circle" {
  tab = open_circle_class()
  tab.click("Show all")
  expect marker_in(tab, a) == ["1?"]
  expect marker_in(tab, c) == ["2?"]
  expect marker_in(tab, d) == ["3?"]
  expect tab.texts(css(".marker.uncertain")) == ["1?", "2?", "3?"]
  expect tab.texts(css(".slot.uncertain")) == [
    "1st top left front uncertain",
    "2nd bottom left front uncertain",
    "3rd bottom right front uncertain",
    "17 more no evidence uncertain",
  ]
}

// Opens a class in which "ABC" is a child who lost A, then B, then C, and shows the whole order.
fn show_all(class: Str) -> BrowserTab {
  tab = open_histories(class_of(class))
  tab.click("Show all")
  tab
}

// Each fallen tooth's letter, the number in its gap, and its score in the tray.
fn order_shown(tab: BrowserTab) -> List<Text> {
  (teeth, scores) = (tab.texts(css(".slot:not(.last) .which")), tab.texts(css(".slot .summary")))
  List.filled_by(teeth.size, at => {
    tooth = lettered.first_where(it => it.short_label() == teeth[at]) else panic("it has a letter")
    "{letter_of(tooth)} {marker_in(tab, tooth).join("")} {scores[at]}"
  })
}

fn captions_shown(tab: BrowserTab) -> List<Text> {
  tab.texts(css(".slot:not(.last)")).map(slot => {
    tab.click(css(".slot .place", text: slot[..3]))
    tab.texts(css(".caption p")).join("")
  })
}

test "each tooth on a circle gives that as its reason, and the chart is as sure as ever" {
  tab = show_all("ABC BCA CAB")
  expect order_shown(tab) == ["A 1? uncertain", "B 2? uncertain", "C 3? uncertain"]
  expect tab.is_visible("190 pairs of teeth, 136 uncertain")
  reason = "Its place is uncertain, since it's on a circle of votes."
  expect captions_shown(tab) == [
    "Uncertain: the bottom left front tooth beats it 2 to 1, but the votes go round in a circle, "
      + "and one tooth has to go.",
    "It wins its closest remaining vote, 2 to 1. {reason}",
    "3 of 3 lost this one, and nobody lost a later tooth before it. {reason}",
  ]
}

test "the teeth are sure again once a changed smile undoes their circle" {
  tab = show_all("ABC BCA CAB")
  tab.click("Cy's smile")
  for _ in 0..2 {
    tab.click("Bottom left front tooth")
    wait(1s)
  }

  tab.click("Save smile")
  tab.click("Show all")
  expect order_shown(tab) == ["A 1 2 to 1", "B 2 3 to 0", "C 3 3 to 0"]
}

test "the teeth that fall before and after a circle stay sure" {
  expect order_shown(show_all("DABCE DBCAE DCABE"))
    == ["D 1 3 to 0", "A 2? uncertain", "B 3? uncertain", "C 4? uncertain", "E 5 3 to 0"]
}

test "a tie isn't a link in a circle" {
  tab = show_all("ABC ABC BCA CAB")
  expect order_shown(tab) == ["A 1? uncertain", "B 2 3 to 1", "C 3? uncertain"]
  expect captions_shown(tab).map(words => words.contains("circle")) == [false, false, false]
}

test "a circle of uneven votes is uncertain all the way round" {
  expect order_shown(show_all("ABC ABC BCA BCA BCA CAB CAB"))
    == ["B 1? uncertain", "C 2? uncertain", "A 3? uncertain"]
}

test "teeth that have no votes between them are uncertain, and bring no A or B" {
  tab = show_all("AB(CD)")
  expect order_shown(tab)
    == ["A 1? uncertain", "B 2? uncertain", "C 3? uncertain", "D 4? uncertain"]
  expect tab.is_visible("190 pairs of teeth, 125 uncertain")
  expect captions_shown(tab).all(words => words.contains("nobody remembers which went first"))

  // These are the chart's squares for A with B, C and D, for B with C and D, and for C with D.
  squares = tab.texts(css(".cell"))
  expect squares[..3] + squares[19..21] + squares[37..38] == ["1–0", "?", "?", "?", "?", "?"]
  while not tab.is_disabled("Step back") {
    tab.click("Step back")
    expect heading(tab) != "Hmm… A or B?" and tab.count(css(".loose")) <= 1
  }
}

test "a tooth's score counts only the children who remember, and its caption allows for the rest" {
  tab = show_all("AB (AB) (AB) -")
  expect order_shown(tab) == ["A 1 1 to 0", "B 2 3 to 0"]
  expect captions_shown(tab)
    == ["3 of 4 lost this one.", "3 of 4 lost this one, and nobody lost a later tooth before it."]
}

test "a circle of unopposed wins is uncertain all the way round" {
  tab = show_all("AB(C) BC(A) CA(B)")
  expect order_shown(tab) == ["A 1? uncertain", "B 2? uncertain", "C 3? uncertain"]
  expect captions_shown(tab).all(words => words.contains("circle"))
  squares = tab.texts(css(".cell"))
  expect squares[..2] + squares[19..20] == ["1–0", "0–1", "1–0"]
}

test "the grin follows two unopposed wins, and goes against the vote that was split" {
  tab = show_all("CAB BC(A) BC(A)")
  expect order_shown(tab) == ["C 1? uncertain", "A 2? uncertain", "B 3? uncertain"]
  squares = tab.texts(css(".cell"))
  expect squares[..2] + squares[19..20] == ["1–0", "1–2", "1–0"]
}

test "each unopposed tooth is scored by its pair with the fewest votes" {
  expect order_shown(show_all("ABC AB+(C) AB+(CD) AB(C) (A)"))
    == ["A 1 4 to 0", "B 2 3 to 0", "C 3 3 to 0", "D 4 1 to 0"]
}

test "when all twenty teeth fall, the tray gives the last of them no score" {
  tab = open_class([("Ada", Tooth.all), ("Bo", Tooth.all), ("Cy", Tooth.all[1..2])])
  tab.click("Show all")
  scores = tab.texts(css(".slot .summary"))
  expect scores[..2] == ["2 to 1", "3 to 0"] and scores[2..19].all(score => score == "2 to 0")
  expect tab.texts(css(".slot"))[19..] == ["20th bottom right back last one", "The end"]
}

test "at a hesitation, each child shows one vote, unless both teeth are in place" {
  set_time_limit(120s)
  tab = open_small_class()
  tab.click("Step forward")
  expect tab.texts(css(".stage .tug p")) == ["A top left front", "bottom right front B"]
  expect tab.texts(css(".stage .rope span")) == ["1", "3"]
  expect tab.attribute(css(".stage .rope [data-letter=a]"), "style") == "flex-grow: 1;"
  expect tab.attribute(css(".stage .rope [data-letter=b]"), "style") == "flex-grow: 3;"
  expect tab.count(css(".slot.filled")) == 0
  expect tab.texts(css(".loose[data-socket=top_left_front]")) == ["A"]
  expect tab.texts(css(".loose[data-socket=bottom_right_front]")) == ["B"]
  expect tab.texts(css(".portrait[data-vote=a] .name")) == ["Di"]
  expect tab.texts(css(".portrait[data-vote=b] .name")) == ["Ada", "Bo", "Cy"]
  expect tab.texts(css(".portrait .letter")) == ["B", "B", "B", "A"]

  tab.click("2nd")
  expect heading(tab) == "2nd: top left front tooth"
  expect tab.texts(css(".stage .rope span")) == ["2", "2"]
  expect tab.texts(css(".portrait[data-vote=a] .name")) == ["Cy", "Di"]
}

test "the grin hesitates longer over a tie than over a clear vote" {
  tab = open_small_class()
  tab.click("Play")
  wait(2300ms)
  expect heading(tab) == "1st: bottom right front tooth"
  wait(5300ms)
  expect heading(tab) == "Hmm… A or B?"
  wait(300ms)
  expect heading(tab) == "2nd: top left front tooth"
}

test "each grouping shows the groups that were worked by hand" {
  set_time_limit(120s)
  tab = open_small_class()
  tab.click("Gaps")
  expect groups_shown(tab) == ["No gaps 1 Eve", "2 gaps 4 Ada Bo Cy Di"]
  tab.click("Symmetry")
  expect groups_shown(tab)
    == ["Both sides match 3 Ada Bo Eve", "More gaps on the left 1 Di", "Criss-cross gaps 1 Cy"]
  tab.click("History")
  expect groups_shown(tab) == [
    "Bottom right front tooth, then bottom left front tooth 2 Ada Bo",
    "One of a kind 3 Cy Di Eve",
  ]
  tab.type("Match on", "the first tooth")
  expect groups_shown(tab) == ["Bottom right front tooth 3 Ada Bo Cy", "One of a kind 2 Di Eve"]
}

test "histories that begin alike only match until they part" {
  set_time_limit(120s)
  start = Tooth.all[..4]
  tab = open_class([("Ada", start), ("Bo", start + [c]), ("Cy", start)])
  tab.click("History")
  tab.type("Match on", "the first four teeth")
  expect groups_shown(tab) == ["Same 4 teeth, same order 3 Ada Bo Cy"]
  tab.type("Match on", "every tooth, in order")
  expect groups_shown(tab) == ["Same 4 teeth, same order 2 Ada Cy", "One of a kind 1 Bo"]
}

test "a mystery tooth is a gap like any other, in the drawing and under Gaps and Symmetry" {
  set_time_limit(120s)
  tab = open_histories(class_of("ABC AB+(C) AB+(CD) AB(C) (A)"))
  expect tab.count(css(".portrait .crown")) == 5 * 20 - 14
  expect tab.count(css(".portrait [data-tooth=top_left_front]")) == 0
  tab.click("Gaps")
  expect groups_shown(tab) == ["1 gap 1 Eve", "3 gaps 3 Ada Bo Di", "4 gaps 1 Cy"]
  tab.click("Symmetry")
  expect groups_shown(tab) == ["Both sides match 1 Cy", "More gaps on the left 4 Ada Bo Di Eve"]
}

test "the smiles whose history can't be matched go last, even if there's only one" {
  set_time_limit(120s)
  tab = open_histories(class_of("ABC AB+(C) AB+(CD) AB(C) (A)"))
  tab.click("History")
  tab.type("Match on", "the first tooth")
  expect groups_shown(tab) == ["Top left front tooth 4 Ada Bo Cy Eve", "A bit of a mystery 1 Di"]
  tab.type("Match on", "the first two teeth")
  expect groups_shown(tab) == [
    "Top left front tooth, then top right front tooth 3 Ada Bo Cy",
    "One of a kind 1 Eve",
    "A bit of a mystery 1 Di",
  ]

  tab.type("Match on", "every tooth, in order")
  expect groups_shown(tab)
    == ["Same 3 teeth, same order 2 Ada Bo", "One of a kind 1 Eve", "A bit of a mystery 2 Cy Di"]
}

test "a child's left is on the left in every mouth" {
  set_time_limit(120s)
  tab = open_class([("Ada", [])])
  tab.click("Ada's smile")
  for mouth in [".grin", ".portrait", ".mirror"] {
    left = tab.bounding_box(css("{mouth} [data-tooth=top_left_back]"))
    right = tab.bounding_box(css("{mouth} [data-tooth=top_right_back]"))
    expect left.x < right.x
  }
}

fn groups_shown(tab: BrowserTab) -> List<Text> {
  List.filled_by(tab.count(css(".group")), at => {
    tab.texts(css(".group:nth-child({at + 1}) :is(h3, .size, .name)")).join(" ")
  })
}

test "nothing that the page says during a lesson judges a smile" {
  set_time_limit(120s)
  tab = open_small_class()
  while not tab.is_disabled("Step forward") {
    expect not is_judging(tab.screen())
    tab.click("Step forward")
  }

  for control in ["Gaps", "Symmetry", "History", "Table", "Eve's smile"] {
    tab.click(control)
    expect not is_judging(tab.screen())
  }
}

test "the page fits a phone, even with a long name and every tooth lost" {
  set_time_limit(120s)
  tab = open_class([("W".repeat(20), Tooth.all), ("Bo", Tooth.all.reversed())])
  tab.resize(360, 740)
  for control in ["Show all", "History", "Table"] {
    tab.click(control)
    expect not tab.overflows_horizontally(css("html"))
  }

  tab.click("{"W".repeat(20)}'s smile")
  expect not tab.overflows_horizontally(css("dialog"))
}

test "clicking at random never breaks the page" {
  set_time_limit(120s)
  open_small_class().run_random_steps(40)
}
