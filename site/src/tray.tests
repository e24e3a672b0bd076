// The order as the tray, the gaps and the captions give it, for classes that were worked by hand.
import test_tabs { BrowserTab, css, wait }
import ./helpers { a, c, class_of, d, letter_of, lettered }
import ./page_helpers { heading, open_circle_class, open_class, open_histories, open_small_class }

with test_tabs

fn marker_in(tab: BrowserTab, tooth: Tooth) -> List<Text> {
  tab.texts(css("[data-socket={tooth.name}] .marker"))
}

test "the grin and the tray show the order that was worked by hand" {
  tab = open_small_class()
  expect tab.texts(css(".slot")) == ["1st", "2nd", "3rd", "Show all"]
  tab.click("Show all")
  expect tab.texts(css(".slot")) == [
    "1st bottom right front 3 to 1",
    "2nd top left front uncertain",
    "3rd bottom left front uncertain",
    "17 more no evidence uncertain",
  ]

  expect marker_in(tab, d) == ["1"]
  expect marker_in(tab, a) == ["2?"]
  expect marker_in(tab, c) == ["3?"]
  expect tab.count(css(".gone")) == 3 and tab.count(css(".unknown")) == 17
}

test "the grin and the tray mark every tooth on a circle" {
  tab = open_circle_class()
  tab.click("Show all")
  expect marker_in(tab, a) == ["1?"]
  expect marker_in(tab, c) == ["2?"]
  expect marker_in(tab, d) == ["3?"]
  expect tab.texts(css(".marker.uncertain")) == ["1?", "2?", "3?"]
  expect tab.texts(css(".slot.uncertain")) == [
    "1st top left front uncertain",
    "2nd bottom left front uncertain",
    "3rd bottom right front uncertain",
    "17 more no evidence uncertain",
  ]
}

// Opens a class in which "ABC" is a child who lost A, then B, then C, and shows the whole order.
fn show_all(class: Str) -> BrowserTab {
  tab = open_histories(class_of(class))
  tab.click("Show all")
  tab
}

// Each fallen tooth's letter, the number in its gap, and its score in the tray.
fn order_shown(tab: BrowserTab) -> List<Text> {
  (teeth, scores) = (tab.texts(css(".slot:not(.last) .which")), tab.texts(css(".slot .summary")))
  List.filled_by(teeth.size, at => {
    tooth = lettered.first_where(it => it.short_label() == teeth[at]) else panic("it has a letter")
    "{letter_of(tooth)} {marker_in(tab, tooth).join("")} {scores[at]}"
  })
}

fn captions_shown(tab: BrowserTab) -> List<Text> {
  tab.texts(css(".slot:not(.last)")).map(slot => {
    tab.click(css(".slot .place", text: slot[..3]))
    tab.texts(css(".caption p")).join("")
  })
}

test "each tooth on a circle gives that as its reason, and the chart is as sure as ever" {
  tab = show_all("ABC BCA CAB")
  expect order_shown(tab) == ["A 1? uncertain", "B 2? uncertain", "C 3? uncertain"]
  expect tab.is_visible("190 pairs of teeth, 136 uncertain")
  reason = "Its place is uncertain, since it's on a circle of votes."
  expect captions_shown(tab) == [
    "Uncertain: the bottom left front tooth beats it 2 to 1, but the votes go round in a circle, "
      + "and one tooth has to go.",
    "It wins its closest remaining vote, 2 to 1. {reason}",
    "3 of 3 lost this one, and nobody lost a later tooth before it. {reason}",
  ]
}

test "the teeth are sure again once a changed smile undoes their circle" {
  tab = show_all("ABC BCA CAB")
  tab.click("Cy's smile")
  for _ in 0..2 {
    tab.click("Bottom left front tooth")
    wait(1s)
  }

  tab.click("Save smile")
  tab.click("Show all")
  expect order_shown(tab) == ["A 1 2 to 1", "B 2 3 to 0", "C 3 3 to 0"]
}

test "the teeth that fall before and after a circle stay sure" {
  expect order_shown(show_all("DABCE DBCAE DCABE"))
    == ["D 1 3 to 0", "A 2? uncertain", "B 3? uncertain", "C 4? uncertain", "E 5 3 to 0"]
}

test "a tie isn't a link in a circle" {
  tab = show_all("ABC ABC BCA CAB")
  expect order_shown(tab) == ["A 1? uncertain", "B 2 3 to 1", "C 3? uncertain"]
  expect captions_shown(tab).map(words => words.contains("circle")) == [false, false, false]
}

test "a circle of uneven votes is uncertain all the way round" {
  expect order_shown(show_all("ABC ABC BCA BCA BCA CAB CAB"))
    == ["B 1? uncertain", "C 2? uncertain", "A 3? uncertain"]
}

test "teeth that have no votes between them are uncertain, and bring no A or B" {
  tab = show_all("AB(CD)")
  expect order_shown(tab)
    == ["A 1? uncertain", "B 2? uncertain", "C 3? uncertain", "D 4? uncertain"]
  expect tab.is_visible("190 pairs of teeth, 125 uncertain")
  expect captions_shown(tab).all(words => words.contains("nobody remembers which went first"))

  // These are the chart's squares for A with B, C and D, for B with C and D, and for C with D.
  squares = tab.texts(css(".cell"))
  expect squares[..3] + squares[19..21] + squares[37..38] == ["1–0", "?", "?", "?", "?", "?"]
  while not tab.is_disabled("Step back") {
    tab.click("Step back")
    expect heading(tab) != "Hmm… A or B?" and tab.count(css(".loose")) <= 1
  }
}

test "a tooth's score counts only the children who remember, and its caption allows for the rest" {
  tab = show_all("AB (AB) (AB) -")
  expect order_shown(tab) == ["A 1 1 to 0", "B 2 3 to 0"]
  expect captions_shown(tab)
    == ["3 of 4 lost this one.", "3 of 4 lost this one, and nobody lost a later tooth before it."]
}

test "a circle of unopposed wins is uncertain all the way round" {
  tab = show_all("AB(C) BC(A) CA(B)")
  expect order_shown(tab) == ["A 1? uncertain", "B 2? uncertain", "C 3? uncertain"]
  expect captions_shown(tab).all(words => words.contains("circle"))
  squares = tab.texts(css(".cell"))
  expect squares[..2] + squares[19..20] == ["1–0", "0–1", "1–0"]
}

test "the grin follows two unopposed wins, and goes against the vote that was split" {
  tab = show_all("CAB BC(A) BC(A)")
  expect order_shown(tab) == ["C 1? uncertain", "A 2? uncertain", "B 3? uncertain"]
  squares = tab.texts(css(".cell"))
  expect squares[..2] + squares[19..20] == ["1–0", "1–2", "1–0"]
}

test "each unopposed tooth is scored by its pair with the fewest votes" {
  expect order_shown(show_all("ABC AB+(C) AB+(CD) AB(C) (A)"))
    == ["A 1 4 to 0", "B 2 3 to 0", "C 3 3 to 0", "D 4 1 to 0"]
}

test "when all twenty teeth fall, the tray gives the last of them no score" {
  tab = open_class([("Ada", Tooth.all), ("Bo", Tooth.all), ("Cy", Tooth.all[1..2])])
  tab.click("Show all")
  scores = tab.texts(css(".slot .summary"))
  expect scores[..2] == ["2 to 1", "3 to 0"] and scores[2..19].all(score => score == "2 to 0")
  expect tab.texts(css(".slot"))[19..] == ["20th bottom right back last one", "The end"]
}
