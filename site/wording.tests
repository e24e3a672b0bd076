// No child's smile is ever labeled late or abnormal. These tests read all that the page can say.
import test_tabs { BrowserTab, open_tab }
import ./src/captions { caption, summary }
import ./src/helpers { a, any_class, c, class_of, d }
import ./src/history { History }
import ./src/page_helpers { open_circle_class, open_class, open_histories }
import ./src/show { last_beat, scene_at }
import ./src/steps { steps_of }
import ./src/teeth { Tooth }

// This list is longer than the one for names, and shares no code with it.
const unkind_words: List<Text> = [
  "late", "abnormal", "abnormally", "delayed", "behind", "slow", "weird", "overdue", "lagging",
  "unusual", "atypical", "odd", "strange", "wrong", "outlier", "forgot", "forgetful", "careless",
]

fn unkind_words_in(text: [u8]) -> List<Text> {
  letters = text.lower_ascii().map(byte => if byte is 'a'..='z' { byte } else { ' ' })
  words = Set.of(letters.utf8_lossy().split(' ').list())
  unkind_words.filter(word => words.has(word))
}

expect unkind_words_in("[Kate's smile] LATE, but not odd-looking") == ["late", "odd"]

const sources = embed "src/"

// This reaches the sentences that no page test does, including any that are added later.
test "the code and the styles have no unkind word, outside their comments" {
  files = sources.filter(((name, _)) => name.ends_with(".stet") or name.ends_with(".css"))
  expect files.any(((_, bytes)) => bytes.contains("Criss-cross gaps"))
  for (name, bytes) in files {
    for line in bytes.utf8_lossy().lines() {
      if line.trim().starts_with("//") or line.trim().starts_with("/*") { continue }
      if name == "names.stet" and line.starts_with("const judging_words") { continue }
      expect (name, unkind_words_in(line)) == (name, [])
    }
  }
}

test "no caption or score is unkind, at any beat of a muddled show" {
  set_time_limit(120s)
  classes = List.filled_by(200, any_class)
    + [[], [History()], [History(Tooth.all)], [History(Tooth.all[1..])]]
  for histories in classes {
    steps = steps_of(histories)
    expect unkind_words_in(steps.map(summary).join(" ")) == []
    for beat in 0..=last_beat(steps) {
      words = caption(scene_at(steps, beat), histories.size, steps.size)
      expect unkind_words_in("{words.heading} {words.detail}") == []
    }
  }
}

// Returns what the screen showed at each beat.
fn play_through(tab: BrowserTab) -> Text {
  var seen = tab.screen()
  while not tab.is_disabled("Step forward") {
    tab.click("Step forward")
    seen.add(tab.screen())
  }

  seen
}

// Returns what the screen showed in each grouping.
fn regroup_every_way(tab: BrowserTab) -> Text {
  var seen = ""
  for arrangement in ["Name", "Gaps", "Symmetry", "History"] {
    tab.click(arrangement)
    seen.add(tab.screen())
  }

  for depth in ["the first tooth", "the first four teeth", "every tooth, in order"] {
    tab.type("Match on", depth)
    seen.add(tab.screen())
  }

  seen
}

test "nothing that's shown of the invented class is unkind" with test_tabs {
  set_time_limit(120s)
  tab = open_tab("/")
  var seen = play_through(tab) + regroup_every_way(tab)
  tab.click("Hana's smile")
  seen.add(tab.screen())
  expect seen.contains("That's the likely order!") and seen.contains("This child is invented")
  expect unkind_words_in(seen) == []
}

test "nothing that's shown of a circle of votes is unkind" with test_tabs {
  seen = play_through(open_circle_class())
  expect seen.contains("round in a circle, and one tooth has to go")
  expect unkind_words_in(seen) == []
}

test "nothing that's shown of mystery teeth is unkind" with test_tabs {
  set_time_limit(120s)
  tab = open_histories(class_of("AB(CD) (AB)"))
  var seen = play_through(tab) + regroup_every_way(tab)
  tab.click("Ada's smile")
  seen.add(tab.screen())
  for words in ["nobody remembers", "A bit of a mystery", "order unknown", "Your mystery teeth"] {
    expect seen.contains(words)
  }

  expect unkind_words_in(seen) == []
}

test "no group's label is unkind, even for a child who's far from the rest" with test_tabs {
  set_time_limit(120s)
  tab = open_class([
    ("Ada", []),
    ("Bo", []),
    ("Cy", [c]),
    ("Di", [d]),
    ("Eve", [d, a]),
    ("Flo", Tooth.all),
    ("Gus", Tooth.all),
  ])

  seen = regroup_every_way(tab)
  for label in [
    "Everyone, A to Z",
    "No gaps",
    "1 gap",
    "20 gaps",
    "Both sides match",
    "More gaps on the left",
    "More gaps on the right",
    "Criss-cross gaps",
    "Top left back molar, then top left first molar",
    "Same 4 teeth, same order",
    "Same 20 teeth, same order",
    "One of a kind",
  ] {
    expect seen.contains(label)
  }

  expect unkind_words_in(seen) == []
}
