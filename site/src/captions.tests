import ./helpers { a, any_class, c, class_of, d, votes_by_model }
import ./history { History }
import ./show { scene_at }
import ./steps { steps_of }

fn said(histories: [History], beat: Size) -> Text {
  steps = steps_of(histories)
  words = caption(scene_at(steps, beat), histories.size, steps.size)
  "{words.heading} / {words.detail}"
}

test "a class with nothing to compare is told so" {
  expect said([], 0).starts_with("This grin needs a class")
  expect said([History()], 0).ends_with("so every pair is uncertain.")
}

test "a split vote and an agreed one give their counts" {
  histories = class_of("CD C D -")
  expect said(histories, 2)
    == "1st: bottom left front tooth / It wins its closest remaining vote, 2 to 1."
  expect said(histories, 4)
    .ends_with("/ 2 of 4 lost this one, and nobody lost a later tooth before it.")
}

test "both teeth of a tie are called uncertain" {
  histories = class_of("C D")
  expect said(histories, 2).contains("Uncertain: it ties 1 to 1 with the bottom right front tooth.")
  expect said(histories, 4).ends_with("uncertain, since it tied with the bottom left front tooth.")
  expect said(histories + [History([a])], 6).ends_with("since it tied with 2 earlier teeth.")
}

test "a circle is owned up to" {
  histories = class_of("CDA DAC ACD")
  expect said(histories, 2).contains("Uncertain: the bottom right front tooth beats it 2 to 1")
}

test "the twentieth tooth is still uncertain if it's on a circle" {
  (start, last) = (Tooth.all[..17], Tooth.all[17..])
  histories = List.filled_by(3, turn => History(start + last[turn..] + last[..turn]))
  expect steps_of(histories).map(summary)[16..] == ["3 to 0", "uncertain", "uncertain", "uncertain"]
  expect said(histories, 40)
    .ends_with("the only tooth left. Its place is uncertain, since it's on a circle of votes.")
}

test "a caption gives one true reason just when its tooth is uncertain" {
  set_time_limit(120s)
  for seed in 0..200 {
    histories = any_class(seed)
    steps = steps_of(histories)
    for at, step in steps {
      words = said(histories, 2 * at + 2).lower_ascii()
      results = results_of(histories, step.tooth)
      ties = results.any(it => 0 < it.won == it.lost)
      is_beaten_later = results.any(it => {
        it.lost > it.won and steps[at + 1..].any(later => later.tooth == it.rival)
      })

      expect words.contains("uncertain") == step.is_uncertain()
      expect words.contains("beats it") == is_beaten_later
      expect words.contains(" tie") == (ties and not is_beaten_later)
      expect words.contains("circle") == (step.doubts.is_on_circle and not words.contains(" tie"))

      lacks_votes =
        results.any(it => it.won + it.lost == 0 and steps.any(other => other.tooth == it.rival))
      expect words.contains("nobody remembers which went first")
        == (lacks_votes and not ties and not step.doubts.is_on_circle)
    }
  }
}

test "teeth with no votes between them say that nobody remembers which went first" {
  reason = "Uncertain: nobody remembers which went first, it or"
  expect said(class_of("(AB)"), 1)
    == "Wobble, wobble… / Of the teeth that are left, nobody remembers losing another first."
  expect said(class_of("(AB)"), 2)
    .ends_with("/ 1 of 1 lost this one. {reason} the top right front tooth.")
  expect said(class_of("(AB)"), 4).ends_with("{reason} the top left front tooth.")
  expect said(class_of("(ABC)"), 2).ends_with("{reason} 2 other teeth.")
  expect said([History([], Tooth.all)], 40)
    .ends_with("the only tooth left. {reason} 19 other teeth.")
}

test "the children aren't said to remember a pair differently when its voters all agree" {
  expect said(class_of("AB(C) BC(A) CA(B)"), 1)
    == "Hmm… A or B? / These two are on a circle of votes."
  expect said(class_of("ABC BCA CAB"), 1)
    .ends_with("/ The children remember these two differently.")
}

test "the ending counts the teeth that nobody has lost" {
  expect said([History([c, d])], 5).contains("the other 18 teeth")
  expect said([History(Tooth.all[1..])], 39).ends_with("the last tooth, so it stays.")
  expect said([History(Tooth.all)], 41).ends_with("all twenty teeth.")
}

expect [1, 2, 3, 4, 11, 12, 13].map(ordinal) == ["1st", "2nd", "3rd", "4th", "11th", "12th", "13th"]

test "a step that nobody disputes still shows how few votes it rests on" {
  steps = steps_of(class_of("CD C -"))
  expect steps.map(summary) == ["2 to 0", "1 to 0"]
}

test "the twentieth tooth has no score, since no tooth is left for it to beat" {
  histories = List.filled(7, History(Tooth.all))
  expect steps_of(histories).map(summary)[18..] == ["7 to 0", "last one"]
  expect said(histories, 39).ends_with("/ There's just one tooth left.")
  expect said(histories, 40).ends_with("/ 7 of 7 lost this one, and it's the only tooth left.")
}

test "the nineteenth tooth beats the one that nobody has lost" {
  expect steps_of([History(Tooth.all[1..])]).map(summary)[18] == "1 to 0"
}

test "the twentieth tooth is still uncertain if it tied" {
  histories = [History(Tooth.all[..19]), History(Tooth.all[..18] + Tooth.all[19..])]
  expect steps_of(histories).map(summary)[17..] == ["2 to 0", "uncertain", "uncertain"]
  expect said(histories, 40).ends_with("since it tied with the bottom right first molar.")
}

test "a vote isn't called a tooth's closest when it tied with an earlier tooth" {
  // Here D ties with C, 2 to 2, and then beats A by 3 to 1.
  histories = class_of("CD CD DC ADC")
  expect said(histories, 4).contains("/ It wins its closest remaining vote, 3 to 1.")
}

// One tooth's votes against another, counted without the page's own code.
data Result { rival: Tooth, won: Int, lost: Int }

fn results_of(histories: [History], tooth: Tooth) -> List<Result> {
  votes = votes_by_model(histories)
  Tooth.all.filter(other => other != tooth).map(rival => {
    Result { rival, won: votes[Int(tooth)][Int(rival)], lost: votes[Int(rival)][Int(tooth)] }
  })
}

fn Result.gap(self) -> F64 { F64((@won - @lost).abs()) / F64(@won + @lost) }

test "what a caption says of a fallen tooth's votes is true of the chart" {
  set_time_limit(120s)
  for seed in 0..200 {
    histories = any_class(seed)
    order = steps_of(histories).map(step => step.tooth)
    for at, tooth in order {
      words = said(histories, 2 * at + 2)
      results = results_of(histories, tooth).filter(it => it.won + it.lost > 0)
      left = results.filter(it => not order[..at].has(it.rival))
      if words.contains("closest") {
        meant = if words.contains("remaining") { copy left } else { copy results }
        closest = meant.filter(it => meant.all(other => it.gap() <= other.gap()))
        expect closest.any(it => words.contains(" {it.won} to {it.lost}."))
      } else if words.contains("it ties") {
        expect results.any(
          it => words.contains("ties {it.won} to {it.lost} with the {it.rival.label()}")
        )
      } else if words.contains("beats it") {
        expect left.any(
          it => words.contains("the {it.rival.label()} beats it {it.lost} to {it.won},")
        )
      } else {
        losses = histories.count(history => (history.numbered + history.mysteries).has(tooth))
        expect words.contains("/ {losses} of {histories.size} lost this one")
        expect left.all(it => it.lost == 0)

        // If everyone who lost either tooth voted for this one, then nobody can have forgotten.
        is_known = order[at + 1..].all(rival => {
          involved = histories.count(it => it.has_lost(tooth) or it.has_lost(rival))
          left.any(it => it.rival == rival and it.won == involved)
        })

        expect words.contains("lost this one, and nobody lost a later") == is_known
        expect said(histories, 2 * at + 1).contains("nobody lost another first") == is_known
      }
    }
  }
}
