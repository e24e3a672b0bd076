import ./helpers { a, any_class, b, c, class_of, d, votes_by_model }
import ./show { last_beat }
import ./steps { steps_of }

// Where a guess takes the show from each beat, with "-" if it does nothing.
fn moves(class: Str, guessed: Tooth) -> Text {
  steps = steps_of(class_of(class))
  List
    .filled_by(last_beat(steps) + 1, beat => {
      beat_after_guess(steps, beat, guessed).map(next => "{next}") else "-"
    })
    .join(" ")
}

test "a guess goes to the next fall, unless it's on a gap or no more teeth will fall" {
  expect moves("ABC ABC BCA", a) == "2 2 - - - - - -"
  expect moves("ABC ABC BCA", b) == "2 2 4 4 - - - -"
  expect moves("ABC ABC BCA", c) == "2 2 4 4 6 6 - -"
  expect moves("ABC ABC BCA", d) == "2 2 4 4 6 6 - -"
  expect moves("-", a) == "-"
}

test "an answer names the tooth that fell, then the guessed one, then their votes" {
  expect answer(class_of("ABC ABC BCA"), a, a) == "You guessed it!"
  expect answer(class_of("ABC ABC BCA"), a, c)
    == "Good try! The top left front tooth comes before the bottom left front tooth, 2 to 1."
}

test "a pair that's tied, has no votes or goes against the order is called uncertain" {
  start = "Good try! The top left front tooth"
  expect answer(class_of("AB BA"), a, b)
    == "{start} ties with the top right front tooth, 1 to 1, so it's uncertain."
  expect answer(class_of("(AB)"), a, b)
    == "{start} and the top right front tooth have no votes, 0 to 0, so it's uncertain."
  expect answer(class_of("ABC BCA CAB"), a, c)
    == "{start} loses to the bottom left front tooth, 1 to 2, in a circle of votes, so it's uncertain."
}

test "every answer in a muddled class agrees with a separate count" {
  set_time_limit(120s)
  for seed in 0..100 {
    histories = any_class(seed)
    (steps, votes) = (steps_of(histories), votes_by_model(histories))
    for at, step in steps {
      for guessed in Tooth.all.filter(it => steps[..at + 1].all(gone => gone.tooth != it)) {
        line = answer(histories, step.tooth, guessed)
        (won, lost) = (votes[Int(step.tooth)][Int(guessed)], votes[Int(guessed)][Int(step.tooth)])
        expect line.starts_with("Good try! The {step.tooth.label()} ")
        expect line.contains(" the {guessed.label()}") and line.contains(", {won} to {lost}")
        expect line.contains("comes before") == (won > lost)
        expect line.contains("uncertain") == (won <= lost)
        expect if line.contains("circle") { step.doubts.is_on_circle } else { won >= lost }
      }
    }
  }
}
