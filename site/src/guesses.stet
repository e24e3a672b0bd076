// A child's guess at which tooth falls next: where it takes the show, and how the class answers.
import ./history { History }
import ./show { beat_of_fall, pose_at, scene_at }
import ./steps { Step, steps_of }
import ./teeth { Tooth }
import ./votes { remembers_before, tally }

spec fn is_gap(steps: [Step], beat: Size, tooth: Tooth) -> Bool {
  pose_at(steps, beat, tooth) is :gone(_, _)
}

// The beat at which the next tooth falls. It's none if this tooth is a gap, or no more will fall.
pub fn beat_after_guess(steps: [Step], beat: Size, guessed: Tooth) -> Size? {
  fallen = beat / 2
  if fallen >= steps.size or pose_at(steps, beat, guessed) is :gone(_, _) { return none }
  beat_of_fall(fallen + 1)
}

// Any tooth in the grin can be guessed while one has yet to fall. That drops exactly one tooth,
// which is the next in the order and the one that the caption is about.
pub proof fn drops_one_tooth(histories: [History], beat: Size, guessed: Tooth) {
  spec steps = steps_of(histories)
  spec after = beat_after_guess(steps, beat, guessed)

  claim (after is none)
    == (is_gap(steps, beat, guessed) or every step in steps { is_gap(steps, beat, step.tooth) })

  claim if after is some(next) {
    scene_at(steps, next) is :fallen(place, step)
      and step == steps[place - 1]
      and not is_gap(steps, beat, step.tooth)
      and (every earlier in steps[..place - 1] { is_gap(steps, beat, earlier.tooth) })
      and every tooth: Tooth {
        is_gap(steps, next, tooth) == (is_gap(steps, beat, tooth) or tooth == step.tooth)
      }
  }

  // The next step's tooth is still there, since the order has no tooth twice.
  if beat / 2 < steps.size { prove not is_gap(steps, beat, steps[beat / 2].tooth) }
}

pub fn answer(histories: [History], fell: Tooth, guessed: Tooth) -> Text {
  spec won = histories.count(history => remembers_before(history, fell, guessed))
  spec lost = histories.count(history => remembers_before(history, guessed, fell))
  claim (result == "You guessed it!") == (fell == guessed)

  // Every other line has the real votes on the two teeth that it names.
  spec start = "Good try! The {fell.label()}"
  spec rival = guessed.label()
  claim fell == guessed
    or result
      == if won > lost {
        "{start} comes before the {rival}, {won} to {lost}."
      } else if won < lost {
        "{start} loses to the {rival}, {won} to {lost}, in a circle of votes, so it's uncertain."
      } else if won > 0 {
        "{start} ties with the {rival}, {won} to {lost}, so it's uncertain."
      } else {
        "{start} and the {rival} have no votes, {won} to {lost}, so it's uncertain."
      }

  // No child is told that their guess lost a vote that it didn't lose.
  claim if fell != guessed and won <= lost { result.ends_with("so it's uncertain.") }

  if fell == guessed { return "You guessed it!" }

  votes = tally(histories, fell, guessed)
  (other, score) = (guessed.label(), "{votes.first} to {votes.second}")

  // A tooth can fall first without winning the pair, and that mustn't be told as the class's view.
  ending = match votes.verdict() {
    :first_leads => "comes before the {other}, {score}."
    :tied => "ties with the {other}, {score}, so it's uncertain."
    :no_evidence => "and the {other} have no votes, {score}, so it's uncertain."
    :second_leads => "loses to the {other}, {score}, in a circle of votes, so it's uncertain."
  }

  "Good try! The {fell.label()} {ending}"
}
