// A child's guess at which tooth falls next: where it takes the show, and how the class answers.
import ./history { History }
import ./show { beat_of_fall, pose_at }
import ./steps { Step }
import ./teeth { Tooth }
import ./votes { tally }

// The beat at which the next tooth falls. It's none if this tooth is a gap, or no more will fall.
pub fn beat_after_guess(steps: [Step], beat: Size, guessed: Tooth) -> Size? {
  fallen = beat / 2
  if fallen >= steps.size or pose_at(steps, beat, guessed) is :gone(_, _) { return none }
  beat_of_fall(fallen + 1)
}

pub fn answer(histories: [History], fell: Tooth, guessed: Tooth) -> Text {
  if fell == guessed { return "You guessed it!" }

  votes = tally(histories, fell, guessed)
  (other, score) = (guessed.label(), "{votes.first} to {votes.second}")

  // A tooth can fall first without winning the pair, and that mustn't be told as the class's view.
  ending = match votes.verdict() {
    :first_leads => "comes before the {other}, {score}."
    :tied => "ties with the {other}, {score}, so it's uncertain."
    :no_evidence => "and the {other} have no votes, {score}, so it's uncertain."
    :second_leads => "loses to the {other}, {score}, in a circle of votes, so it's uncertain."
  }

  "Good try! The {fell.label()} {ending}"
}
