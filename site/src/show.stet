// What the giant grin does at each beat of its show. Every step takes two beats, one to wobble and
// one to fall, and there's a beat before them all and a beat after.
import ./history { History }
import ./order { shared_order }
import ./steps { Step, is_in_doubt, steps_of }
import ./teeth { Tooth }
import ./votes { remembers_before, vote }

// A step's `place` in the order counts from 1.
pub type Scene =
  | ready
  | wobbling(place: Int, step: Step)
  | fallen(place: Int, step: Step)
  | finished

pub fn last_beat(steps: [Step]) -> Size {
  if steps.is_empty() { 0 } else { 2 * steps.size + 1 }
}

pub fn beat_of_fall(place: Int) -> Int { 2 * place }

pub fn scene_at(steps: [Step], beat: Size) -> Scene {
  // The caption is about the step whose turn it is.
  claim every at, step in steps {
    (if beat == 2 * at + 1 { result == :wobbling(at + 1, step) })
      and if beat == 2 * at + 2 { result == :fallen(at + 1, step) }
  }

  claim (result == :finished) == (steps.size > 0 and beat > 2 * steps.size)

  if beat == 0 or steps.is_empty() { return :ready }
  place = (beat + 1) / 2
  step = steps.get(place - 1) else return :finished
  if beat % 2 == 1 { :wobbling(place, step) } else { :fallen(place, step) }
}

// How long a scene stays while the show is playing.
pub fn Scene.duration(self) -> Duration {
  match self {
    :ready | :finished => 0s
    :wobbling(_, step) => 800ms + 28ms * (step.hesitation() * 100.0).to_int_clamped(0, 100)
    // An uncertain step has more to read.
    :fallen(_, step) => if step.is_uncertain() { 4s } else { 2s }
  }
}

// The teeth that the page is asking about, which it calls A and B.
pub type Spotlight = nothing | one(Tooth) | pair(a: Tooth, b: Tooth)

pub fn Scene.spotlight(self) -> Spotlight {
  match self {
    :ready | :finished => :nothing
    :wobbling(_, step) | :fallen(_, step) => {
      rival = step.contest?.rival else return :one(step.tooth)

      // The letters go by reading order, so that they don't give the winner away.
      if Int(step.tooth) < Int(rival) { :pair(step.tooth, rival) } else { :pair(rival, step.tooth) }
    }
  }
}

pub type Letter = a | b

pub fn Letter.text(self) -> Str {
  if self == :a { "A" } else { "B" }
}

pub fn Spotlight.letter_of(self, tooth: Tooth) -> Letter? {
  :pair(a, b) = self else return none
  if tooth == a { :a } else if tooth == b { :b } else { none }
}

// The tooth in the spotlight that this child votes for.
pub fn Spotlight.vote_of(self, history: History) -> Letter? {
  claim if self is :pair(a, b) {
    (result == :a) == remembers_before(history, a, b)
      and (result == :b) == remembers_before(history, b, a)
  } else {
    result is none
  }

  :pair(a, b) = self else return none
  match vote(history, a, b) {
    :first => :a
    :second => :b
    :order_unknown | :both_in_place => none
  }
}

// A tooth is `unknown` if the show has ended without it, since nobody has lost it.
pub type Pose = firm | loose | gone(place: Int, is_uncertain: Bool) | unknown

pub fn pose_at(steps: [Step], beat: Size, tooth: Tooth) -> Pose {
  // The grin drops the teeth in the steps' order, one at every second beat.
  claim (result is :gone(_, _))
    == any at, step in steps { step.tooth == tooth and 2 * (at + 1) <= beat }

  if steps.find_where(step => step.tooth == tooth) is some(at) and beat_of_fall(at + 1) <= beat {
    return :gone(at + 1, steps[at].is_uncertain())
  }

  match scene_at(steps, beat) {
    :wobbling(_, step) if step.tooth == tooth or step.contest?.rival == tooth => :loose
    :finished => :unknown
    else => :firm
  }
}

// From the children's lists to the grin, each gap shows its tooth's place in the shared order, and
// is marked uncertain just when that place is in doubt.
pub proof fn gaps_show_the_order(histories: [History], at: Size, beat: Size) {
  spec order = shared_order(histories)

  require at < order.size, 2 * (at + 1) <= beat

  claim pose_at(steps_of(histories), beat, order[at])
    == :gone(at + 1, is_in_doubt(histories, order[at]))
}
