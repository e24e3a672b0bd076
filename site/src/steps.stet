// The shared order a tooth at a time, with how sure the class is of each step.
import ./circles { closes_circle, has_circle, is_on_circle }
import ./history { History }
import ./order { is_lost_by_anyone, shared_order }
import ./teeth { Tooth, has_no_repeats }
import ./votes { Tally, beats, remembers_before, tally, vote }

// A later tooth that some children lost first. The tally's first tooth is the one that's falling.
pub data Contest { rival: Tooth, votes: Tally }

// How the falling tooth fares against its rival.
pub type Outcome = won | level | lost

pub data Step {
  tooth: Tooth,
  lost_by: Size,
  // The hardest of this tooth's contests, unless nobody disagrees.
  contest: Contest?,
  // Some child lost this tooth and a later one, and doesn't know which went first.
  may_be_out_of_turn: Bool,
  // This tooth's closest vote against one that's still in the grin. The twentieth has no such vote.
  score: Tally?,
  doubts: Doubts,
}

// The three reasons for a tooth's place to be uncertain. Each looks at all the other teeth, whether
// they fall before this one or after.
pub data Doubts {
  tied_with: List<Tooth>,
  is_on_circle: Bool,
  // The other teeth that fall, and have no votes either way with this one.
  unordered_with: List<Tooth>,
}

// The tooth ties with another, is on a circle of votes, or has no votes with another that falls.
pub spec fn is_in_doubt(histories: [History], tooth: Tooth) -> Bool {
  (any other: Tooth {
    0 < tally(histories, tooth, other).first == tally(histories, tooth, other).second
  })
    or has_circle(histories, tooth)
    or any other: Tooth { is_unordered(histories, tooth, other) }
}

spec fn is_unordered(histories: [History], tooth: Tooth, other: Tooth) -> Bool {
  other != tooth
    and is_lost_by_anyone(histories, other)
    and tally(histories, tooth, other).first == tally(histories, tooth, other).second == 0
}

pub fn steps_of(histories: [History]) -> List<Step> {
  spec teeth = shared_order(histories)

  // The teeth. There's one step for each that falls, in order.
  claim result.size == teeth.size and every at, step in result { step.tooth == teeth[at] }
  claim every step in result {
    step.lost_by == histories.count(history => history.has_lost(step.tooth))
  }

  // The contests. The grin hesitates just when some child lost a later tooth before this one.
  claim every at, step in result {
    (step.contest is not none)
      == any rival in teeth[at + 1..] { tally(histories, step.tooth, rival).second > 0 }
  }

  // The rival that wobbles is the later tooth with the largest share of the votes against this one.
  claim every at, step in result {
    if step.contest is some(contest) { is_hardest(histories, step.tooth, teeth[at + 1..], contest) }
  }

  // A tooth loses its contest just when a later tooth beats it.
  claim every at, step in result {
    (step.contest is some(contest) and contest.outcome() == :lost)
      == any rival in teeth[at + 1..] { beats(histories, rival, step.tooth) }
  }

  // With no contest and no unknown order, every child who lost a later tooth lost this one first.
  claim every at, step in result {
    (step.contest is none and not step.may_be_out_of_turn)
      == is_surely_first(histories, step.tooth, teeth[at + 1..])
  }

  // The marks. A step is uncertain just when its tooth is in doubt, so both teeth of a tie are.
  claim every step in result { step.is_uncertain() == is_in_doubt(histories, step.tooth) }
  claim every step in result {
    step.doubts.is_on_circle == has_circle(histories, step.tooth)
  }

  // Where the order goes against a vote in the chart, neither of the two teeth is shown as sure.
  claim every later in 0..result.size {
    every earlier in 0..later {
      if beats(histories, teeth[later], teeth[earlier]) {
        result[earlier].is_uncertain() and result[later].is_uncertain()
      }
    }
  }

  // A step that's shown as sure has won the vote on every tooth that falls after it.
  claim every at, step in result {
    step.is_uncertain() or every rival in teeth[at + 1..] { beats(histories, step.tooth, rival) }
  }

  // The scores. Each is the vote on a real pair: the contest's, or else the one with fewest votes.
  claim every at, step in result { is_fair_score(histories, teeth, at, step.score) }
  claim every step in result {
    if step.contest is some(contest) { step.score == contest.votes }
  }

  claim every at, step in result {
    if step.contest is none { is_fewest(histories, teeth, at, step.score) }
  }

  order = shared_order(histories)
  prove every later in 0..order.size {
    every earlier in 0..later {
      if beats(histories, order[later], order[earlier]) {
        has_circle(histories, order[earlier]) and has_circle(histories, order[later])
      }
    }
  } by {
    closes_circle(histories, order[earlier..], order[earlier], order[later])
  }

  List.filled_by(order.size, at => step_at(histories, order, at))
}

fn step_at(histories: [History], order: [Tooth], at: Size) -> Step {
  require at < order.size
  proved require has_no_repeats(order)

  proved require every tooth: Tooth { order.has(tooth) == is_lost_by_anyone(histories, tooth) }

  claim result.lost_by == histories.count(history => history.has_lost(order[at]))
  claim (result.contest is some(contest) and contest.outcome() == :lost)
    == any rival in order[at + 1..] { beats(histories, rival, order[at]) }
  claim (result.contest is none and not result.may_be_out_of_turn)
    == is_surely_first(histories, order[at], order[at + 1..])
  claim result.is_uncertain() == is_in_doubt(histories, order[at])
  claim result.doubts.is_on_circle == has_circle(histories, order[at])
  claim is_fair_score(histories, order, at, result.score)
  claim if result.contest is some(contest) { result.score == contest.votes }
  claim if result.contest is none { is_fewest(histories, order, at, result.score) }

  tooth = order[at]
  contest = hardest_contest(histories, tooth, order[at + 1..])

  score = if contest is some(found) {
    some(found.votes)
  } else {
    fewest_votes(histories, tooth, order[..at + 1])
  }

  Step {
    tooth,
    lost_by: histories.count(history => history.has_lost(tooth)),
    contest,
    may_be_out_of_turn: has_unknown_order(histories, tooth, order[at + 1..]),
    score,
    doubts: Doubts {
      tied_with: ties_of(histories, tooth),
      is_on_circle: is_on_circle(histories, tooth),
      unordered_with: without_votes(histories, tooth, order),
    },
  }
}

fn ties_of(histories: [History], tooth: Tooth) -> List<Tooth> {
  claim every other: Tooth {
    result.has(other)
      == (0 < tally(histories, tooth, other).first == tally(histories, tooth, other).second)
  }

  claim result.is_empty() != any other: Tooth {
    0 < tally(histories, tooth, other).first == tally(histories, tooth, other).second
  }

  Tooth.all.filter(other => tally(histories, tooth, other).verdict() == :tied)
}

fn without_votes(histories: [History], tooth: Tooth, order: [Tooth]) -> List<Tooth> {
  proved require every other: Tooth { order.has(other) == is_lost_by_anyone(histories, other) }

  claim every other: Tooth { result.has(other) == is_unordered(histories, tooth, other) }
  claim result.is_empty() != any other: Tooth { is_unordered(histories, tooth, other) }

  order.filter(other => other != tooth and tally(histories, tooth, other).verdict() == :no_evidence)
}

fn has_unknown_order(histories: [History], tooth: Tooth, later: [Tooth]) -> Bool {
  proved require not later.has(tooth)

  claim is_surely_first(histories, tooth, later)
    == (not result and every rival in later { tally(histories, tooth, rival).second == 0 })

  later.any(rival => histories.any(history => vote(history, tooth, rival) == :order_unknown))
}

// If nobody disagrees, a tooth's closest vote is the one that the fewest children could cast.
fn fewest_votes(histories: [History], tooth: Tooth, fallen: [Tooth]) -> Tally? {
  claim (result is none) == every other: Tooth { fallen.has(other) }
  claim if result is some(votes) {
    (any other: Tooth {
      not fallen.has(other) and votes == tally(histories, tooth, other)
    })
      and every other: Tooth {
        fallen.has(other) or votes.first <= tally(histories, tooth, other).first
      }
  }

  standing = Tooth.all.filter(other => not fallen.has(other))
  opponent = try standing.min_by(other => tally(histories, tooth, other).first)
  tally(histories, tooth, opponent)
}

// A score is the vote between the tooth at this place and one that's still in the grin. There's
// no score only if the grin has no teeth left.
spec fn is_fair_score(histories: [History], order: [Tooth], at: Int, score: Tally?) -> Bool {
  require 0 <= at < order.size

  fallen = order[..at + 1]
  votes = score else return every tooth: Tooth { fallen.has(tooth) }
  any other: Tooth {
    not fallen.has(other) and votes == tally(histories, order[at], other)
  }
}

spec fn is_fewest(histories: [History], order: [Tooth], at: Int, score: Tally?) -> Bool {
  require 0 <= at < order.size

  votes = score else return true
  every other: Tooth {
    order[..at + 1].has(other) or votes.first <= tally(histories, order[at], other).first
  }
}

spec fn is_surely_first(histories: [History], tooth: Tooth, later: [Tooth]) -> Bool {
  every rival in later {
    every history in histories {
      if history.has_lost(rival) { remembers_before(history, tooth, rival) }
    }
  }
}

spec fn is_hardest(histories: [History], tooth: Tooth, later: [Tooth], contest: Contest) -> Bool {
  later.has(contest.rival)
    and contest.votes == tally(histories, tooth, contest.rival)
    and contest.votes.second > 0
    and every rival in later {
      votes = tally(histories, tooth, rival)
      votes.second * contest.votes.first <= contest.votes.second * votes.first
    }
}

fn hardest_contest(histories: [History], tooth: Tooth, later: [Tooth]) -> Contest? {
  claim (result is none) == every rival in later { tally(histories, tooth, rival).second == 0 }
  claim if result is some(contest) { is_hardest(histories, tooth, later, contest) }
  claim (result is some(contest) and contest.votes.second > contest.votes.first)
    == any rival in later { beats(histories, rival, tooth) }

  var hardest: Contest? = none
  for at, rival in later {
    invariant (hardest is none)
      == every seen in later[..at] { tally(histories, tooth, seen).second == 0 }
    invariant if hardest is some(contest) { is_hardest(histories, tooth, later[..at], contest) }

    votes = tally(histories, tooth, rival)
    if votes.second == 0 { continue }
    if hardest is some(so_far) and not is_harder(votes, so_far.votes) { continue }
    hardest = Contest { rival, votes }
  }

  // If any rival has over half of the votes, then so has the one with the largest share.
  prove every rival in later {
    if beats(histories, rival, tooth) and hardest is some(contest) {
      contest.votes.second > contest.votes.first
    }
  }

  hardest
}

// Whether the rival has the larger share of the votes in `a`. Whole numbers keep that exact.
fn is_harder(a: Tally, b: Tally) -> Bool { Int(a.second) * b.first > Int(b.second) * a.first }

fn share_against(votes: Tally) -> F64 { F64(votes.second) / F64(votes.first + votes.second) }

pub fn Contest.outcome(self) -> Outcome {
  if @votes.first > @votes.second {
    :won
  } else if @votes.first < @votes.second {
    :lost
  } else {
    :level
  }
}

pub fn Step.is_uncertain(self) -> Bool {
  not @doubts.tied_with.is_empty() or @doubts.is_on_circle or not @doubts.unordered_with.is_empty()
}

// This runs from 0, when nobody disagrees, to 1, when at least half of the voters do.
pub fn Step.hesitation(self) -> F64 {
  contest = @contest else return 0.0
  min(1.0, 2.0 * share_against(contest.votes))
}
