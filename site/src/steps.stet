// The shared order a tooth at a time, with how sure the class is of each step.
import ./history { History }
import ./order { shared_order }
import ./teeth { Tooth }
import ./votes { Tally, tally }

// How a tooth fares against the teeth that fall after it, from most sure to least.
pub type Agreement = agreed | split | tied | circle

// A later tooth that some children lost first. The tally's first tooth is the one that's falling.
pub data Contest { rival: Tooth, votes: Tally }

pub data Step {
  tooth: Tooth,
  lost_by: Size,
  // The hardest of this tooth's contests, unless nobody disagrees.
  contest: Contest?,
  // Every tooth that this one is tied with, whether that falls before it or after.
  tied_with: List<Tooth>,
}

pub fn steps_of(histories: [History]) -> List<Step> {
  spec teeth = shared_order(histories)
  claim result.size == teeth.size and every at, step in result { step.tooth == teeth[at] }

  // The grin hesitates just when some child lost one of the later teeth before this one.
  claim every at, step in result {
    (step.agreement() != :agreed)
      == any rival in teeth[at + 1..] { tally(histories, step.tooth, rival).second > 0 }
  }

  // Both teeth of a tied pair are marked, however far apart they fall.
  claim every step in result {
    every other: Tooth {
      if tally(histories, step.tooth, other).verdict() == :tied { step.is_uncertain() }
    }
  }

  order = shared_order(histories)
  List.filled_by(order.size, at => step_at(histories, order, at))
}

fn step_at(histories: [History], order: [Tooth], at: Size) -> Step {
  tooth = order[at]
  Step {
    tooth,
    lost_by: histories.count(history => history.has_lost(tooth)),
    contest: hardest_contest(histories, tooth, order[at + 1..]),
    tied_with: Tooth.all.filter(other => tally(histories, tooth, other).verdict() == :tied),
  }
}

fn hardest_contest(histories: [History], tooth: Tooth, later: [Tooth]) -> Contest? {
  claim (result is none) == every rival in later { tally(histories, tooth, rival).second == 0 }
  claim if result is some(contest) {
    later.has(contest.rival) and contest.votes == tally(histories, tooth, contest.rival)
  }

  rivals = later.filter(rival => tally(histories, tooth, rival).second > 0)
  hardest = try rivals.max_by(rival => share_against(tally(histories, tooth, rival)))
  Contest { rival: hardest, votes: tally(histories, tooth, hardest) }
}

fn share_against(votes: Tally) -> F64 { F64(votes.second) / F64(votes.first + votes.second) }

pub fn Step.agreement(self) -> Agreement {
  contest = @contest else return :agreed
  match contest.votes.verdict() {
    :first_leads => :split
    :tied | :no_evidence => :tied
    :second_leads => :circle
  }
}

pub fn Step.is_uncertain(self) -> Bool { not @tied_with.is_empty() or @agreement() == :circle }

// This runs from 0, when nobody disagrees, to 1, when at least half of the voters do.
pub fn Step.doubt(self) -> F64 {
  contest = @contest else return 0.0
  min(1.0, 2.0 * share_against(contest.votes))
}
