// How the class compares two teeth.
import ./history { History }
import ./teeth { Tooth }

// What one child says about a pair of teeth. It's one value, so nobody can vote twice.
pub type Vote = first | second | no_vote

// Whether this child remembers losing `a` while `b` was still in place. Only claims use this.
pub spec fn remembers_before(history: History, a: Tooth, b: Tooth) -> Bool {
  any at in 0..history.lost.size {
    history.lost[at] == a and every earlier in 0..=at { history.lost[earlier] != b }
  }
}

pub fn vote(history: History, first: Tooth, second: Tooth) -> Vote {
  claim (result == :first) == remembers_before(history, first, second)
  claim (result == :second) == remembers_before(history, second, first)

  // Two teeth that are still in place give no evidence, and any other pair of teeth does.
  spec are_in_place = not history.has_lost(first) and not history.has_lost(second)
  claim (result == :no_vote) == (are_in_place or first == second)

  (a, b) = (turn_of(history, first), turn_of(history, second))
  if a < b { :first } else if b < a { :second } else { :no_vote }
}

// The teeth that are still in place share one turn, after all the lost ones.
fn turn_of(history: History, tooth: Tooth) -> Int {
  history.lost.find(tooth) else history.lost.size
}

// How many children say that the first tooth of a pair went first, and how many say the second did.
pub data Tally { first: Size, second: Size }

pub fn tally(histories: [History], first: Tooth, second: Tooth) -> Tally {
  claim result.first == histories.count(history => remembers_before(history, first, second))
  claim result.second == histories.count(history => remembers_before(history, second, first))
  claim result.first + result.second <= histories.size

  var counted = Tally { first: 0, second: 0 }
  for history in histories {
    match vote(history, first, second) {
      :first => counted.first += 1
      :second => counted.second += 1
      :no_vote => {}
    }
  }

  counted
}

// Whatever a child remembers, they add at most one vote to a pair and take none away. They add
// nothing if both teeth are still in place.
pub proof fn one_child_one_vote(histories: [History], a: Tooth, b: Tooth) {
  require not histories.is_empty()

  spec child = histories[histories.size - 1]
  spec without = tally(histories[..histories.size - 1], a, b)
  spec together = tally(histories, a, b)
  claim together.first >= without.first and together.second >= without.second
  claim together.first + together.second <= without.first + without.second + 1
  claim if not child.has_lost(a) and not child.has_lost(b) { together == without }
}

pub table Verdict | is_uncertain: Bool {
  first_leads     | false
  second_leads    | false
  tied            | true
  no_evidence     | true
}

pub fn Tally.verdict(self) -> Verdict {
  claim result.is_uncertain == (@first == @second)
  claim (result == :no_evidence) == (@first + @second == 0)
  claim (result == :first_leads) == (@first > @second)

  if @first > @second { return :first_leads }
  if @second > @first { return :second_leads }
  if @first == 0 { :no_evidence } else { :tied }
}

// Whether more children put `a` before `b` than put `b` before `a`.
pub fn beats(histories: [History], a: Tooth, b: Tooth) -> Bool {
  claim result == (tally(histories, a, b).first > tally(histories, a, b).second)

  tally(histories, a, b).verdict() == :first_leads
}
