// How the class compares two teeth.
import ./history { History }
import ./teeth { Tooth }

// What one child says about a pair of teeth. It's one value, so nobody can vote twice.
pub type Vote = first | second | order_unknown | both_in_place

// Whether this child remembers losing `a` while `b` was still in place. Only claims use this.
pub spec fn remembers_before(history: History, a: Tooth, b: Tooth) -> Bool {
  numbered = history.numbered
  if history.mysteries.has(a) { return not history.has_lost(b) }
  if history.mysteries.has(b) { return numbered.has(a) and history.are_mysteries_last }
  any at in 0..numbered.size {
    numbered[at] == a and every earlier in 0..=at { numbered[earlier] != b }
  }
}

pub fn vote(history: History, first: Tooth, second: Tooth) -> Vote {
  claim (result == :first) == remembers_before(history, first, second)
  claim (result == :second) == remembers_before(history, second, first)

  // Two teeth that are still in place give no evidence.
  claim (result == :both_in_place) == (not history.has_lost(first) and not history.has_lost(second))

  // No child votes on an order that they didn't give, and any other pair of lost teeth gets a vote.
  spec are_lost = history.has_lost(first) and history.has_lost(second)
  spec are_both_mysteries = history.mysteries.has(first) and history.mysteries.has(second)
  spec is_one_a_mystery = history.mysteries.has(first) != history.mysteries.has(second)
  spec is_unknown = are_both_mysteries or (is_one_a_mystery and not history.are_mysteries_last)
  claim (result == :order_unknown) == (are_lost and (is_unknown or first == second))

  match (state_of(history, first), state_of(history, second)) {
    (:in_place, :in_place) => :both_in_place
    (_, :in_place) => :first
    (:in_place, _) => :second
    (:numbered(a), :numbered(b)) if a < b => :first
    (:numbered(a), :numbered(b)) if b < a => :second
    (:numbered(_), :mystery) if history.are_mysteries_last => :first
    (:mystery, :numbered(_)) if history.are_mysteries_last => :second
    else => :order_unknown
  }
}

type State = numbered(Size) | mystery | in_place

fn state_of(history: History, tooth: Tooth) -> State {
  if history.numbered.find(tooth) is some(at) { return :numbered(at) }
  if history.mysteries.has(tooth) { :mystery } else { :in_place }
}

// How many children say that the first tooth of a pair went first, and how many say the second did.
pub data Tally { first: Size, second: Size }

pub fn tally(histories: [History], first: Tooth, second: Tooth) -> Tally {
  claim result.first == histories.count(history => remembers_before(history, first, second))
  claim result.second == histories.count(history => remembers_before(history, second, first))
  claim result.first + result.second <= histories.size

  var counted = Tally { first: 0, second: 0 }
  for history in histories {
    match vote(history, first, second) {
      :first => counted.first += 1
      :second => counted.second += 1
      :order_unknown | :both_in_place => {}
    }
  }

  counted
}

// Whatever a child remembers, they add at most one vote to a pair and take none away. They add
// nothing if both teeth are still in place.
pub proof fn one_child_one_vote(histories: [History], a: Tooth, b: Tooth) {
  require not histories.is_empty()

  spec child = histories[histories.size - 1]
  spec without = tally(histories[..histories.size - 1], a, b)
  spec together = tally(histories, a, b)
  claim together.first >= without.first and together.second >= without.second
  claim together.first + together.second <= without.first + without.second + 1
  claim if not child.has_lost(a) and not child.has_lost(b) { together == without }
}

pub table Verdict | is_uncertain: Bool {
  first_leads     | false
  second_leads    | false
  tied            | true
  no_evidence     | true
}

pub fn Tally.verdict(self) -> Verdict {
  claim result.is_uncertain == (@first == @second)
  claim (result == :no_evidence) == (@first + @second == 0)
  claim (result == :first_leads) == (@first > @second)

  if @first > @second { return :first_leads }
  if @second > @first { return :second_leads }
  if @first == 0 { :no_evidence } else { :tied }
}

// Whether more children put `a` before `b` than put `b` before `a`.
pub fn beats(histories: [History], a: Tooth, b: Tooth) -> Bool {
  claim result == (tally(histories, a, b).first > tally(histories, a, b).second)

  tally(histories, a, b).verdict() == :first_leads
}

// A win is unopposed when the other tooth has no votes.
pub type Win = by_any_margin | unopposed

pub fn wins(histories: [History], win: Win, a: Tooth, b: Tooth) -> Bool {
  claim result
    == (beats(histories, a, b) and (win == :by_any_margin or tally(histories, a, b).second == 0))

  counted = tally(histories, a, b)
  counted.first > counted.second and (win == :by_any_margin or counted.second == 0)
}
