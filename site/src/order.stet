// Combines the children's incomplete lists into one likely order.
import ./history { History }
import ./teeth { Tooth }
import ./votes { remembers_before, tally }

// Leaves out the teeth that nobody has lost, since nothing says when they would fall.
pub fn shared_order(histories: [History]) -> List<Tooth> {
  claim terminates
  claim every tooth: Tooth { result.has(tooth) == is_lost_by_anyone(histories, tooth) }
  claim every later in 0..result.size {
    every earlier in 0..later { result[earlier] != result[later] }
  }

  claim every at in 0..result.size { follows_the_votes(histories, result[..at], result[at]) }

  // Even in a circle, the order never goes against something that the whole class agrees on.
  claim every later in 0..result.size {
    every earlier in 0..later { not is_unanimous(histories, result[later], result[earlier]) }
  }

  var waiting = Tooth.all.filter(tooth => is_lost_by_anyone(histories, tooth))
  var order = List<Tooth>()
  while not waiting.is_empty() {
    decreases waiting.size
    invariant every tooth: Tooth { waiting.has(tooth) == is_waiting(histories, order, tooth) }
    invariant every tooth in order { is_lost_by_anyone(histories, tooth) }
    invariant every later in 0..order.size {
      every earlier in 0..later { order[earlier] != order[later] }
    }

    invariant every fallen in order {
      every tooth in waiting { not is_unanimous(histories, tooth, fallen) }
    }

    next = next_to_fall(histories, waiting)
    prove follows_the_votes(histories, order, next)
    waiting.retain(tooth => tooth != next)
    order.push(next)
  }

  order
}

pub fn is_lost_by_anyone(histories: [History], tooth: Tooth) -> Bool {
  histories.any(history => history.has_lost(tooth))
}

// The next to fall is the tooth that the fewest of the waiting teeth beat. Among equals it's the
// one with the largest lead, and after that the first in reading order.
fn next_to_fall(histories: [History], waiting: [Tooth]) -> Tooth {
  require not waiting.is_empty()
  claim waiting.has(result)
  claim (every other in waiting { not beats(histories, other, result) })
    or (every tooth in waiting {
      any other in waiting { beats(histories, other, tooth) }
    })

  claim every other in waiting { not is_unanimous(histories, other, result) }

  next = waiting.min_by(tooth => {
    (defeats(histories, tooth, waiting), -lead(histories, tooth, waiting))
  }) else panic("a tooth is waiting")

  prove every other in waiting { not is_unanimous(histories, other, next) } by {
    if is_unanimous(histories, other, next) { has_fewer_defeats(histories, other, next, waiting) }
  }

  next
}

// Whether more children put `a` before `b` than put `b` before `a`.
fn beats(histories: [History], a: Tooth, b: Tooth) -> Bool {
  tally(histories, a, b).verdict() == :first_leads
}

fn defeats(histories: [History], tooth: Tooth, waiting: [Tooth]) -> Int {
  claim (result > 0) == any other in waiting { beats(histories, other, tooth) }

  waiting.count(other => beats(histories, other, tooth))
}

// The votes for a tooth, less the votes against it, over all its pairs with the waiting teeth.
fn lead(histories: [History], tooth: Tooth, waiting: [Tooth]) -> Int {
  waiting.sum(other => {
    counted = tally(histories, tooth, other)
    counted.first - counted.second
  })
}

spec fn is_waiting(histories: [History], fallen: [Tooth], tooth: Tooth) -> Bool {
  is_lost_by_anyone(histories, tooth) and not fallen.has(tooth)
}

spec fn is_beaten(histories: [History], fallen: [Tooth], tooth: Tooth) -> Bool {
  any other: Tooth {
    is_waiting(histories, fallen, other) and beats(histories, other, tooth)
  }
}

// A tooth only falls ahead of one that beats it if every waiting tooth is beaten by another, which
// means that the votes go round in a circle.
spec fn follows_the_votes(histories: [History], fallen: [Tooth], next: Tooth) -> Bool {
  not is_beaten(histories, fallen, next) or every tooth: Tooth {
    if is_waiting(histories, fallen, tooth) { is_beaten(histories, fallen, tooth) }
  }
}

// Somebody puts `a` before `b`, and nobody puts `b` before `a`.
spec fn is_unanimous(histories: [History], a: Tooth, b: Tooth) -> Bool {
  (any history in histories { remembers_before(history, a, b) })
    and (every history in histories { not remembers_before(history, b, a) })
}

// If the whole class puts `a` before `b`, then whatever beats `a` beats `b` too, and so does `a`.
proof fn has_fewer_defeats(histories: [History], a: Tooth, b: Tooth, waiting: [Tooth]) {
  require is_unanimous(histories, a, b), waiting.has(a)
  claim defeats(histories, a, waiting) < defeats(histories, b, waiting)

  prove beats(histories, a, b) and not beats(histories, a, a)
  prove every c in waiting {
    if beats(histories, c, a) { beats(histories, c, b) }
  } by {
    does_no_worse(histories, a, b, c)
  }
}

proof fn does_no_worse(histories: [History], a: Tooth, b: Tooth, c: Tooth) {
  require every history in histories { not remembers_before(history, b, a) }
  claim tally(histories, a, c).first >= tally(histories, b, c).first
  claim tally(histories, a, c).second <= tally(histories, b, c).second
}
