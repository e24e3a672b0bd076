// Combines the children's incomplete lists into one likely order.
import ./circles { free_among, free_to_fall, is_free, leads_back, leads_to, may_fall }
import ./history { History }
import ./teeth { Tooth }
import ./votes { beats, remembers_before, tally }

part order_proofs

// Leaves out the teeth that nobody has lost, since nothing says when they would fall.
pub fn shared_order(histories: [History]) -> List<Tooth> {
  claim terminates
  claim never panics
  claim every tooth: Tooth { result.has(tooth) == is_lost_by_anyone(histories, tooth) }
  claim every later in 0..result.size {
    every earlier in 0..later { result[earlier] != result[later] }
  }

  claim every at in 0..result.size { follows_the_votes(histories, result[..at], result[at]) }

  // A tooth only falls ahead of one that beats it if a circle of votes runs through them both.
  claim every later in 0..result.size {
    every earlier in 0..later {
      if beats(histories, result[later], result[earlier]) {
        leads_to(histories, result[earlier..], result[earlier], result[later])
      }
    }
  }

  // Even in a circle, the order never goes against something that the whole class agrees on.
  claim every later in 0..result.size {
    every earlier in 0..later { not is_unanimous(histories, result[later], result[earlier]) }
  }

  var waiting = Tooth.all.filter(tooth => is_lost_by_anyone(histories, tooth))
  var order = List<Tooth>()
  while not waiting.is_empty() {
    decreases waiting.size
    invariant every tooth: Tooth { waiting.has(tooth) == is_waiting(histories, order, tooth) }
    invariant every tooth in order { is_lost_by_anyone(histories, tooth) }
    invariant every later in 0..order.size {
      every earlier in 0..later { order[earlier] != order[later] }
    }

    invariant every at in 0..order.size {
      is_free(histories, still_waiting(histories, order[..at]), order[at])
    }

    invariant every fallen in order {
      every tooth in waiting { not is_unanimous(histories, tooth, fallen) }
    }

    next = next_to_fall(histories, waiting)
    proof may_come_next(histories, order, waiting, next)
    waiting.retain(tooth => tooth != next)
    order.push(next)
  }

  prove every at in 0..order.size {
    every later in at + 1..order.size {
      if beats(histories, order[later], order[at]) {
        leads_to(histories, order[at..], order[at], order[later])
      }
    }
  } by {
    free_among_the_later(histories, order, at)
  }

  order
}

pub fn is_lost_by_anyone(histories: [History], tooth: Tooth) -> Bool {
  claim result == any history in histories { history.gaps().has(tooth) }

  histories.any(history => history.has_lost(tooth))
}

// Of the teeth that are free to fall, the next is the one that the fewest waiting teeth beat. Among
// equals it's the one with the largest lead, and after that the first in reading order.
fn next_to_fall(histories: [History], waiting: [Tooth]) -> Tooth {
  require not waiting.is_empty(), waiting.size <= 20
  claim waiting.has(result) and is_free(histories, waiting, result)
  claim every other in waiting {
    if is_free(histories, waiting, other) {
      defeats(histories, result, waiting) <= defeats(histories, other, waiting)
    }
  }

  claim (every other in waiting { not beats(histories, other, result) })
    or (every tooth in waiting {
      any other in waiting { beats(histories, other, tooth) }
    })

  claim every other in waiting { not is_unanimous(histories, other, result) }

  // The favorite is nearly always free, and it's slow to look for circles through every tooth.
  favorite = strongest(histories, waiting, waiting)
  next = if may_fall(histories, waiting, favorite) {
    favorite
  } else {
    strongest(histories, waiting, free_to_fall(histories, waiting))
  }

  prove every other in waiting {
    if is_free(histories, waiting, other) {
      defeats(histories, next, waiting) <= defeats(histories, other, waiting)
    }
  }

  prove every other in waiting { not is_unanimous(histories, other, next) } by {
    if is_unanimous(histories, other, next) { goes_first(histories, other, next, waiting) }
  }

  next
}

fn strongest(histories: [History], waiting: [Tooth], candidates: [Tooth]) -> Tooth {
  require not candidates.is_empty(), waiting.size <= 20
  claim candidates.has(result)
  claim every other in candidates {
    defeats(histories, result, waiting) <= defeats(histories, other, waiting)
  }

  candidates.min_by(tooth => {
    (defeats(histories, tooth, waiting), -lead(histories, tooth, waiting))
  }) else panic("there's a candidate")
}

fn defeats(histories: [History], tooth: Tooth, waiting: [Tooth]) -> Int {
  claim (result > 0) == any other in waiting { beats(histories, other, tooth) }

  waiting.count(other => beats(histories, other, tooth))
}

// The votes for a tooth, less the votes against it, over all its pairs with the waiting teeth.
fn lead(histories: [History], tooth: Tooth, waiting: [Tooth]) -> Int {
  require waiting.size <= 20

  waiting.sum(other => {
    counted = tally(histories, tooth, other)
    counted.first - counted.second
  })
}

spec fn is_waiting(histories: [History], fallen: [Tooth], tooth: Tooth) -> Bool {
  is_lost_by_anyone(histories, tooth) and not fallen.has(tooth)
}

spec fn still_waiting(histories: [History], fallen: [Tooth]) -> [Tooth] {
  opaque

  claim every tooth: Tooth { result.has(tooth) == is_waiting(histories, fallen, tooth) }

  Tooth.all.filter(tooth => is_waiting(histories, fallen, tooth))
}

spec fn is_beaten(histories: [History], fallen: [Tooth], tooth: Tooth) -> Bool {
  any other: Tooth {
    is_waiting(histories, fallen, other) and beats(histories, other, tooth)
  }
}

// A circle is only broken when it has to be, since every waiting tooth is beaten by another.
spec fn follows_the_votes(histories: [History], fallen: [Tooth], next: Tooth) -> Bool {
  opaque

  not is_beaten(histories, fallen, next) or every tooth: Tooth {
    if is_waiting(histories, fallen, tooth) { is_beaten(histories, fallen, tooth) }
  }
}

// Somebody puts `a` before `b`, and nobody puts `b` before `a`.
spec fn is_unanimous(histories: [History], a: Tooth, b: Tooth) -> Bool {
  (any history in histories { remembers_before(history, a, b) })
    and (every history in histories { not remembers_before(history, b, a) })
}
