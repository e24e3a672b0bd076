// Combines the children's incomplete lists into one likely order.
import ./circles { Chain, free_among, free_to_fall, is_chain, is_free, leads_to, may_fall }
import ./history { History }
import ./teeth { Tooth, has_no_repeats }
import ./votes { beats, remembers_before, tally, wins }

part order_proofs

// Leaves out the teeth that nobody has lost, since nothing says when they would fall.
pub fn shared_order(histories: [History]) -> List<Tooth> {
  claim terminates
  claim never panics
  claim every tooth: Tooth { result.has(tooth) == is_lost_by_anyone(histories, tooth) }
  claim has_no_repeats(result)

  claim every at in 0..result.size { follows_the_votes(histories, result[..at], result[at]) }

  // A tooth only falls ahead of one that beats it if a circle of votes runs through them both.
  claim every later in 0..result.size {
    every earlier in 0..later {
      if beats(histories, result[later], result[earlier]) {
        leads_to(histories, :by_any_margin, result[earlier..], result[earlier], result[later])
      }
    }
  }

  // It only goes against an unopposed win if a circle of such wins runs through both teeth.
  claim every later in 0..result.size {
    every earlier in 0..later {
      if is_unopposed(histories, result[later], result[earlier]) {
        leads_to(histories, :unopposed, result[earlier..], result[earlier], result[later])
      }
    }
  }

  var waiting = Tooth.all.filter(tooth => is_lost_by_anyone(histories, tooth))
  var order = List<Tooth>()
  while not waiting.is_empty() {
    decreases waiting.size
    invariant every tooth: Tooth { waiting.has(tooth) == is_waiting(histories, order, tooth) }
    invariant every tooth in order { is_lost_by_anyone(histories, tooth) }
    invariant has_no_repeats(order)

    invariant every at in 0..order.size {
      is_free(histories, still_waiting(histories, order[..at]), order[at])
    }

    next = next_to_fall(histories, waiting)
    proof may_come_next(histories, order, waiting, next)
    waiting.retain(tooth => tooth != next)
    order.push(next)
  }

  prove every at in 0..order.size {
    every later in at + 1..order.size { keeps_to_the_circles(histories, order, at, later) }
  } by {
    free_among_the_later(histories, order, at)
  }

  order
}

// Without mystery teeth, the order never goes against an unopposed win.
pub proof fn follows_a_class_that_remembers(histories: [History], earlier: Size, later: Size) {
  spec order = shared_order(histories)

  require every history in histories { history.mysteries.is_empty() }
  require earlier < later < order.size

  claim not is_unopposed(histories, order[later], order[earlier])

  if is_unopposed(histories, order[later], order[earlier]) {
    nobody_turns_a_chain_round(histories, order[earlier..], order[earlier], order[later])
  }
}

pub fn is_lost_by_anyone(histories: [History], tooth: Tooth) -> Bool {
  claim result
    == any history in histories { history.numbered.has(tooth) or history.mysteries.has(tooth) }

  histories.any(history => history.has_lost(tooth))
}

// Of the teeth that are free to fall, the next is the one that the fewest waiting teeth beat. Among
// equals it's the one with the largest lead, and after that the first in reading order.
fn next_to_fall(histories: [History], waiting: [Tooth]) -> Tooth {
  require not waiting.is_empty(), waiting.size <= 20
  claim waiting.has(result) and is_free(histories, waiting, result)
  claim every other in waiting {
    if is_free(histories, waiting, other) {
      defeats(histories, result, waiting) <= defeats(histories, other, waiting)
    }
  }

  claim (every other in waiting { not beats(histories, other, result) })
    or (every tooth in waiting {
      any other in waiting { beats(histories, other, tooth) }
    })

  // The favorite is nearly always free, and it's slow to look for circles through every tooth.
  favorite = strongest(histories, waiting, waiting)
  if may_fall(histories, waiting, favorite) {
    favorite
  } else {
    strongest(histories, waiting, free_to_fall(histories, waiting))
  }
}

fn strongest(histories: [History], waiting: [Tooth], candidates: [Tooth]) -> Tooth {
  require not candidates.is_empty(), waiting.size <= 20
  claim candidates.has(result)
  claim every other in candidates {
    defeats(histories, result, waiting) <= defeats(histories, other, waiting)
  }

  candidates.min_by(tooth => {
    (defeats(histories, tooth, waiting), -lead(histories, tooth, waiting))
  }) else panic("there's a candidate")
}

fn defeats(histories: [History], tooth: Tooth, waiting: [Tooth]) -> Int {
  claim (result > 0) == any other in waiting { beats(histories, other, tooth) }

  waiting.count(other => beats(histories, other, tooth))
}

// The votes for a tooth, less the votes against it, over all its pairs with the waiting teeth.
fn lead(histories: [History], tooth: Tooth, waiting: [Tooth]) -> Int {
  require waiting.size <= 20

  waiting.sum(other => {
    counted = tally(histories, tooth, other)
    counted.first - counted.second
  })
}

spec fn is_waiting(histories: [History], fallen: [Tooth], tooth: Tooth) -> Bool {
  is_lost_by_anyone(histories, tooth) and not fallen.has(tooth)
}

spec fn still_waiting(histories: [History], fallen: [Tooth]) -> [Tooth] {
  opaque

  claim every tooth: Tooth { result.has(tooth) == is_waiting(histories, fallen, tooth) }

  Tooth.all.filter(tooth => is_waiting(histories, fallen, tooth))
}

spec fn is_beaten(histories: [History], fallen: [Tooth], tooth: Tooth) -> Bool {
  any other: Tooth {
    is_waiting(histories, fallen, other) and beats(histories, other, tooth)
  }
}

// A circle is only broken when it has to be, since every waiting tooth is beaten by another.
spec fn follows_the_votes(histories: [History], fallen: [Tooth], next: Tooth) -> Bool {
  opaque

  not is_beaten(histories, fallen, next) or every tooth: Tooth {
    if is_waiting(histories, fallen, tooth) { is_beaten(histories, fallen, tooth) }
  }
}

// Somebody puts `a` before `b`, and nobody puts `b` before `a`.
spec fn is_unopposed(histories: [History], a: Tooth, b: Tooth) -> Bool {
  (any history in histories { remembers_before(history, a, b) })
    and (every history in histories { not remembers_before(history, b, a) })
}
