part of order

proof fn may_come_next(histories: [History], fallen: [Tooth], waiting: [Tooth], next: Tooth) {
  require every tooth: Tooth { waiting.has(tooth) == is_waiting(histories, fallen, tooth) }
  require is_free(histories, waiting, next)
  require (every other in waiting { not beats(histories, other, next) })
    or (every tooth in waiting {
      any other in waiting { beats(histories, other, tooth) }
    })

  claim follows_the_votes(histories, fallen, next)
  claim is_free(histories, still_waiting(histories, fallen), next)

  free_among(histories, waiting, still_waiting(histories, fallen), next)
}

// The teeth that are waiting when one falls are that one and those that come after it.
proof fn free_among_the_later(histories: [History], order: [Tooth], at: Int) {
  require 0 <= at < order.size
  require every tooth: Tooth { order.has(tooth) == is_lost_by_anyone(histories, tooth) }
  require every later in 0..order.size {
    every earlier in 0..later { order[earlier] != order[later] }
  }

  require is_free(histories, still_waiting(histories, order[..at]), order[at])
  claim every later in at + 1..order.size {
    if beats(histories, order[later], order[at]) {
      leads_to(histories, order[at..], order[at], order[later])
    }
  }

  free_among(histories, still_waiting(histories, order[..at]), order[at..], order[at])
}

// If the whole class puts `a` before `b`, then whatever beats `a` beats `b` too, and so does `a`.
proof fn goes_first(histories: [History], a: Tooth, b: Tooth, waiting: [Tooth]) {
  require is_unanimous(histories, a, b), waiting.has(a), is_free(histories, waiting, b)
  claim defeats(histories, a, waiting) < defeats(histories, b, waiting)
  claim is_free(histories, waiting, a)

  prove beats(histories, a, b) and not beats(histories, a, a)
  prove every c in waiting {
    if beats(histories, c, a) { beats(histories, c, b) }
  } by {
    does_no_worse(histories, a, b, c)
  }

  prove every c in waiting {
    if beats(histories, c, a) { leads_to(histories, waiting, a, c) }
  } by {
    leads_back(histories, waiting, a, b, c)
  }
}

proof fn does_no_worse(histories: [History], a: Tooth, b: Tooth, c: Tooth) {
  require every history in histories { not remembers_before(history, b, a) }
  claim tally(histories, a, c).first >= tally(histories, b, c).first
  claim tally(histories, a, c).second <= tally(histories, b, c).second
}
