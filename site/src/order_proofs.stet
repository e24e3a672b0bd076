part of order

proof fn may_come_next(histories: [History], fallen: [Tooth], waiting: [Tooth], next: Tooth) {
  require every tooth: Tooth { waiting.has(tooth) == is_waiting(histories, fallen, tooth) }
  require is_free(histories, waiting, next)
  require (every other in waiting { not beats(histories, other, next) })
    or (every tooth in waiting {
      any other in waiting { beats(histories, other, tooth) }
    })

  claim follows_the_votes(histories, fallen, next)
  claim is_free(histories, still_waiting(histories, fallen), next)

  free_among(histories, waiting, still_waiting(histories, fallen), next)
}

// The teeth that are waiting when one falls are that one and those that come after it.
proof fn free_among_the_later(histories: [History], order: [Tooth], at: Int) {
  require 0 <= at < order.size
  require every tooth: Tooth { order.has(tooth) == is_lost_by_anyone(histories, tooth) }
  require has_no_repeats(order)

  require is_free(histories, still_waiting(histories, order[..at]), order[at])
  claim every later in at + 1..order.size { keeps_to_the_circles(histories, order, at, later) }

  free_among(histories, still_waiting(histories, order[..at]), order[at..], order[at])
}

spec fn keeps_to_the_circles(histories: [History], order: [Tooth], at: Int, later: Int) -> Bool {
  require 0 <= at < later < order.size

  (if beats(histories, order[later], order[at]) {
    leads_to(histories, :by_any_margin, order[at..], order[at], order[later])
  })
    and if is_unopposed(histories, order[later], order[at]) {
      leads_to(histories, :unopposed, order[at..], order[at], order[later])
    }
}

// A child who numbered every gap can't put the end of a chain before its start without opposing
// one of its links.
proof fn nobody_turns_a_chain_round(
  histories: [History],
  waiting: [Tooth],
  start: Tooth,
  end: Tooth,
) {
  require every history in histories { history.mysteries.is_empty() }
  require leads_to(histories, :unopposed, waiting, start, end)
  claim every history in histories { not remembers_before(history, end, start) }

  prove every chain: Chain {
    if is_chain(histories, :unopposed, waiting, chain.teeth)
        and chain.teeth[0] == start
        and chain.teeth[chain.teeth.size - 1] == end {
      every history in histories { not remembers_before(history, end, start) }
    }
  } by {
    stays_after_its_start(histories, waiting, chain.teeth, chain.teeth.size - 1)
  }
}

proof fn stays_after_its_start(histories: [History], waiting: [Tooth], teeth: [Tooth], at: Int) {
  require every history in histories { history.mysteries.is_empty() }
  require is_chain(histories, :unopposed, waiting, teeth), 0 <= at < teeth.size
  claim every history in histories { not remembers_before(history, teeth[at], teeth[0]) }

  if at > 0 {
    stays_after_its_start(histories, waiting, teeth, at - 1)
    prove wins(histories, :unopposed, teeth[at - 1], teeth[at])
    prove every history in histories { not remembers_before(history, teeth[at], teeth[at - 1]) }
  }
}
