part of circles

proof fn chain_leads(histories: [History], waiting: [Tooth], chain: Chain) {
  require is_chain(histories, waiting, chain.teeth)
  claim leads_to(histories, waiting, chain.teeth[0], chain.teeth[chain.teeth.size - 1])
}

proof fn leads_to_itself(histories: [History], waiting: [Tooth], tooth: Tooth) {
  require waiting.has(tooth)
  claim leads_to(histories, waiting, tooth, tooth)

  chain_leads(histories, waiting, Chain { teeth: [tooth] })
}

// A chain can be made longer at its end.
proof fn leads_on(histories: [History], waiting: [Tooth], a: Tooth, b: Tooth, c: Tooth) {
  require leads_to(histories, waiting, a, b), beats(histories, b, c), waiting.has(c)
  claim leads_to(histories, waiting, a, c)

  prove every chain: Chain {
    if is_chain(histories, waiting, chain.teeth)
        and chain.teeth[0] == a
        and chain.teeth[chain.teeth.size - 1] == b {
      leads_to(histories, waiting, a, c)
    }
  } by {
    chain_leads(histories, waiting, Chain { teeth: chain.teeth + [c] })
  }
}

// It can be made longer at its start too.
pub proof fn leads_back(histories: [History], waiting: [Tooth], a: Tooth, b: Tooth, c: Tooth) {
  require waiting.has(a), beats(histories, a, b), leads_to(histories, waiting, b, c)
  claim leads_to(histories, waiting, a, c)

  prove every chain: Chain {
    if is_chain(histories, waiting, chain.teeth)
        and chain.teeth[0] == b
        and chain.teeth[chain.teeth.size - 1] == c {
      leads_to(histories, waiting, a, c)
    }
  } by {
    chain_leads(histories, waiting, Chain { teeth: [a] + chain.teeth })
  }
}

// It doesn't matter in which order the waiting teeth are listed.
pub proof fn free_among(histories: [History], waiting: [Tooth], same: [Tooth], tooth: Tooth) {
  require is_free(histories, waiting, tooth)
  require every other: Tooth { waiting.has(other) == same.has(other) }
  claim is_free(histories, same, tooth)

  prove every rival in same {
    if beats(histories, rival, tooth) { leads_to(histories, same, tooth, rival) }
  }
}

// If the end of a chain beats its start, then both of them are on a circle.
pub proof fn closes_circle(histories: [History], waiting: [Tooth], start: Tooth, end: Tooth) {
  require leads_to(histories, waiting, start, end), beats(histories, end, start)
  claim has_circle(histories, start) and has_circle(histories, end)

  prove every chain: Chain {
    if is_chain(histories, waiting, chain.teeth)
        and chain.teeth[0] == start
        and chain.teeth[chain.teeth.size - 1] == end {
      has_circle(histories, start) and has_circle(histories, end)
    }
  } by {
    // The chain itself goes round from `start`. With its end moved to the front, it does from
    // `end`.
    chain_leads(histories, Tooth.all, chain)
    chain_leads(histories, Tooth.all, Chain { teeth: [end] + chain.teeth[..chain.teeth.size - 1] })
  }
}

spec fn beats_nothing_outside(histories: [History], waiting: [Tooth], inside: [Tooth]) -> Bool {
  every winner in inside {
    every loser in waiting {
      if beats(histories, winner, loser) { inside.has(loser) }
    }
  }
}

proof fn chain_stays_inside(
  histories: [History],
  waiting: [Tooth],
  inside: [Tooth],
  teeth: [Tooth],
  at: Int,
) {
  require beats_nothing_outside(histories, waiting, inside)
  require is_chain(histories, waiting, teeth), inside.has(teeth[0]), 0 <= at < teeth.size
  claim inside.has(teeth[at])

  if at > 0 {
    chain_stays_inside(histories, waiting, inside, teeth, at - 1)
  }
}

// No chain leaves a set of teeth that beat nothing outside it.
proof fn stays_inside(histories: [History], waiting: [Tooth], inside: [Tooth], a: Tooth, b: Tooth) {
  require beats_nothing_outside(histories, waiting, inside)
  require inside.has(a), leads_to(histories, waiting, a, b)
  claim inside.has(b)

  prove every chain: Chain {
    if is_chain(histories, waiting, chain.teeth)
        and chain.teeth[0] == a
        and chain.teeth[chain.teeth.size - 1] == b {
      inside.has(b)
    }
  } by {
    chain_stays_inside(histories, waiting, inside, chain.teeth, chain.teeth.size - 1)
  }
}

spec fn out_of_reach(histories: [History], waiting: [Tooth], start: Tooth) -> Int {
  waiting.count(tooth => not leads_to(histories, waiting, start, tooth))
}

// If a tooth isn't free, then the rival that holds it back reaches more teeth than it does. So
// going from rival to rival has to end at a free tooth.
proof fn some_tooth_is_free(histories: [History], waiting: [Tooth], start: Tooth) {
  require waiting.has(start)
  claim any tooth in waiting { is_free(histories, waiting, tooth) }
  decreases out_of_reach(histories, waiting, start)

  if waiting.first_where(
    other => beats(histories, other, start) and not leads_to(histories, waiting, start, other)
  ) is some(rival) {
    leads_to_itself(histories, waiting, rival)
    prove every tooth in waiting {
      if leads_to(histories, waiting, start, tooth) { leads_to(histories, waiting, rival, tooth) }
    } by {
      leads_back(histories, waiting, rival, start, tooth)
    }

    // The rival reaches all that `start` does, and itself as well.
    prove out_of_reach(histories, waiting, rival) < out_of_reach(histories, waiting, start)
    some_tooth_is_free(histories, waiting, rival)
  }
}
