part of circles

proof fn chain_leads(histories: [History], win: Win, waiting: [Tooth], chain: Chain) {
  require is_chain(histories, win, waiting, chain.teeth)
  claim leads_to(histories, win, waiting, chain.teeth[0], chain.teeth[chain.teeth.size - 1])
}

proof fn leads_to_itself(histories: [History], win: Win, waiting: [Tooth], tooth: Tooth) {
  require waiting.has(tooth)
  claim leads_to(histories, win, waiting, tooth, tooth)

  chain_leads(histories, win, waiting, Chain { teeth: [tooth] })
}

// A chain can be made longer at its end.
proof fn leads_on(histories: [History], win: Win, waiting: [Tooth], a: Tooth, b: Tooth, c: Tooth) {
  require leads_to(histories, win, waiting, a, b), wins(histories, win, b, c), waiting.has(c)
  claim leads_to(histories, win, waiting, a, c)

  prove every chain: Chain {
    if is_chain(histories, win, waiting, chain.teeth)
        and chain.teeth[0] == a
        and chain.teeth[chain.teeth.size - 1] == b {
      leads_to(histories, win, waiting, a, c)
    }
  } by {
    chain_leads(histories, win, waiting, Chain { teeth: chain.teeth + [c] })
  }
}

// It can be made longer at its start too.
proof fn leads_back(
  histories: [History],
  win: Win,
  waiting: [Tooth],
  a: Tooth,
  b: Tooth,
  c: Tooth,
) {
  require waiting.has(a), wins(histories, win, a, b), leads_to(histories, win, waiting, b, c)
  claim leads_to(histories, win, waiting, a, c)

  prove every chain: Chain {
    if is_chain(histories, win, waiting, chain.teeth)
        and chain.teeth[0] == b
        and chain.teeth[chain.teeth.size - 1] == c {
      leads_to(histories, win, waiting, a, c)
    }
  } by {
    chain_leads(histories, win, waiting, Chain { teeth: [a] + chain.teeth })
  }
}

// It doesn't matter in which order the waiting teeth are listed.
pub proof fn free_among(histories: [History], waiting: [Tooth], same: [Tooth], tooth: Tooth) {
  require is_free(histories, waiting, tooth)
  require every other: Tooth { waiting.has(other) == same.has(other) }
  claim is_free(histories, same, tooth)

  prove every win: Win {
    every rival in same {
      if wins(histories, win, rival, tooth) { leads_to(histories, win, same, tooth, rival) }
    }
  }
}

// If the end of a chain beats its start, then both of them are on a circle.
pub proof fn closes_circle(histories: [History], waiting: [Tooth], start: Tooth, end: Tooth) {
  require leads_to(histories, :by_any_margin, waiting, start, end), beats(histories, end, start)
  claim has_circle(histories, start) and has_circle(histories, end)

  prove every chain: Chain {
    if is_chain(histories, :by_any_margin, waiting, chain.teeth)
        and chain.teeth[0] == start
        and chain.teeth[chain.teeth.size - 1] == end {
      has_circle(histories, start) and has_circle(histories, end)
    }
  } by {
    // The chain itself goes round from `start`. With its end moved to the front, it does from
    // `end`.
    chain_leads(histories, :by_any_margin, Tooth.all, chain)
    chain_leads(histories, :by_any_margin, Tooth.all, Chain {
      teeth: [end] + chain.teeth[..chain.teeth.size - 1],
    })
  }
}

spec fn beats_nothing_outside(
  histories: [History],
  win: Win,
  waiting: [Tooth],
  inside: [Tooth],
) -> Bool {
  every winner in inside {
    every loser in waiting {
      if wins(histories, win, winner, loser) { inside.has(loser) }
    }
  }
}

proof fn chain_stays_inside(
  histories: [History],
  win: Win,
  waiting: [Tooth],
  inside: [Tooth],
  teeth: [Tooth],
  at: Int,
) {
  require beats_nothing_outside(histories, win, waiting, inside)
  require is_chain(histories, win, waiting, teeth), inside.has(teeth[0]), 0 <= at < teeth.size
  claim inside.has(teeth[at])

  if at > 0 {
    chain_stays_inside(histories, win, waiting, inside, teeth, at - 1)
  }
}

// No chain leaves a set of teeth that beat nothing outside it.
proof fn stays_inside(
  histories: [History],
  win: Win,
  waiting: [Tooth],
  inside: [Tooth],
  a: Tooth,
  b: Tooth,
) {
  require beats_nothing_outside(histories, win, waiting, inside)
  require inside.has(a), leads_to(histories, win, waiting, a, b)
  claim inside.has(b)

  prove every chain: Chain {
    if is_chain(histories, win, waiting, chain.teeth)
        and chain.teeth[0] == a
        and chain.teeth[chain.teeth.size - 1] == b {
      inside.has(b)
    }
  } by {
    chain_stays_inside(histories, win, waiting, inside, chain.teeth, chain.teeth.size - 1)
  }
}

spec fn out_of_reach(histories: [History], win: Win, waiting: [Tooth], start: Tooth) -> Int {
  waiting.count(tooth => not leads_to(histories, win, waiting, start, tooth))
}

// A tooth that has a win over `start` reaches all that `start` does, and itself as well.
proof fn reaches_more(
  histories: [History],
  win: Win,
  waiting: [Tooth],
  rival: Tooth,
  start: Tooth,
) {
  require waiting.has(rival), wins(histories, win, rival, start)
  claim out_of_reach(histories, win, waiting, rival) <= out_of_reach(histories, win, waiting, start)
  claim leads_to(histories, win, waiting, start, rival)
    or out_of_reach(histories, win, waiting, rival) < out_of_reach(histories, win, waiting, start)

  leads_to_itself(histories, win, waiting, rival)
  prove every tooth in waiting {
    if leads_to(histories, win, waiting, start, tooth) {
      leads_to(histories, win, waiting, rival, tooth)
    }
  } by {
    leads_back(histories, win, waiting, rival, start, tooth)
  }
}

spec fn holds_back(
  histories: [History],
  win: Win,
  waiting: [Tooth],
  rival: Tooth,
  tooth: Tooth,
) -> Bool {
  wins(histories, win, rival, tooth) and not leads_to(histories, win, waiting, tooth, rival)
}

// If a tooth isn't free, then the rival that holds it back reaches more teeth than it does, or as
// many and more of them by unopposed wins. So going from rival to rival has to end at a free tooth.
proof fn some_tooth_is_free(histories: [History], waiting: [Tooth], start: Tooth) {
  require waiting.has(start)
  claim any tooth in waiting { is_free(histories, waiting, tooth) }
  decreases (
    out_of_reach(histories, :by_any_margin, waiting, start),
    out_of_reach(histories, :unopposed, waiting, start),
  )

  if waiting.first_where(other => holds_back(histories, :by_any_margin, waiting, other, start))
      is some(rival) {
    reaches_more(histories, :by_any_margin, waiting, rival, start)
    some_tooth_is_free(histories, waiting, rival)
  } else if waiting.first_where(other => holds_back(histories, :unopposed, waiting, other, start))
      is some(rival) {
    reaches_more(histories, :by_any_margin, waiting, rival, start)
    reaches_more(histories, :unopposed, waiting, rival, start)
    some_tooth_is_free(histories, waiting, rival)
  }
}
