// Votes can go round in a circle, in which one tooth beats a second, that beats a third, and the
// third beats the first. No order can follow them all, so this finds the teeth that are on a
// circle, and the votes that may be broken.
import ./history { History }
import ./teeth { Tooth }
import ./votes { Win, beats, wins }

part circle_proofs

pub spec data Chain { teeth: List<Tooth> }

// Whether these are all waiting teeth, and each of them has this kind of win over the next.
pub spec fn is_chain(histories: [History], win: Win, waiting: [Tooth], teeth: [Tooth]) -> Bool {
  teeth.size > 0
    and (every tooth in teeth { waiting.has(tooth) })
    and every at in 1..teeth.size { wins(histories, win, teeth[at - 1], teeth[at]) }
}

// Whether a chain runs from `start` to `end`. If `end` beats `start` too, that closes a circle.
pub spec fn leads_to(
  histories: [History],
  win: Win,
  waiting: [Tooth],
  start: Tooth,
  end: Tooth,
) -> Bool {
  opaque

  any chain: Chain {
    is_chain(histories, win, waiting, chain.teeth)
      and chain.teeth[0] == start
      and chain.teeth[chain.teeth.size - 1] == end
  }
}

// A tooth waits for any that beats it, unless a circle runs through them both. If that win is
// unopposed, the circle has to be made only of unopposed wins.
pub spec fn is_free(histories: [History], waiting: [Tooth], tooth: Tooth) -> Bool {
  is_free_of(histories, :by_any_margin, waiting, tooth)
    and is_free_of(histories, :unopposed, waiting, tooth)
}

// Each waiting tooth that has this kind of win over this one is on a circle of such wins with it.
pub spec fn is_free_of(histories: [History], win: Win, waiting: [Tooth], tooth: Tooth) -> Bool {
  every rival in waiting {
    if wins(histories, win, rival, tooth) { leads_to(histories, win, waiting, tooth, rival) }
  }
}

// The tooth beats one that beats another, and so on back to itself, through any teeth at all.
pub spec fn has_circle(histories: [History], tooth: Tooth) -> Bool {
  any last: Tooth {
    leads_to(histories, :by_any_margin, Tooth.all, tooth, last) and beats(histories, last, tooth)
  }
}

pub fn is_on_circle(histories: [History], tooth: Tooth) -> Bool {
  claim result == has_circle(histories, tooth)

  reached_from(histories, :by_any_margin, Tooth.all, tooth)
    .any(last => beats(histories, last, tooth))
}

// The teeth that can fall next without going against a win that they have to wait for.
pub fn free_to_fall(histories: [History], waiting: [Tooth]) -> List<Tooth> {
  claim every tooth: Tooth {
    result.has(tooth) == (waiting.has(tooth) and is_free(histories, waiting, tooth))
  }

  claim result.is_empty() == waiting.is_empty() by {
    if not waiting.is_empty() { some_tooth_is_free(histories, waiting, waiting[0]) }
  }

  waiting.filter(tooth => may_fall(histories, waiting, tooth))
}

pub fn may_fall(histories: [History], waiting: [Tooth], tooth: Tooth) -> Bool {
  require waiting.has(tooth)
  claim result == is_free(histories, waiting, tooth)

  may_pass(histories, :by_any_margin, waiting, tooth)
    and may_pass(histories, :unopposed, waiting, tooth)
}

fn may_pass(histories: [History], win: Win, waiting: [Tooth], tooth: Tooth) -> Bool {
  require waiting.has(tooth)
  claim result == is_free_of(histories, win, waiting, tooth)

  rivals = waiting.filter(rival => wins(histories, win, rival, tooth))
  if rivals.is_empty() { return true }
  reached = reached_from(histories, win, waiting, tooth)
  rivals.all(rival => reached.has(rival))
}

fn reached_from(histories: [History], win: Win, waiting: [Tooth], start: Tooth) -> List<Tooth> {
  require waiting.has(start)
  claim every tooth in waiting {
    result.has(tooth) == leads_to(histories, win, waiting, start, tooth)
  }

  var reached: List<Tooth> = [start]
  var rest = waiting.filter(tooth => tooth != start)
  var done = 0
  proof leads_to_itself(histories, win, waiting, start)
  while done < reached.size {
    decreases rest.size + reached.size - done
    invariant every tooth in rest { waiting.has(tooth) }
    invariant every tooth in waiting { reached.has(tooth) or rest.has(tooth) }
    invariant every tooth in reached { leads_to(histories, win, waiting, start, tooth) }
    invariant every tooth in reached[..done] {
      every other in rest { not wins(histories, win, tooth, other) }
    }

    winner = reached[done]
    beaten = rest.filter(tooth => wins(histories, win, winner, tooth))
    prove every tooth in beaten { leads_to(histories, win, waiting, start, tooth) } by {
      leads_on(histories, win, waiting, start, winner, tooth)
    }

    rest.retain(tooth => not beaten.has(tooth))
    reached.extend(beaten)
    done += 1
  }

  prove every tooth in waiting {
    if leads_to(histories, win, waiting, start, tooth) { reached.has(tooth) }
  } by {
    stays_inside(histories, win, waiting, reached, start, tooth)
  }

  reached
}
