// What the page says under the giant grin.
import ./show { Scene }
import ./steps { Doubts, Step }
import ./teeth { Tooth }

pub data Caption { heading: Text, detail: Text }

pub fn caption(scene: Scene, class_size: Size, step_count: Size) -> Caption {
  match scene {
    :ready => opening(class_size, step_count)
    :wobbling(_, step) if step.score is none => Caption {
      heading: "Wobble, wobble…",
      detail: "There's just one tooth left.",
    }
    :wobbling(_, step) if step.contest is none => Caption {
      heading: "Wobble, wobble…",
      detail: if step.may_be_out_of_turn {
        "Of the teeth that are left, nobody remembers losing another first."
      } else {
        "Of the teeth that are left, nobody lost another first."
      },
    }
    // If only the rival has votes, then nobody remembers these two differently.
    :wobbling(_, step) if step.contest?.votes.first == 0 => Caption {
      heading: "Hmm… A or B?",
      detail: "These two are on a circle of votes.",
    }
    :wobbling(_, _) => Caption {
      heading: "Hmm… A or B?",
      detail: "The children remember these two differently.",
    }
    :fallen(place, step) => Caption {
      heading: "{ordinal(place)}: {step.tooth.label()}",
      detail: reason(step, class_size),
    }
    :finished => Caption {
      heading: "That's the likely order!",
      detail: leftovers(Tooth.all.size - step_count),
    }
  }
}

fn opening(class_size: Size, step_count: Size) -> Caption {
  if class_size == 0 {
    Caption {
      heading: "This grin needs a class",
      detail: "Add the first smile to get it wobbling.",
    }
  } else if step_count == 0 {
    Caption {
      heading: "Every tooth is in place",
      detail: "Teeth that are still in place give no evidence, so every pair is uncertain.",
    }
  } else {
    Caption {
      heading: "{class_size.with_noun("smile", "smiles")}, one giant grin",
      detail: "Which tooth will fall first? Press a tooth to guess, or press Play.",
    }
  }
}

fn reason(step: Step, class_size: Size) -> Text {
  losses = "{step.lost_by} of {class_size} lost this one"
  if step.score is none {
    return "{losses}, and it's the only tooth left." + why_uncertain(step.doubts)
  }

  contest = step.contest else {
    ending = if step.may_be_out_of_turn {
      "."
    } else {
      ", and nobody lost a later tooth before it."
    }

    return losses + ending + why_uncertain(step.doubts)
  }

  (rival, votes) = (contest.rival.label(), contest.votes)
  match contest.outcome() {
    :won => "It wins its closest remaining vote, {votes.first} to {votes.second}."
      + why_uncertain(step.doubts)
    :level =>
      "Uncertain: it ties {votes.first} to {votes.second} with the {rival}. Either could go first."
    :lost => "Uncertain: the {rival} beats it {votes.second} to {votes.first}, but the votes go "
      + "round in a circle, and one tooth has to go."
  }
}

// This is for a tooth that no later one ties or beats, so any tie or defeat is with an earlier one.
fn why_uncertain(doubts: Doubts) -> Text {
  match doubts.tied_with {
    [] if doubts.is_on_circle => " Its place is uncertain, since it's on a circle of votes."
    [] => missing_votes(doubts.unordered_with)
    [other] => " Its place is uncertain, since it tied with the {other.label()}."
    else => " Its place is uncertain, since it tied with {doubts.tied_with.size} earlier teeth."
  }
}

fn missing_votes(others: [Tooth]) -> Text {
  start = " Uncertain: nobody remembers which went first, it or"
  match others {
    [] => ""
    [other] => "{start} the {other.label()}."
    else => "{start} {others.size} other teeth."
  }
}

fn leftovers(count: Int) -> Text {
  match count {
    0 => "Between them, the children have lost all twenty teeth."
    1 => "Nobody has lost the last tooth, so it stays."
    else => "Nobody has lost the other {count} teeth. With no evidence, their order is uncertain."
  }
}

// How sure the class is of a step, in a word or two.
pub fn summary(step: Step) -> Text {
  claim if step.is_uncertain() {
    result == "uncertain"
  } else if step.score is some(votes) {
    result == "{votes.first} to {votes.second}"
  } else {
    result == "last one"
  }

  if step.is_uncertain() { return "uncertain" }
  votes = step.score else return "last one"
  "{votes.first} to {votes.second}"
}

// No mouth has a 21st tooth.
table ordinal_ending(place: Int) -> Str {
  1    => "st"
  2    => "nd"
  3    => "rd"
  else => "th"
}

pub fn ordinal(place: Int) -> Text { "{place}{ordinal_ending(place)}" }
