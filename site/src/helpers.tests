// The teeth, the classes and the model of the votes that the tests share.
import random
import ./history { History }
import ./teeth { Tooth }

// Every test calls these five teeth A to E, as constants and in `class_of`. The page's own "tooth
// A" and "tooth B" are whichever two it's comparing.
pub const a = Tooth.top_left_front
pub const b = Tooth.top_right_front
pub const c = Tooth.bottom_left_front
pub const d = Tooth.bottom_right_front
pub const e = Tooth.bottom_left_side
pub const lettered: List<Tooth> = [a, b, c, d, e]

pub fn letter_of(tooth: Tooth) -> Text {
  at = lettered.find(tooth) else panic("it has a letter")
  "ABCDE"[at..at + 1]
}

fn teeth_of(letters: Str) -> List<Tooth> {
  letters.bytes.filter(it => it is 'A'..='E').map(it => lettered[Int(it - 'A')])
}

// "AB(CD)" is a child who numbered A and then B, and has C and D as mystery teeth. "AB+(CD)" has
// ticked the box too, and "-" has no gaps.
pub fn class_of(children: Str) -> List<History> {
  children.split(' ').list().map(child => {
    (numbered, mysteries) = child.cut('(')
    History(teeth_of(numbered), teeth_of(mysteries else ""), child.has('+'))
  })
}

// A few children who lose the same few teeth in any order, which makes many ties and circles.
pub fn muddled_class(seed: Int) -> List<History> {
  var rng = random.new(seed), histories = List<History>()
  teeth = rng.sample(Tooth.all, 4 + rng.below(5))
  for _ in 0..3 + rng.below(5) {
    histories.push(History(rng.sample(teeth, teeth.size - rng.below(3))))
  }

  histories
}

// The same class, with some of its teeth made mysteries and some of its boxes ticked.
pub fn mystery_class(seed: Int) -> List<History> {
  var rng = random.new(-seed), histories = List<History>()
  for history in muddled_class(seed) {
    teeth = history.numbered
    histories.push(History(teeth[..rng.below(teeth.size + 1)], teeth, rng.below(3) == 0))
  }

  histories
}

// Even seeds have no mystery teeth, and odd ones do.
pub fn any_class(seed: Int) -> List<History> {
  if seed % 2 == 0 { muddled_class(seed / 2) } else { mystery_class(seed / 2) }
}

// A slow model of the votes, which shares no code with the real one. `[x][y]` is how many children
// put tooth x before tooth y.
pub fn votes_by_model(histories: [History]) -> List<List<Int>> {
  var votes = List.filled(20, List.filled(20, 0))
  for history in histories {
    in_place =
      Tooth.all.filter(it => not history.numbered.has(it) and not history.mysteries.has(it))
    for at, winner in history.numbered {
      var losers = history.numbered[at + 1..] + in_place
      if history.are_mysteries_last { losers.extend(history.mysteries) }
      for loser in losers { votes[Int(winner)][Int(loser)] += 1 }
    }

    for winner in history.mysteries {
      for loser in in_place { votes[Int(winner)][Int(loser)] += 1 }
    }
  }

  votes
}
