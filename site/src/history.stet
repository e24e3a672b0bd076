// One child's lost teeth, in the order that they remember.
import json { Json }
import ./teeth { Tooth }

pub type History { pub readonly lost: List<Tooth> }
  // No tooth is lost twice.
  // allow(slow-guard): A list of over twenty teeth has a repeat among its first twenty-one.
  claim every later in 0..@lost.size {
    every earlier in 0..later { @lost[earlier] != @lost[later] }
  }

pub History is Json

// If a tooth is listed twice, only the first time counts.
pub fn History.new(teeth: [Tooth] = []) -> History {
  claim every tooth: Tooth { result.has_lost(tooth) == teeth.has(tooth) }

  // Dragging a tooth rebuilds the history from a list, whose order has to be kept.
  claim if teeth.all_distinct(tooth => tooth) { result.lost == teeth }

  var history = History { lost: [] }
  for tooth in teeth {
    if not history.has_lost(tooth) { history.lost.push(tooth) }
  }

  history
}

pub fn History.has_lost(self, tooth: Tooth) -> Bool {
  claim result == any gap in @lost { gap == tooth }

  @lost.has(tooth)
}

// Makes a tooth the latest to be lost, or puts it back if it was lost already.
pub fn History.toggle(edit self, tooth: Tooth) {
  claim @lost
    == if (old @lost).has(tooth) {
      (old @lost).filter(other => other != tooth)
    } else {
      old @lost + [tooth]
    }

  if @has_lost(tooth) { @lost.retain(other => other != tooth) } else { @lost.push(tooth) }
}

test "a second click puts a tooth back, and the others keep their order" {
  var history = History([:bottom_left_front, :top_left_front, :bottom_right_front])
  history.toggle(:top_left_front)
  expect history.lost == [:bottom_left_front, :bottom_right_front]
  history.toggle(:top_left_front)
  expect history.lost == [:bottom_left_front, :bottom_right_front, :top_left_front]
}

test "a saved history that loses a tooth twice isn't loaded" {
  expect json.try_decode<History>(`{"lost":["top_left_side"]}`) == History([:top_left_side])
  expect json.try_decode<History>(`{"lost":["top_left_side","top_left_side"]}`) is none
}
