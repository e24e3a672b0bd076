// The twenty baby teeth.
import json { Json }

pub type Jaw = top | bottom

// Left and right are the child's own. Every mouth is drawn as it looks in a mirror, so the child's
// left is on the left of the screen too.
pub type Side = left | right

// The kinds run from the middle of the mouth to its corner.
pub table Kind | label: Str {
  front        | "front tooth"
  side         | "side tooth"
  pointy       | "pointy tooth"
  molar        | "first molar"
  back         | "back molar"
}

// The rows are in reading order.
pub table Tooth       | jaw: Jaw | side: Side | kind: Kind {
  top_left_back       | :top     | :left      | :back
  top_left_molar      | :top     | :left      | :molar
  top_left_pointy     | :top     | :left      | :pointy
  top_left_side       | :top     | :left      | :side
  top_left_front      | :top     | :left      | :front
  top_right_front     | :top     | :right     | :front
  top_right_side      | :top     | :right     | :side
  top_right_pointy    | :top     | :right     | :pointy
  top_right_molar     | :top     | :right     | :molar
  top_right_back      | :top     | :right     | :back
  bottom_left_back    | :bottom  | :left      | :back
  bottom_left_molar   | :bottom  | :left      | :molar
  bottom_left_pointy  | :bottom  | :left      | :pointy
  bottom_left_side    | :bottom  | :left      | :side
  bottom_left_front   | :bottom  | :left      | :front
  bottom_right_front  | :bottom  | :right     | :front
  bottom_right_side   | :bottom  | :right     | :side
  bottom_right_pointy | :bottom  | :right     | :pointy
  bottom_right_molar  | :bottom  | :right     | :molar
  bottom_right_back   | :bottom  | :right     | :back
}

pub Tooth is Json

pub fn Tooth.label(self) -> Text { "{@jaw.name} {@side.name} {@kind.label}" }

pub fn Tooth.short_label(self) -> Text { "{@jaw.name} {@side.name} {@kind.name}" }

// The label, for the start of a sentence.
pub fn Tooth.title(self) -> Text {
  "{if @jaw == :top { "Top" } else { "Bottom" }} {@side.name} {@kind.label}"
}

// The same tooth on the other side of the mouth.
pub fn Tooth.twin(self) -> Tooth {
  claim result.jaw == @jaw and result.kind == @kind and result.side != @side

  row_start = if @jaw == :top { 0 } else { 10 }
  Tooth.all[row_start + 9 - Int(self) % 10]
}

// No tooth is listed twice. This isn't a spec function, since a saved History is checked by it.
pub fn has_no_repeats(teeth: [Tooth]) -> Bool {
  claim result == teeth.all_distinct(tooth => tooth)

  every later in 0..teeth.size {
    every earlier in 0..later { teeth[earlier] != teeth[later] }
  }
}

expect Tooth.bottom_left_pointy.label() == "bottom left pointy tooth"
expect Tooth.top_right_molar.title() == "Top right first molar"
expect Tooth.top_left_side.twin() == :top_right_side
expect Tooth.all.all(tooth => tooth.name == "{tooth.jaw.name}_{tooth.side.name}_{tooth.kind.name}")
expect has_no_repeats([]) and has_no_repeats(Tooth.all)
expect Tooth.all.all(tooth => not has_no_repeats(Tooth.all + [tooth]))
