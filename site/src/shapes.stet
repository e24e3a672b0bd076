// The geometry of a mouth, which every drawing shares. It's about 900 units wide, with x = 0 in the
// middle. Each jaw is an arc of a circle whose center is above the mouth.
import ./teeth { Jaw, Kind, Tooth }

data Arc { radius: F64, lowest_y: F64 }

table gum_line(jaw: Jaw) -> Arc {
  :top    => Arc { radius: 800.0, lowest_y: -70.0 }
  :bottom => Arc { radius: 500.0, lowest_y: 190.0 }
}

pub data Point { x: F64, y: F64 }

// `along` is the distance from the middle of the gum line, and `inward` is the distance from the
// gum into the mouth.
fn point_on(jaw: Jaw, along: F64, inward: F64 = 0.0) -> Point {
  arc = gum_line(jaw)
  angle = along / arc.radius
  radius = if jaw == :top { arc.radius + inward } else { arc.radius - inward }
  Point { x: radius * angle.sin(), y: arc.lowest_y - arc.radius + radius * angle.cos() }
}

// `room` is the length of gum that a tooth takes up. The bottom teeth lean together, so they're
// narrower than that.
data Crown { room: F64, width: F64, height: F64 }

table crown(jaw: Jaw, kind: Kind) -> Crown {
  :top    | :front          => Crown { room: 92.0, width: 92.0, height: 108.0 }
  :top    | :side           => Crown { room: 74.0, width: 74.0, height: 92.0 }
  :top    | :pointy         => Crown { room: 68.0, width: 68.0, height: 92.0 }
  :top    | :molar or :back => Crown { room: 72.0, width: 72.0, height: 70.0 }
  :bottom | :front or :side => Crown { room: 76.0, width: 66.0, height: 84.0 }
  :bottom | :pointy         => Crown { room: 74.0, width: 66.0, height: 86.0 }
  :bottom | :molar or :back => Crown { room: 82.0, width: 73.0, height: 64.0 }
}

fn distance_along(tooth: Tooth) -> F64 {
  var distance = crown(tooth.jaw, tooth.kind).room / 2.0
  for kind in Kind.all[..Int(tooth.kind)] { distance += crown(tooth.jaw, kind).room }
  if tooth.side == :left { -distance } else { distance }
}

// A tooth's root is sunk this far into the gum.
const root_depth = 12.0

pub fn center(tooth: Tooth) -> Point {
  inward = crown(tooth.jaw, tooth.kind).height / 2.0 - root_depth
  point_on(tooth.jaw, distance_along(tooth), inward: inward)
}

// The transform that moves the origin to a tooth's center.
pub fn position(tooth: Tooth) -> Text { "translate({center(tooth).text()})" }

// The transform that turns a tooth's outline to point into the mouth.
pub fn tilt(tooth: Tooth) -> Text {
  degrees = -distance_along(tooth) / gum_line(tooth.jaw).radius * 57.3
  "rotate({(if tooth.jaw == :top { degrees } else { degrees + 180.0 }).to_fixed(1)})"
}

fn Point.text(self) -> Text { "{@x.to_fixed(1)} {@y.to_fixed(1)}" }

// A tooth's outline around the origin, with its root at the top.
pub fn outline(tooth: Tooth) -> Text {
  size = crown(tooth.jaw, tooth.kind)
  (x, y) = (size.width / 2.0, size.height / 2.0)
  root = "M {-x} {30.0 - y} Q {-x} {-y} 0 {-y} Q {x} {-y} {x} {30.0 - y}"
  tip = match tooth.kind {
    :front | :side =>
      "V {y - 18.0} Q {x} {y} {x - 18.0} {y} H {18.0 - x} Q {-x} {y} {-x} {y - 18.0}"
    :pointy => "C {x} {y - 20.0} 14 {y} 0 {y} C -14 {y} {-x} {y - 20.0} {-x} {30.0 - y}"
    :molar | :back =>
      "C {x + 2.0} {y} 16 {y + 8.0} 0 {y - 8.0} C -16 {y + 8.0} {-x - 2.0} {y} {-x} {30.0 - y}"
  }

  "{root} {tip} Z"
}

// The opening between the gums. Wide strokes around it make the gums and the lips.
pub fn opening() -> Text {
  (top_left, top_right) = (point_on(:top, -384.0), point_on(:top, 384.0))
  (bottom_left, bottom_right) = (point_on(:bottom, -400.0), point_on(:bottom, 400.0))
  (top, bottom) = (gum_line(:top).radius, gum_line(:bottom).radius)
  "M {top_left.text()} A {top} {top} 0 0 0 {top_right.text()} C 450 -200 440 -45 {bottom_right.text()}"
    + " A {bottom} {bottom} 0 0 1 {bottom_left.text()} C -440 -45 -450 -200 {top_left.text()} Z"
}

pub fn tongue() -> Text {
  (left, right) = (point_on(:bottom, -220.0), point_on(:bottom, 220.0))
  radius = gum_line(:bottom).radius
  "M {left.text()} C -190 40 -50 45 0 78 C 50 45 190 40 {right.text()}"
    + " A {radius} {radius} 0 0 1 {left.text()} Z"
}

test "a mouth is drawn as it looks in a mirror" (tooth: Tooth) {
  expect (center(tooth).x < 0.0) == (tooth.side == :left)
  expect center(tooth.twin()).x == -center(tooth).x
  for other in Tooth.all.filter(it => it.side == tooth.side) {
    if other.jaw == tooth.jaw and Int(other.kind) > Int(tooth.kind) {
      expect center(other).x.abs() > center(tooth).x.abs()
    }

    if other.kind == tooth.kind and other.jaw == :bottom and tooth.jaw == :top {
      expect center(other).y > center(tooth).y
    }
  }
}
