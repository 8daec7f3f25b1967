// The geometry of a circle's drawing. Its wordings sit on a ring, clockwise from the top.

pub const width = 480.0
pub const height = 280.0

const radius = 88.0
const full_turn = 6.283185307179586
const clearance = 15.0  // between an arrow's end and its wording's dot

pub data Point { x: F64, y: F64 }

const center = Point { x: width / 2.0, y: height / 2.0 }

// The point for a position among `count`, which may be a fraction, `outset` beyond the ring.
pub fn point(position: F64, count: Int, outset: F64 = 0.0) -> Point {
  angle = full_turn * position / F64(count)
  Point {
    x: center.x + (radius + outset) * angle.sin(),
    y: center.y - (radius + outset) * angle.cos(),
  }
}

pub type Side = above | right | below | left

// Which way a label should run from a point, to keep clear of the ring.
pub fn side_of(at: Point) -> Side {
  if (at.x - center.x).abs() < 1.0 {
    return if at.y < center.y { :above } else { :below }
  }

  if at.x > center.x { :right } else { :left }
}

pub fn is_next(from: Int, to: Int, count: Int) -> Bool { to == (from + 1) % count }

// An SVG path for an arrow. It follows the ring to the next wording, and cuts across to any other.
pub fn arrow(from: Int, to: Int, count: Int) -> Text {
  if is_next(from, to, count) {
    arc(F64(from), count)
  } else {
    chord(point(F64(from), count), point(F64(to), count))
  }
}

fn arc(from: F64, count: Int) -> Text {
  gap = clearance / (radius * full_turn) * F64(count)
  (start, end) = (point(from + gap, count), point(from + 1.0 - gap, count))
  behind = point(from + 1.0 - gap * 1.6, count)
  "M {pair(start)} A {radius} {radius} 0 0 1 {pair(end)} {head(end, behind)}"
}

// It bows to one side, so that an arrow and its opposite don't cover each other.
fn chord(from: Point, to: Point) -> Text {
  bend = Point {
    x: (from.x + to.x) / 2.0 + (to.y - from.y) * 0.15,
    y: (from.y + to.y) / 2.0 - (to.x - from.x) * 0.15,
  }

  (start, end) = (toward(from, bend, clearance), toward(to, bend, clearance))
  "M {pair(start)} Q {pair(bend)} {pair(end)} {head(end, bend)}"
}

fn head(tip: Point, behind: Point) -> Text {
  base = toward(tip, behind, 9.0)
  (across, down) = ((tip.y - base.y) * 0.6, (base.x - tip.x) * 0.6)
  left = Point { x: base.x + across, y: base.y + down }
  right = Point { x: base.x - across, y: base.y - down }
  "M {pair(left)} L {pair(tip)} L {pair(right)}"
}

fn toward(from: Point, to: Point, length: F64) -> Point {
  share = length / distance(from, to)
  Point { x: from.x + (to.x - from.x) * share, y: from.y + (to.y - from.y) * share }
}

fn distance(from: Point, to: Point) -> F64 {
  (across, down) = (to.x - from.x, to.y - from.y)
  (across * across + down * down).sqrt()
}

fn pair(at: Point) -> Text { "{at.x.to_fixed(1)} {at.y.to_fixed(1)}" }
