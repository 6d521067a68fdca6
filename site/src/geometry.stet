// Points and arrows for the drawings. Each desk is a round seal, and y grows downward.

pub const seal_radius = 50.0
pub const full_turn = 6.283185307179586

// On a crowded map, a desk is a dot with its name beside it.
pub const dot_radius = 6.0

// An arrow's count is written on a disc.
pub const count_radius = 12.0

// The least distance between the centers of two seals.
pub const spacing = 116.0

pub data Point { x: F64, y: F64 }

pub const origin = Point { x: 0.0, y: 0.0 }

pub fn Point.moved(self, angle: F64, length: F64) -> Point {
  Point { x: @x + length * angle.cos(), y: @y + length * angle.sin() }
}

pub fn Point.angle_to(self, other: Point) -> F64 { (other.y - @y).atan2(other.x - @x) }
pub fn Point.distance_to(self, other: Point) -> F64 { (other.x - @x).hypot(other.y - @y) }

fn Point.text(self) -> Text { "{@x.to_fixed(1)} {@y.to_fixed(1)}" }

// The radius at which points that are `angle` apart on a ring are `distance` from each other.
pub fn ring_radius(angle: F64, distance: F64) -> F64 { distance / (2.0 * (angle / 2.0).sin()) }

// `shaft` and `head` are SVG paths. The shaft curves from `start` toward `control`, and on to
// `end`.
pub data Arrow { shaft: Text, head: Text, start: Point, control: Point, end: Point }

// The point that's this part of the way along the shaft, from 0 to 1.
pub fn Arrow.at(self, part: F64) -> Point {
  along(along(@start, @control, part), along(@control, @end, part), part)
}

// An arrow from the edge of one seal to the edge of another. It bows to its left by `bend` times
// its length, so two that go opposite ways don't lie on each other.
pub fn arrow(from: Point, to: Point, bend: F64) -> Arrow {
  curve(from, halfway(from, to).moved(leftward(from, to), bend * from.distance_to(to)), to)
}

// An arrow across a ring round the origin. It dips inward, to clear the seals that it passes.
pub fn chord(from: Point, to: Point) -> Arrow {
  middle = halfway(from, to)
  dip = Point { x: 0.75 * middle.x, y: 0.75 * middle.y }
  curve(from, dip.moved(leftward(from, to), 32.0), to)
}

// An arrow between dots in two columns, which are on either side of the origin. Within a column it
// bows toward the other, and further for a longer way or an upward one, so that none hides another.
pub fn link(from: Point, to: Point) -> Arrow {
  middle = halfway(from, to)
  if from.x != to.x {
    return curve(from, middle.moved(leftward(from, to), 32.0), to, dot_radius)
  }

  length = from.distance_to(to)
  bow = 0.4 + 2.0 * length / (length + 400.0) + if to.y < from.y { 0.3 } else { 0.0 }
  curve(from, Point { x: (1.0 - bow) * middle.x, y: middle.y }, to, dot_radius)
}

fn leftward(from: Point, to: Point) -> F64 { from.angle_to(to) - full_turn / 4.0 }

fn curve(from: Point, control: Point, to: Point, radius: F64 = seal_radius) -> Arrow {
  start = from.moved(from.angle_to(control), radius + 3.0)
  backward = to.angle_to(control)
  tip = to.moved(backward, radius + 4.0)
  end = tip.moved(backward, 10.0)
  Arrow {
    shaft: "M {start.text()} Q {control.text()} {end.text()}",
    head: "M {tip.text()} L {tip.moved(backward - 0.45, 14.0).text()} L {tip.moved(backward + 0.45, 14.0).text()} Z",
    start,
    control,
    end,
  }
}

fn along(a: Point, b: Point, part: F64) -> Point {
  Point { x: a.x + part * (b.x - a.x), y: a.y + part * (b.y - a.y) }
}

fn halfway(a: Point, b: Point) -> Point { along(a, b, 0.5) }

pub data Frame { left: F64, top: F64, width: F64, height: F64 }

// The smallest frame that has a seal at each of these points.
pub fn frame_around(centers: [Point]) -> Frame {
  margin = seal_radius + 6.0
  (xs, ys) = (centers.map(it => it.x), centers.map(it => it.y))
  (left, top) = ((xs.min() else 0.0) - margin, (ys.min() else 0.0) - margin)
  (right, bottom) = ((xs.max() else 0.0) + margin, (ys.max() else 0.0) + margin)
  Frame { left, top, width: right - left, height: bottom - top }
}

test "an arrow runs between the seals' edges, and points at the second" {
  straight = arrow(origin, Point { x: 200.0, y: 0.0 }, 0.0)
  expect straight.shaft == "M 53.0 0.0 Q 100.0 0.0 136.0 0.0"
  expect straight.head.starts_with("M 146.0 0.0 L 133.4")
}

expect frame_around([origin, Point { x: -100.0, y: 20.0 }])
  == Frame { left: -156.0, top: -56.0, width: 212.0, height: 132.0 }
