// Decides where each desk and each count is drawn.
import ../../share/trails { Group }
import ./geometry {
  Arrow, Point, count_radius, full_turn, origin, ring_radius, seal_radius, spacing,
}

// The distance between two seals that have an arrow between them.
const step = 150.0

// The followers of a head form a tree. Each desk that nobody names gets a lane of its own, and any
// other is in the middle of the lanes that lead to it. `depth` counts the referrals to the head.
data Slot { desk: Text, depth: Int, lane: F64 }

// Returns each desk's center, by its id.
pub fn place(group: Group) -> Map<Text, Point> {
  if group.ending is :circle { place_in_ring(group) } else { place_in_columns(group) }
}

// Puts the desks round a ring that has room for arrows inside it.
pub fn place_evenly(desks: [Text]) -> Map<Text, Point> {
  angle = full_turn / F64(max(desks.size, 2))
  radius = max(step, ring_radius(angle, step + 30.0))
  var centers = Map<Text, Point>()
  for index, desk in desks {
    centers[desk] = origin.moved(full_turn / 2.0 + F64(index) * angle, radius)
  }

  centers
}

// Puts the first half of the desks down the left of the origin, and the rest down the right. Each
// is in the middle of its row.
pub fn place_facing(desks: [Text], gap: F64, row_height: F64) -> Map<Text, Point> {
  rows = desks.size.ceil_div(2)
  var centers = Map<Text, Point>()
  for index, desk in desks {
    x = if index < rows { -gap / 2.0 } else { gap / 2.0 }
    centers[desk] = Point { x, y: (F64(index % rows) + 0.5) * row_height }
  }

  centers
}

// Returns where on each arrow its count goes, which is as near the middle as nothing touches it.
// There may be no such place. A count of one isn't written, and four digits wouldn't fit the disc.
pub fn place_counts(counted: [(Arrow, Int)], seals: [Point]) -> List<Point?> {
  shafts = counted.map(((arrow, _)) => List.filled_by(61, n => arrow.at(F64(n) / 60.0)))
  var places = List<Point?>()
  for index, (arrow, count) in counted {
    if count < 2 or count > 999 {
      places.push(none)
      continue
    }

    // Each is a point and how far it reaches, with a margin. A shaft is up to 5 wide, and its head
    // reaches 10 from its end.
    var obstacles = seals.map(center => (center, seal_radius + 2.0))
    obstacles += places.filter_map(place => some((try place, count_radius + 2.0)))
    obstacles += counted.map(((other, _)) => (other.end, 12.0))
    for other, shaft in shafts {
      if other != index { obstacles += shaft.map(point => (point, 5.0)) }
    }

    candidates = [0.5, 0.4, 0.6, 0.3, 0.7, 0.2, 0.8].map(part => arrow.at(part))
    places.push(candidates.first_where(place => {
      obstacles.all(((point, reach)) => place.distance_to(point) > reach + count_radius)
    }))
  }

  places
}

// The head is on the right, so that a chain reads as its sentence does.
fn place_in_columns(group: Group) -> Map<Text, Point> {
  (slots, lanes) = tree(group, group.heads[0])

  // In a wide fan, a short step would have the outer arrows cut through the other seals.
  width = max(step, 0.3 * F64(lanes) * spacing)
  Map.of(slots, slot => (slot.desk, Point { x: -F64(slot.depth) * width, y: slot.lane * spacing }))
}

// The circle runs clockwise from the left, and each of its desks has an equal wedge for those that
// lead to it.
fn place_in_ring(group: Group) -> Map<Text, Point> {
  wedge = full_turn / F64(group.heads.size)
  inner_radius = ring_radius(wedge, step + 10.0)
  var centers = Map<Text, Point>()
  for index, head in group.heads {
    (slots, lanes) = tree(group, head)
    lane_angle = wedge / F64(lanes + 1)
    wedge_start = full_turn / 2.0 + (F64(index) - 0.5) * wedge
    outer_radius = max(inner_radius + step, ring_radius(lane_angle, spacing))
    for slot in slots {
      radius = if slot.depth == 0 {
        inner_radius
      } else {
        outer_radius + F64(slot.depth - 1) * step
      }

      centers[slot.desk] = origin.moved(wedge_start + (slot.lane + 1.0) * lane_angle, radius)
    }
  }

  centers
}

// Returns the slots of `desk` and of all that lead to it, and how many lanes they take.
fn tree(group: Group, desk: Str, depth: Int = 0, first_lane: Int = 0) -> (List<Slot>, Int) {
  var slots = List<Slot>(), lanes = 0
  for follower in group.followers {
    if follower.named != desk { continue }
    (branch, branch_lanes) = tree(group, follower.desk, depth + 1, first_lane + lanes)
    slots.append(branch)
    lanes += branch_lanes
  }

  lanes = max(lanes, 1)
  slots.push(Slot { desk, depth, lane: F64(first_lane) + F64(lanes - 1) / 2.0 })
  (slots, lanes)
}
