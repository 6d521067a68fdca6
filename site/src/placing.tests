import ../../share/answers { Answer, lettered }
import ../../share/trails { drawn_answers, groups }

test "every desk of a group is placed, and no two seals touch" (choices: List<u8>) {
  for group in groups(drawn_answers(choices)) {
    centers = place(group)
    expect centers.keys().sorted() == (group.heads + group.followers.map(it => it.desk)).sorted()
    for desk, center in centers {
      for other, other_center in centers {
        expect desk == other or center.distance_to(other_center) > 2.0 * geometry.seal_radius
      }
    }
  }
}

fn expect_clear_arrows(group: Group) {
  centers = place(group)
  for follower in group.followers {
    (some(from), some(to)) =
      (centers.get(follower.desk), centers.get(follower.named)) else panic("each desk is placed")
    for part in 0..50 {
      point = from.moved(from.angle_to(to), from.distance_to(to) * F64(part) / 50.0)
      for desk, center in centers {
        is_own = desk == follower.desk or desk == follower.named
        expect is_own or point.distance_to(center) > geometry.seal_radius
      }
    }
  }
}

test "no follower's arrow cuts through another seal" (choices: List<u8>) {
  for group in groups(drawn_answers(choices)) { expect_clear_arrows(group) }
}

test "nor does one when every desk names the same one" {
  first: List<Answer> = [each(Answer.no_need, Answer.because_of("b"))]
  answers = lettered(first + List.filled(each(1..20), Answer.because_of("a")))
  expect_clear_arrows(groups(answers)[0])
}

// The points of an SVG path, as the page is given them.
fn points_of(path: Str) -> List<Point> {
  numbers = path.split(' ').list().filter_map(word => word.to_float())
  numbers.chunks(2).map(pair => Point { x: pair[0], y: pair[1] })
}

// Each pair is of a desk and the one that it names. Returns how many counts are drawn.
fn expect_clear_counts(desks: Int, pairs: [(Int, Int)]) -> Int {
  seals = place_evenly(List.filled_by(desks, n => "{n}")).values()
  arrows = Set.of(pairs)
    .keys()
    .filter(((a, b)) => a != b)
    .map(((a, b)) => geometry.chord(seals[a], seals[b]))
  places = place_counts(arrows.map(arrow => (arrow, 4)), seals)
  for index, found in places {
    place = found else continue
    expect seals.all(seal => place.distance_to(seal) > 62.0)
    for other, arrow in arrows {
      expect points_of(arrow.head).all(corner => place.distance_to(corner) > 12.0)
      if other == index { continue }
      if places[other] is some(rival) { expect place.distance_to(rival) > 24.0 }

      [a, b, c] = points_of(arrow.shaft) else panic("a shaft is one curve")
      for thousandth in 0..=1_000 by 4 {
        (t, u) = (F64(thousandth) / 1_000.0, 1.0 - F64(thousandth) / 1_000.0)
        on_shaft = Point {
          x: u * u * a.x + 2.0 * u * t * b.x + t * t * c.x,
          y: u * u * a.y + 2.0 * u * t * b.y + t * t * c.y,
        }

        expect place.distance_to(on_shaft) > 14.5
      }
    }
  }

  places.count(place => place is not none)
}

test "no count on a ring is touched by a seal, another arrow or another count" (
  size: u8,
  pairs: List<(u8, u8)>,
) {
  desks = 2 + Int(size) % 9
  _ = expect_clear_counts(desks, pairs.map(((a, b)) => (Int(a) % desks, Int(b) % desks)))
}

test "eight arrows to one desk all have their counts, and a full ring leaves some out" {
  named = each(0..9)
  expect expect_clear_counts(9, List.filled_by(9, desk => (desk, named))) == 8
  expect expect_clear_counts(10, List.filled_by(100, n => (n / 10, n % 10))) < 90
}

test "a count is written if it's over one, and fits its disc" {
  arrow = geometry.arrow(origin, Point { x: 300.0, y: 0.0 }, 0.0)
  expect [1, 2, 999, 1_000].map(count => place_counts([(arrow, count)], [])[0] is not none)
    == [false, true, true, false]
}
