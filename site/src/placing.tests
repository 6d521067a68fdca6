import ../../share/answers { Answer, lettered }
import ../../share/trails { drawn_answers, groups }

test "every desk of a group is placed, and no two seals touch" (choices: List<u8>) {
  for group in groups(drawn_answers(choices)) {
    centers = place(group)
    expect centers.keys().sorted() == (group.heads + group.followers.map(it => it.desk)).sorted()
    for desk, center in centers {
      for other, other_center in centers {
        expect desk == other or center.distance_to(other_center) > 2.0 * geometry.seal_radius
      }
    }
  }
}

fn expect_clear_arrows(group: Group) {
  centers = place(group)
  for follower in group.followers {
    (some(from), some(to)) =
      (centers.get(follower.desk), centers.get(follower.named)) else panic("each desk is placed")
    for part in 0..50 {
      point = from.moved(from.angle_to(to), from.distance_to(to) * F64(part) / 50.0)
      for desk, center in centers {
        is_own = desk == follower.desk or desk == follower.named
        expect is_own or point.distance_to(center) > geometry.seal_radius
      }
    }
  }
}

test "no follower's arrow cuts through another seal" (choices: List<u8>) {
  for group in groups(drawn_answers(choices)) { expect_clear_arrows(group) }
}

test "nor does one when every desk names the same one" {
  first: List<Answer> = [each(Answer.no_need, Answer.because_of("b"))]
  answers = lettered(first + List.filled(each(1..20), Answer.because_of("a")))
  expect_clear_arrows(groups(answers)[0])
}
