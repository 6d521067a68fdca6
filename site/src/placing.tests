import ../../share/trails { drawn_answers, groups }

test "every desk of a group is placed, and no two seals touch" (choices: List<u8>) {
  for group in groups(drawn_answers(choices)) {
    centers = place(group)
    expect centers.keys().sorted() == (group.heads + group.followers.map(it => it.desk)).sorted()
    for desk, center in centers {
      for other, other_center in centers {
        expect desk == other or center.distance_to(other_center) > 2.0 * geometry.seal_radius
      }
    }
  }
}
