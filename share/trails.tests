import ./answers { Answer, by_law, letter, lettered }

test "a chain is followed to whatever its last desk says" {
  (last, ending) = each((by_law, Ending.reason), (:no_need, :no_need), (:unanswered, :silence))
  answers = lettered([:because_of("b"), :because_of("c"), last])
  expect follow(answers, "a") == Trail { desks: ["a", "b", "c"], ending }
}

test "a desk that leads into a circle isn't part of it" {
  answers = lettered([:because_of("d"), :because_of("d"), :because_of("b"), :because_of("c")])
  expect groups(answers) == [
    Group {
      ending: :circle,
      heads: ["d", "c", "b"],
      followers: [Referral { desk: "a", named: "d" }],
    },
  ]
}

test "two circles are kept apart, and a reason comes before them" {
  answers =
    lettered([:because_of("b"), :because_of("a"), :because_of("d"), :because_of("c"), by_law])
  expect groups(answers).map(group => group.heads.join("")) == ["e", "ab", "cd"]
}

// Up to 20 desks, of which most refer to another, so that long chains and circles are common.
pub fn drawn_answers(choices: [u8]) -> Answers {
  count = min(choices.size, 20)
  lettered(List.filled_by(count, desk => drawn_answer(desk, choices[desk] % (count + 2), count)))
}

fn drawn_answer(desk: Int, choice: Int, count: Int) -> Answer {
  if choice == desk { return :no_need }
  if choice < count { return :because_of(letter(choice)) }
  if choice == count { by_law } else { :unanswered }
}

// The plain way to follow a trail: after a step for each desk, it has stopped or is going round.
fn walk(answers: Answers, start: Str) -> Text {
  var desk: Text = start
  for _ in 0..answers.size {
    if answers.get(desk) is some(:because_of(named)) { desk = named }
  }

  desk
}

test "each desk is in just one group, which is where a plain walk from it ends" (
  choices: List<u8>,
) {
  answers = drawn_answers(choices)
  var grouped = List<Text>()
  for group in groups(answers) {
    for desk in group.heads + group.followers.map(it => it.desk) {
      grouped.push(desk)
      last = walk(answers, desk)
      expect group.heads.has(last)
      expect group.ending == match answers.get(last) {
        some(:because_of(_)) => Ending.circle
        some(:own_reason(_)) => :reason
        some(:no_need) => :no_need
        else => :silence
      }
    }
  }

  expect grouped.sorted() == answers.keys()
}
