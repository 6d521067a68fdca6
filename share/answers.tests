pub const by_law = Answer.own_reason(Reason { ground: :national_law, words: "The law says so." })

// The desks are called a, b, c and so on.
pub fn lettered(given: [Answer]) -> Answers {
  var answers = Answers()
  for index, answer in given { answers[letter(index)] = answer }
  answers
}

pub fn letter(index: Int) -> Text { "{Char(u8('a' + index))}" }

test "a circle of referrals blocks nothing, and nor does a referral to a desk with no need" {
  expect standing(lettered([:because_of("b"), :because_of("a")])) is :ready
  expect standing(lettered([:because_of("b"), :no_need])) is :ready
}

test "a circle doesn't hide a silent desk or a reason beside it" {
  expect standing(lettered([:because_of("b"), :because_of("a"), :unanswered])) is :waiting
  expect standing(lettered([:because_of("b"), :because_of("a"), by_law])) is :objected
}

test "a reason counts for more than a silence, whichever comes first" {
  expect standing(lettered([:unanswered, by_law])) is :objected
  expect standing(lettered([by_law, :unanswered])) is :objected
}
