const refund = Details {
  title: "Refund",
  note: "Blue paper",
  yearly_count: 1_800,
  answer_by: time.Date.of(2099, 3, 1),
}

test "a filled cell replaces what's saved, even with 0, and the title keeps its spelling" {
  correction = between(refund, Details { title: "REFUND", note: "Blue paper", yearly_count: 0 })
  expect correction == Correction { yearly_count: Change { was: 1_800, now: 0 } }
  expect correction.applied_to(refund) == Details { ..refund, yearly_count: 0 }
}

test "a form with no details gains them all" {
  bare = Details { title: "Refund" }
  expect between(bare, refund).applied_to(bare) == refund
}

expect between(refund, each(copy refund, Details { title: "refund" })).is_empty()
