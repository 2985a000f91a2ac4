import ./samples { first_span }

test "a changed choice and a lapsed one each say what it was" {
  changed = Judgment { subject: :tail, before: :factor(1.05), after: :factor(1) }
  expect judgment_text(changed)
    == "For growth after the last age, the actuary chose a factor of 1. The last choice was a factor of 1.05."

  lapsed = Judgment { subject: :average(first_span), before: :average(:median), after: none }
  expect judgment_text(lapsed)
    == "For growth from 12 to 24 months, the last choice has lapsed. It was the median."
}

test "a tail that was partly used up says what was left" {
  used = Judgment { subject: :tail, before: :factor(1.1), after: :factor(1), tail_left: 1.047_619 }
  expect judgment_text(used).ends_with(
    "The last choice was a factor of 1.1. After the growth at the table's new ages, what was left of it was a factor of 1.047619."
  )
}
