import ./report { report_on }
import ./samples { decide, first_span, table_2025 }

fn sample_review() -> Review {
  Review(table_2025(), [decide(table_2025(), ratio_subject(2023, first_span), :exclude)])
}

fn signed_with(steps: List<RatedStep>?) -> Signed {
  report = report_on(sample_review(), "2025Q4", none)
  Signed { report, steps, loaded_by: "al", signature: Signature { by: "ann", at: Moment.epoch() } }
}

test "a signed worksheet keeps ratios that today's arithmetic wouldn't give" {
  var steps = sample_review().steps.map(step => step.rated())
  steps[0].ratios[3].factor = 2.999_999
  steps[0].ratios[3].oddity = none
  expect signed_worksheet(signed_with(steps)).steps[0].ratios[3]
    == RatioView { year: 2023, ratio: 2.999_999, unusual: none, choice: :exclude }
}

test "a quarter that the first release signed still has its worksheet" {
  expect signed_worksheet(signed_with(none)) == draft_worksheet(sample_review())
}
