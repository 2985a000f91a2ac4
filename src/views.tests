import ./report { report_on }
import ./samples { decide, first_span, table_2025 }

fn sample_review() -> Review {
  Review(table_2025(), [decide(table_2025(), ratio_subject(2023, first_span), :exclude)])
}

fn signed_with(steps: List<RatedStep>?) -> Signed {
  report = report_on(sample_review(), "2025Q4", none)
  Signed { report, steps, loaded_by: "al", signature: Signature { by: "ann", at: Moment.epoch() } }
}

test "a signed worksheet keeps ratios that today's arithmetic wouldn't give" {
  var steps = rated_steps(sample_review().steps)
  steps[0].ratios[3].factor = 2.999_999
  steps[0].ratios[3].oddity = none
  expect signed_worksheet(signed_with(steps)).steps[0].ratios[3]
    == RatioView { year: 2023, ratio: 2.999_999, unusual: none, choice: :exclude }
}

test "a quarter that the first release signed still has its worksheet" {
  expect signed_worksheet(signed_with(none)) == draft_worksheet(sample_review())
}

// Only its movements and its two estimates agree with each other.
fn report_moving_by(amounts: [Int]) -> ReportView {
  var account = Account(0)
  for cents in amounts {
    change = Judgment { subject: :tail, before: none, after: :factor(1) }
    account.move_to(account.closing + cents, :judgment(change))
  }

  sample = report_view(signed_with(none).report, "al", none)
  ReportView { ..sample, estimate_cents: account.closing, movements: movement_views(account) }
}

test "a shorter report keeps each movement of the given size or more, up or down" {
  full = report_moving_by([100, 99, 0, -100, -99, 101])
  movements = [full.movements[0], full.movements[3], full.movements[5]]
  expect shortened(full, 100)
    == ReportView { ..full, movements, min_cents: 100, hidden_movements: 3 }
  expect shortened(full, 0) == ReportView { ..full, min_cents: 0, hidden_movements: 0 }
}

test "small movements that don't cancel out are listed last, as one total" {
  full = report_moving_by([30, 500, -70, 0, 200])
  total = MovementView {
    cause: "small_movements",
    description: "This is the total of the smaller movements, which were left out.",
    amount_cents: -40,
    estimate_cents: 660,
    judgment: none,
  }

  short = shortened(full, 100)
  expect short.movements == [full.movements[1], full.movements[4], total]
  expect short.hidden_movements == 3
  expect shortened(full, 501).movements == [MovementView { ..total, amount_cents: 660 }]
}

test "small movements all stay just if their total is too large for one amount" {
  min_cents = 1_000_000_000_000_000
  small = min_cents - 1
  rises = List.filled(5_000, small) + [-5_000 * small] + List.filled(5_000, small)
  full = report_moving_by(rises)
  expect shortened(full, min_cents) == ReportView { ..full, min_cents, hidden_movements: 0 }

  // This total fits, though it doesn't on the way.
  short = shortened(report_moving_by(rises + List.filled(1_000, -small)), min_cents)
  expect short.movements.map(it => it.amount_cents) == [-5_000 * small, 9_000 * small]
  expect short.hidden_movements == 11_000
}
