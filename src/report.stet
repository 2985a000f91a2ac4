// All that a reviewer receives for a quarter. It's stored whole when the quarter is signed, so a
// later change to the arithmetic can't alter it.
import ./account { Account }
import ./calendar { Quarter }
import ./decisions { choices_of, Decision }
import ./forecast { Forecast }
import ./movements { account_for, Baseline }
import ./review { Review }
import ./triangle { Triangle }

pub data Report {
  quarter: Quarter,
  since: Quarter?,
  table: Triangle,
  decisions: List<Decision>,
  forecast: Forecast,
  account: Account,
}

pub fn report_on(review: Review, quarter: Quarter, last: Report?) -> Report {
  claim if succeeds {
    result.account.closing == result.forecast.estimate()
      and result.account.opening
        == if last is some(before) { before.forecast.estimate() } else { 0 }
  }

  baseline = last.map(before => Baseline {
    table: before.table,
    choices: choices_of(before.decisions),
    estimate: before.forecast.estimate(),
  })

  Report {
    quarter,
    since: last?.quarter,
    table: review.table,
    decisions: review.decisions,
    forecast: review.forecast,
    account: account_for(baseline, review),
  }
}
