// All that a reviewer receives for a quarter. It's stored whole when the quarter is signed, so a
// later change to the arithmetic can't alter it.
import server/store
import ./account { Account }
import ./baseline { Baseline }
import ./calendar { Quarter }
import ./decisions { choices_of, Decision }
import ./forecast { Forecast }
import ./movements { account_for }
import ./review { Review }
import ./triangle { Triangle }

// A saved report is tested against these claims as it's read, so they mustn't use the arithmetic.
pub type Report {
  pub readonly quarter: Quarter,
  pub readonly since: Quarter?,
  pub readonly table: Triangle,
  pub readonly decisions: List<Decision>,
  pub readonly forecast: Forecast,
  pub readonly account: Account,
}
  // The movements end at the total of the years' unpaid claims.
  claim @account.closing == @forecast.years.sum(year => year.unpaid)

  // Whatever was excluded, each year has all of its payments.
  claim @forecast.years.size == @table.rows.size and every i, row in @table.rows {
    @forecast.years[i].year == row.year and row.paid.last() == @forecast.years[i].paid
  }

  // A year on a loss ratio has no more unpaid than it was expected to cost.
  claim every year in @forecast.years {
    if year.expected is some(cost) { year.unpaid <= cost.cents }
  }

pub Report is store.Row

pub spec fn Report.is_of(self, review: Review) -> Bool {
  @table == review.table and @decisions == review.decisions and @forecast == review.forecast
}

pub fn report_on(review: Review, quarter: Quarter, last: Report?) -> Report {
  claim result.account.closing == result.forecast.estimate()
    and result.account.opening == if last is some(before) { before.forecast.estimate() } else { 0 }
  claim result.quarter == quarter and result.since == last?.quarter and result.is_of(review)

  baseline = last.map(before => Baseline {
    table: before.table,
    choices: choices_of(before.decisions),
    estimate: before.forecast.estimate(),
  })

  Report {
    quarter,
    since: last?.quarter,
    table: review.table,
    decisions: review.decisions,
    forecast: review.forecast,
    account: account_for(baseline, review),
  }
}
