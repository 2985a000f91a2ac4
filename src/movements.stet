// Explains the change since the last signed quarter, by turning that quarter into this one a step
// at a time: first the figures, under the old choices, and then each choice.
import ./account { Account, Judgment }
import ./choices { Choices, ratio_subject, Subject }
import ./forecast { Estimate, factors_for, Forecast, project, step_factor, unpaid_on, YearForecast }
import ./growth { steps_of }
import ./review { Review }
import ./triangle { Row, Triangle }

// The last signed quarter.
pub data Baseline { table: Triangle, choices: Choices, estimate: Estimate }

// A book's first quarter has no baseline, and starts from zero.
pub fn account_for(baseline: Baseline?, review: Review) -> Account {
  claim if succeeds {
    result.opening == (baseline?.estimate else 0)
      and result.closing == review.forecast.estimate()
      and result.movements.sum(movement => movement.cents)
        == review.forecast.estimate() - (baseline?.estimate else 0)
  }

  var account = Account(baseline?.estimate else 0)

  // Lapsed choices are still used here, so that one that's made again shows no movement.
  old_choices = baseline?.choices else Choices()
  unjudged = project(review.table, factors_for(review.steps, old_choices))
  if baseline is some(last) { add_old_years(edit account, last, review.table, unjudged) }
  account.move_to(unjudged.estimate(), :new_years)
  add_judgments(edit account, old_choices, unjudged, review)
  account
}

// A year that's in both quarters.
data Continued { before: YearForecast, now: YearForecast }

// Ends at what `unjudged` forecasts for the years that are in both quarters.
fn add_old_years(edit account: Account, last: Baseline, table: Triangle, unjudged: Forecast) {
  claim account.opening == old account.opening

  corrected_table = with_corrections(last.table, table)
  corrected = project(corrected_table, factors_for(steps_of(corrected_table), last.choices))
  account.move_to(corrected.estimate(), :corrections)

  years = corrected.years.filter_map(before => {
    Continued { before, now: try unjudged.years.first_where(now => now.year == before.year) }
  })

  account.move_to(years.sum(year => year.before.unpaid), :dropped_years)
  account.move_to(years.sum(year => unpaid_at_old_cost(year)), :payments)
  account.move_to(
    years.sum(year => unpaid_at_old_factors(year, last.table, corrected)),
    :experience,
  )
  account.move_to(years.sum(year => year.now.unpaid), :new_ratios)
}

// Returns the old table, with the new one's amount in each cell that both have. A year that now
// ends at one of its old cells loses those after it, or taking them out would count as a payment.
fn with_corrections(old_table: Triangle, new_table: Triangle) -> Triangle {
  new_positions = old_table.ages.map(age => new_table.ages.find(age))
  rows = old_table.rows.map(row => {
    new_row = new_table.rows.first_where(other => other.year == row.year) else return row
    var paid = copy row.paid
    latest_age = new_table.ages[new_row.paid.size - 1]
    if old_table.ages.find(latest_age) is some(end) { paid.truncate(end + 1) }
    for at in 0..paid.size {
      if new_positions[at] is some(new_at) and new_at < new_row.paid.size {
        paid[at] = new_row.paid[new_at]
      }
    }

    Row { year: row.year, paid }
  })

  Triangle { ages: old_table.ages, rows }
}

// What would be left to pay if the year's forecast cost hadn't changed.
fn unpaid_at_old_cost(year: Continued) -> Int { year.before.ultimate() - year.now.paid }

// What the old factors make of the year's new payments. Past the old table's end they're its tail,
// and they say nothing about any other age that it didn't have.
fn unpaid_at_old_factors(year: Continued, old_table: Triangle, corrected: Forecast) -> Int {
  age = min(year.now.age, old_table.ages[old_table.ages.size - 1])
  at = old_table.ages.find(age) else return unpaid_at_old_cost(year)
  unpaid_on(year.now.paid, corrected.to_ultimate[at])
}

// Changes the choices in the order that they're asked for: ratios, averages, and then the tail.
fn add_judgments(edit account: Account, old_choices: Choices, unjudged: Forecast, review: Review) {
  claim account.opening == old account.opening
  claim if succeeds { account.closing == review.forecast.estimate() }

  var choices = copy old_choices, factors = copy unjudged.factors
  for at, step in review.steps {
    for ratio in step.ratios {
      change = judgment_on(ratio_subject(ratio.year, step.span), old_choices, review)
      if change.before == change.after { continue }

      choices[change.subject] = change.after else :keep
      factors[at] = step_factor(step, choices)
      account.move_to(project(review.table, copy factors).estimate(), :judgment(change))
    }
  }

  for at, step in review.steps {
    factors[at] = review.forecast.factors[at]
    change = judgment_on(:average(step.span), old_choices, review)
    account.move_to(project(review.table, copy factors).estimate(), :judgment(change))
  }

  // The tail is now the only factor that isn't this quarter's.
  account.move_to(review.forecast.estimate(), :judgment(judgment_on(:tail, old_choices, review)))
}

fn judgment_on(subject: Subject, old_choices: Choices, review: Review) -> Judgment {
  Judgment { subject, before: old_choices.get(subject), after: review.choices.get(subject) }
}
