// The first part of an account, which brings last quarter's years up to date under last quarter's
// choices.
import ./account { Account, Judgment }
import ./baseline { Baseline }
import ./choices { Choices, Subject }
import ./corrections { no_year_has_aged, paid_in_year_since, paid_since, with_corrections }
import ./decisions { has_subject }
import ./forecast {
  expected_cost, factors_for, project, running_products, step_factor, unpaid_by_method, unpaid_in,
}
import ./growth { Factor, steps_of, TooLarge }
import ./review { Review }
import ./triangle { Row, Triangle }

// Ends at what the old choices forecast, on the new table, for the years that are in both quarters.
// `factors` are the new table's, under those choices.
pub fn add_old_years(edit account: Account, last: Baseline, factors: [Factor], review: Review) {
  claim account.opening == old account.opening
  claim account.payments()
    == (old account).payments()
      - paid_since(with_corrections(last.table, review.table), review.table)
  claim if no_year_has_aged(last.table, review.table) {
    account.payments() == (old account).payments()
  }

  claim tells_of_lost(account, last.choices, review.table)

  table = review.table
  corrected = with_corrections(last.table, table)
  var years = List<Continued>()
  for i, before in corrected.rows {
    invariant years.sum(year => year.paid_since())
      == corrected.rows[..i].sum(row => paid_in_year_since(row, table))

    now = table.rows.first_where(row => row.year == before.year) else continue
    years.push(Continued { before, now, place: place_of(now, last, review) })
  }

  old_growth = growth_ahead(corrected, last.choices)
  account.add_step(unpaid_of(corrected.rows, old_growth, last.choices), :corrections)
  remaining = years.map(year => year.before)
  account.add_step(unpaid_of(remaining, old_growth, last.choices), :dropped_years)
  account.move_to(account.closing - years.sum(year => year.paid_since()), :payments)
  account.add_step(unpaid_at_old_factors(years, old_growth, last.choices), :experience)
  add_lost_choices(edit account, last.choices, corrected, table, years)

  new_growth: List<Factor>? = running_products(factors) catch TooLarge { none }
  at_old_premiums = years.map(year => year.at_old_premium())
  account.add_step(unpaid_of(at_old_premiums, new_growth, last.choices), :new_ratios)
  account.add_step(unpaid_of(years.map(year => year.now), new_growth, last.choices), :premiums)
}

// Where a year's present age falls in the old table. That table's factors say nothing about an age
// that it didn't have, unless it's past the end, where what's left of the tail is still to come.
type Place = in_column(Size) | between_ages | past_the_end(tail_left: Factor)

fn place_of(now: Row, last: Baseline, review: Review) -> Place {
  at = now.paid.size - 1
  age = review.table.ages[at]
  if age > last.table.last_age() { return :past_the_end(last.tail_left_at(at, review)) }
  :in_column(last.table.ages.find(age) else return :between_ages)
}

// A year that's in both quarters.
data Continued { before: Row, now: Row, place: Place }

fn Continued.paid_since(self) -> Int { @now.paid_to_date() - @before.paid_to_date() }

// A year that no longer has a premium has lost its choice, and follows the chain ladder.
fn Continued.at_old_premium(self) -> Row {
  if @now.premium is none { @now } else { Row { ..@now, premium: @before.premium } }
}

// What the old table's growth makes of the year's new payments, at its old premium. At an age that
// it says nothing about, the year's forecast cost is unchanged.
fn Continued.unpaid_by(self, to_ultimate: [Factor], choices: Choices) -> Int {
  growth = match @place {
    :in_column(at) => to_ultimate[at]
    :past_the_end(tail_left) => tail_left
    :between_ages => return unpaid_in(@before, to_ultimate, choices) - @paid_since()
  }

  expected = expected_cost(@before.year, @before.premium, choices)
  unpaid_by_method(@now.paid_to_date(), expected, growth)
}

fn growth_ahead(table: Triangle, choices: Choices) -> List<Factor>? {
  running_products(factors_for(steps_of(table), choices)) catch TooLarge { return none }
}

// Only these years have to fit, so a dropped year or a new one doesn't hide the others' movements.
fn unpaid_of(rows: [Row], to_ultimate: List<Factor>?, choices: Choices) -> Int? {
  growth = try to_ultimate
  rows.sum(row => unpaid_in(row, growth, choices)) catch TooLarge { return none }
}

fn unpaid_at_old_factors(years: [Continued], to_ultimate: List<Factor>?, choices: Choices) -> Int? {
  growth = try to_ultimate
  years.sum(year => year.unpaid_by(growth, choices)) catch TooLarge { return none }
}

spec fn tells_of_lost(account: Account, old_choices: Choices, table: Triangle) -> Bool {
  every subject: Subject {
    if old_choices.has(subject) and not has_subject(table, subject) {
      account.lists(Judgment { subject, before: old_choices.get(subject), after: none })
    }
  }
}

// Takes away each old choice whose subject `table` no longer has. Its worth can only be measured on
// the old table. Averages go before ratios, so that this mirrors `add_judgments`, and years go
// last.
fn add_lost_choices(
  edit account: Account,
  old_choices: Choices,
  old_table: Triangle,
  table: Triangle,
  years: [Continued],
) {
  claim account.opening == old account.opening
  claim account.payments() == (old account).payments()
  claim tells_of_lost(account, old_choices, table)

  var lost = old_choices.keys().filter(subject => not has_subject(table, subject))
  lost.sort_by(
    subject => (
      subject is :year(_),
      subject is :ratio(_),
      subject.span()?.from else 0,
      subject.claims_year() else 0,
    )
  )

  estimates = estimates_without(lost, old_choices, old_table, table, years)
  for done, subject in lost {
    invariant every i in 0..done {
      account.lists(Judgment { subject: lost[i], before: old_choices.get(lost[i]), after: none })
    }

    change = Judgment { subject, before: old_choices.get(subject), after: none }
    account.add_step(estimates[done], :judgment(change))
  }
}

// The estimate after each of the `lost` choices is taken away, in turn.
fn estimates_without(
  lost: [Subject],
  old_choices: Choices,
  old_table: Triangle,
  table: Triangle,
  years: [Continued],
) -> List<Int?> {
  steps = steps_of(old_table) catch TooLarge { return lost.map(_ => none) }
  var choices = copy old_choices, factors = factors_for(steps, old_choices)
  lost.map(subject => {
    // A dropped year's ratio doesn't come back into the average, nor its forecast into the
    // estimate, so its choices move nothing.
    is_dropped = subject.claims_year() is some(year) and not table.rows.any(row => row.year == year)
    if not is_dropped { _ = choices.swap_remove(subject) }

    if subject.span() is some(span) {
      at = steps.find_where(step => step.span == span)
        else panic("a signed decision is about its own table")
      factors[at] = step_factor(steps[at], choices)
    }

    forecast = project(old_table, copy factors, choices) catch TooLarge { return none }
    unpaid_at_old_factors(years, forecast.to_ultimate, choices)
  })
}
