// The last part of an account, which changes last quarter's choices into this quarter's.
import ./account { Account, Judgment }
import ./choices { Choices, ratio_subject, Subject, year_subject }
import ./decisions { has_subject }
import ./forecast { estimate_by, step_factor, tail_factor, unpaid_in }
import ./growth { Factor, Step, TooLarge }
import ./review { ratio_is_in_a_step, Review }
import ./triangle { Row }

// Whether the account lists the change in `subject`'s choice, if there was one.
pub spec fn tells_of(
  account: Account,
  subject: Subject,
  old_choices: Choices,
  choices: Choices,
) -> Bool {
  (before, after) = (old_choices.get(subject), choices.get(subject))
  before == after or account.lists(Judgment { subject, before, after })
}

// Changes the choices in the order that they're asked for: ratios, averages, the tail and then
// years. `factors` are the new table's under the old choices, ending with what's left of the tail.
pub fn add_judgments(
  edit account: Account,
  old_choices: Choices,
  take factors: List<Factor>,
  review: Review,
) {
  claim account.opening == old account.opening
  claim account.payments() == (old account).payments()
  claim account.closing == review.forecast.estimate()
  claim account.keeps_listing(old account)
  claim every subject: Subject {
    if is_subject_of(review, subject) { tells_of(account, subject, old_choices, review.choices) }
  }

  add_ratios(edit account, old_choices, edit factors, review)
  add_averages(edit account, old_choices, edit factors, review)
  add_tail_and_years(edit account, old_choices, factors[review.steps.size], review)
}

fn add_ratios(edit account: Account, old_choices: Choices, edit factors: [Factor], review: Review) {
  claim account.opening == old account.opening
  claim account.payments() == (old account).payments()
  claim account.keeps_listing(old account)
  claim tells_of_ratios(account, review.steps, old_choices, review.choices)

  var choices = copy old_choices
  for at, step in review.steps {
    for done, ratio in step.ratios {
      // The loop keeps what's already listed, and has told of every ratio that it has passed.
      invariant account.keeps_listing(old account)
      invariant tells_of_ratios(account, review.steps[..at], old_choices, review.choices)
      invariant every i in 0..done {
        tells_of(
          account,
          ratio_subject(step.ratios[i].year, step.span),
          old_choices,
          review.choices,
        )
      }

      change = judgment_on(ratio_subject(ratio.year, step.span), old_choices, review)
      if change.before == change.after { continue }

      choices[change.subject] = change.after else :keep
      factors[at] = step_factor(step, choices)
      account.add_step(estimate_by(review.table, factors, old_choices), :judgment(change))
    }
  }
}

fn add_averages(
  edit account: Account,
  old_choices: Choices,
  edit factors: [Factor],
  review: Review,
) {
  claim account.opening == old account.opening
  claim account.payments() == (old account).payments()
  claim account.keeps_listing(old account)
  claim every step in review.steps {
    tells_of(account, :average(step.span), old_choices, review.choices)
  }

  for at, step in review.steps {
    invariant every i in 0..at {
      tells_of(account, :average(review.steps[i].span), old_choices, review.choices)
    }

    factors[at] = review.forecast.factors[at]
    change = judgment_on(:average(step.span), old_choices, review)
    account.add_step(estimate_by(review.table, factors, old_choices), :judgment(change))
  }
}

// The tail is by now the only factor that isn't this quarter's. Once it's changed, only the years'
// methods are left.
fn add_tail_and_years(
  edit account: Account,
  old_choices: Choices,
  tail_left: Factor,
  review: Review,
) {
  claim account.opening == old account.opening
  claim account.payments() == (old account).payments()
  claim account.closing == review.forecast.estimate()
  claim account.keeps_listing(old account)
  claim tells_of(account, :tail, old_choices, review.choices)
  claim every row in review.table.rows {
    if row.premium is not none {
      tells_of(account, year_subject(row.year), old_choices, review.choices)
    }
  }

  years = review.table.rows.filter(row => row.premium is not none)
  tail = tail_judgment(old_choices, tail_left, review)
  account.add_step(estimate_with_old_methods(years, old_choices, review), :judgment(tail))

  for done, row in years {
    invariant every i in 0..done {
      tells_of(account, year_subject(years[i].year), old_choices, review.choices)
    }

    invariant if done == years.size { account.closing == review.forecast.estimate() }

    estimate = estimate_with_old_methods(years[done + 1..], old_choices, review)
    account.add_step(estimate, :judgment(judgment_on(year_subject(row.year), old_choices, review)))
  }
}

// This quarter's estimate, if these `years` were still on last quarter's methods.
fn estimate_with_old_methods(years: [Row], old_choices: Choices, review: Review) -> Int? {
  growth = review.forecast.to_ultimate
  difference = years.sum(row => {
    unpaid_in(row, growth, old_choices) - unpaid_in(row, growth, review.choices)
  }) catch TooLarge {
    return none
  }

  review.forecast.estimate() + difference
}

fn judgment_on(subject: Subject, old_choices: Choices, review: Review) -> Judgment {
  Judgment { subject, before: old_choices.get(subject), after: review.choices.get(subject) }
}

// It says what was left of the old tail only if some was used up.
fn tail_judgment(old_choices: Choices, left: Factor, review: Review) -> Judgment {
  tail_left: Factor? = if left < tail_factor(old_choices) { left } else { none }
  Judgment { ..judgment_on(:tail, old_choices, review), tail_left }
}

spec fn tells_of_ratios(
  account: Account,
  steps: [Step],
  old_choices: Choices,
  choices: Choices,
) -> Bool {
  every step in steps {
    every ratio in step.ratios {
      tells_of(account, ratio_subject(ratio.year, step.span), old_choices, choices)
    }
  }
}

pub spec fn is_subject_of(review: Review, subject: Subject) -> Bool {
  match subject {
    :ratio(_) => any step in review.steps {
      any ratio in step.ratios { ratio_subject(ratio.year, step.span) == subject }
    }
    :average(span) => any step in review.steps { step.span == span }
    :tail => true
    :year(id) => any row in review.table.rows { row.year == id.year and row.premium is not none }
  }
}

pub proof fn steps_have_subject(review: Review, subject: Subject) {
  claim if has_subject(review.table, subject) {
    is_subject_of(review, subject)
  } else {
    not review.choices.has(subject)
  }

  if subject is :ratio(id) and has_subject(review.table, subject) { ratio_is_in_a_step(review, id) }
}
