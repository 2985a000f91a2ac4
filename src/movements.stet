// Explains the change since the last signed quarter, by turning that quarter into this one a step
// at a time. First come the old years' figures, under the old choices (old_years.stet), then the
// new years, and then each choice (judgments.stet).
//
// Nobody chose the tables and choices in between, so any of them may be too large to forecast.
import ./account { Account }
import ./baseline { Baseline }
import ./choices { Choices, Subject }
import ./corrections { no_year_has_aged, paid_since, with_corrections }
import ./forecast { estimate_by, factors_for }
import ./judgments { add_judgments, steps_have_subject, tells_of }
import ./old_years { add_old_years }
import ./review { Review }

// A book's first quarter has no baseline, and starts from zero.
pub fn account_for(baseline: Baseline?, review: Review) -> Account {
  // A table that can be forecast always has an account, whatever was signed before it.
  claim succeeds

  claim result.opening == (baseline?.estimate else 0)
    and result.closing == review.forecast.estimate()
    and result.movements.sum(movement => movement.cents)
      == review.forecast.estimate() - (baseline?.estimate else 0)

  // What's listed as payments is the money that was paid, whatever was decided in either quarter.
  claim result.payments()
    == if baseline is some(last) {
      -paid_since(with_corrections(last.table, review.table), review.table)
    } else {
      0
    }

  // Only time brings payments, however the table is laid out.
  claim if baseline is some(last) and no_year_has_aged(last.table, review.table) {
    result.payments() == 0
  }

  // The reviewer is told of every choice that was made, changed or lost.
  claim every subject: Subject {
    tells_of(result, subject, baseline?.choices else Choices(), review.choices)
  }

  var account = Account(baseline?.estimate else 0)

  // Lapsed choices are still used here, so that one that's made again shows no movement.
  old_choices = baseline?.choices else Choices()
  factors = baseline?.factors_in(review) else factors_for(review.steps, old_choices)
  if baseline is some(last) { add_old_years(edit account, last, factors, review) }

  account.add_step(estimate_by(review.table, factors, old_choices), :new_years)
  add_judgments(edit account, old_choices, factors, review)
  prove every subject: Subject { tells_of(account, subject, old_choices, review.choices) } by {
    steps_have_subject(review, subject)
  }

  account
}
