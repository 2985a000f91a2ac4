// A table, with the decisions that apply to it.
import ./choices { Choices, Subject }
import ./decisions { choices_of, Decision, figures_for, is_in }
import ./forecast { factors_for, Forecast, project }
import ./growth { Step, steps_of }
import ./triangle { Triangle }

// `lapsed` has the decisions whose figures have changed. They no longer affect the forecast.
pub type Review {
  pub readonly table: Triangle,
  pub readonly steps: List<Step>,
  pub readonly decisions: List<Decision>,
  pub readonly lapsed: List<Decision>,
  pub readonly choices: Choices,
  pub readonly forecast: Forecast,
}
  // A decision stands only while the figures that it concerned are unchanged.
  claim every decision in @decisions { figures_for(@table, decision.subject) == decision.figures }

  // No decision rests on an amount that the table doesn't have.
  claim every decision in @decisions {
    every figure in decision.figures { is_in(@table, figure) }
  }

  // Only a decision that stands can reach the forecast.
  claim every subject, choice in @choices {
    any decision in @decisions { decision.subject == subject and decision.choice == choice }
  }

// `history` is oldest first, and a later decision replaces an earlier one on the same subject.
pub fn Review.new(take table: Triangle, history: [Decision]) -> Review {
  claim if succeeds { result.table == old table }

  latest = latest_on_each_subject(history)
  decisions = latest.filter(decision => decision.stands_in(table))
  lapsed = latest.filter(decision => not decision.stands_in(table))
  steps = steps_of(table)
  choices = choices_of(decisions)
  forecast = project(table, factors_for(steps, choices))
  Review { table, steps, decisions, lapsed, choices, forecast }
}

fn latest_on_each_subject(history: [Decision]) -> List<Decision> {
  var latest = Map<Subject, Decision>()
  for decision in history { latest[decision.subject] = decision }
  latest.values()
}
