// A table, with the decisions that apply to it.
import ./choices { Choices, Subject }
import ./decisions { choices_of, Decision, figures_for, has_one_each, is_in }
import ./forecast { factors_for, follows, Forecast, project }
import ./growth { are_steps_of, Step, steps_of }
import ./triangle { Triangle }

// `lapsed` has the decisions whose figures have changed. They no longer affect the forecast.
pub type Review {
  pub readonly table: Triangle,
  pub readonly steps: List<Step>,
  pub readonly decisions: List<Decision>,
  pub readonly lapsed: List<Decision>,
  pub readonly choices: Choices,
  pub readonly forecast: Forecast,
}
  // A decision stands only while the figures that it concerned are unchanged.
  claim every decision in @decisions { figures_for(@table, decision.subject) == decision.figures }

  // No decision rests on an amount that the table doesn't have.
  claim every decision in @decisions {
    every figure in decision.figures { is_in(@table, figure) }
  }

  // Only a decision that stands can reach the forecast.
  claim every subject, choice in @choices {
    any decision in @decisions { decision.subject == subject and decision.choice == choice }
  }

  // Each decision that stands is followed, and none that has lapsed is.
  claim every decision in @decisions { @choices.get(decision.subject) == decision.choice }
  claim every decision in @lapsed { not @choices.has(decision.subject) }

  // The estimate comes from the table's ratios and those choices, and nothing else.
  claim are_steps_of(@steps, @table)
  claim follows(@forecast.factors, @steps, @choices) and @forecast.grows_from(@table)

  // Whatever has been excluded, the forecast has all of each year's payments, and adds to them.
  claim @forecast.years.size == @table.rows.size and every i in 0..@table.rows.size {
    @table.rows[i].year == @forecast.years[i].year
      and @table.rows[i].paid.last() == @forecast.years[i].paid
      and @forecast.years[i].unpaid >= 0
  }

// `history` is oldest first, and a later decision replaces an earlier one on the same subject.
pub fn Review.new(take table: Triangle, history: [Decision]) -> Review {
  claim if succeeds { result.table == old table }

  // The latest decision on a subject does stand, if its figures are unchanged.
  claim if succeeds {
    every i in 0..history.size {
      if is_latest(history, i)
          and figures_for(old table, history[i].subject) == history[i].figures {
        result.decisions.has(history[i])
      }
    }
  }

  // Otherwise it has lapsed, and no earlier decision takes its place.
  claim if succeeds {
    every i in 0..history.size {
      if is_latest(history, i)
          and figures_for(old table, history[i].subject) != history[i].figures {
        result.lapsed.has(history[i])
      }
    }
  }

  // No decision is made up.
  claim if succeeds {
    every decision in result.decisions { history.has(decision) }
  }

  latest = latest_on_each_subject(history)
  decisions = latest.filter(decision => decision.stands_in(table))
  lapsed = latest.filter(decision => not decision.stands_in(table))
  steps = steps_of(table)
  choices = choices_of(decisions)
  forecast = project(table, factors_for(steps, choices), choices)
  Review { table, steps, decisions, lapsed, choices, forecast }
}

spec fn is_latest(history: [Decision], i: Int) -> Bool {
  0 <= i < history.size
    and every later in i + 1..history.size { history[later].subject != history[i].subject }
}

fn latest_on_each_subject(history: [Decision]) -> List<Decision> {
  claim every i in 0..history.size {
    if is_latest(history, i) { result.has(history[i]) }
  }

  claim every decision in result { history.has(decision) }
  claim has_one_each(result)

  var latest = Map<Subject, Decision>()
  for done, decision in history {
    invariant every i in 0..done {
      if is_latest(history, i) { latest.get(history[i].subject) == history[i] }
    }

    invariant every subject, kept in latest { kept.subject == subject and history.has(kept) }

    latest[decision.subject] = decision
  }

  latest.values()
}
