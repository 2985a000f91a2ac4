// A table, with the decisions that apply to it.
import ./choices { Choices, RatioId, ratio_subject, Subject, year_subject }
import ./decisions { basis_for, choices_of, Decision, has_one_each, has_subject, is_in }
import ./forecast { factors_for, follows, Forecast, project }
import ./growth { are_steps_of, Step, steps_of }
import ./triangle { Triangle, Year }

// `lapsed` has the decisions whose figures have changed. They no longer affect the forecast.
pub type Review {
  pub readonly table: Triangle,
  pub readonly steps: List<Step>,
  pub readonly decisions: List<Decision>,
  pub readonly lapsed: List<Decision>,
  pub readonly choices: Choices,
  pub readonly forecast: Forecast,
}
  // A decision stands only while the figures that it concerned are unchanged.
  claim every decision in @decisions { is_unchanged(decision, @table) }

  // No decision rests on an amount that the table doesn't have.
  claim every decision in @decisions {
    every figure in decision.figures { is_in(@table, figure) }
  }

  // Only a decision that stands can reach the forecast.
  claim every subject, choice in @choices {
    any decision in @decisions { decision.subject == subject and decision.choice == choice }
  }

  // Each decision that stands is followed, and none that has lapsed is.
  claim every decision in @decisions { @choices.get(decision.subject) == decision.choice }
  claim every decision in @lapsed { not @choices.has(decision.subject) }

  // The estimate comes from the table's ratios and those choices, and nothing else.
  claim are_steps_of(@steps, @table)
  claim follows(@forecast.factors, @steps, @choices) and @forecast.grows_from(@table, @choices)

  // Whatever has been excluded, the forecast has all of each year's payments, and adds to them.
  claim @forecast.years.size == @table.rows.size and every i in 0..@table.rows.size {
    @table.rows[i].year == @forecast.years[i].year
      and @table.rows[i].paid.last() == @forecast.years[i].paid
      and @forecast.years[i].unpaid >= 0
  }

  // A year on a loss ratio has no more unpaid than it was expected to cost.
  claim every year in @forecast.years {
    if year.expected is some(cost) { year.unpaid <= cost.cents }
  }

// It doesn't call `stands_in`, so that one slip can't change both.
spec fn is_unchanged(decision: Decision, table: Triangle) -> Bool {
  basis_for(table, decision.subject) is some(now)
    and now.figures == decision.figures
    and now.premium == decision.premium
}

// A ratio that the table has is in one of the steps.
pub proof fn ratio_is_in_a_step(review: Review, id: RatioId) {
  require has_subject(review.table, :ratio(id))
  claim any step in review.steps {
    step.span.from == id.from
      and step.span.to == id.to
      and any ratio in step.ratios { ratio.year == id.year }
  }

  // These steps keep the search short.
  at = review.table.ages.find(id.to) else 0
  prove at >= 1
    and review.steps[at - 1].span.from == id.from
    and review.steps[at - 1].span.to == id.to
  prove any row in review.table.rows {
    row.year == id.year and at < row.paid.size and row.paid[at - 1] > 0
  }

  prove any ratio in review.steps[at - 1].ratios { ratio.year == id.year }
}

// Choosing one year's method changes no other year's forecast.
pub proof fn other_years_are_unchanged(one: Review, other: Review, year: Year) {
  require one.table == other.table and one.steps == other.steps
  require every subject: Subject {
    subject == year_subject(year) or one.choices.get(subject) == other.choices.get(subject)
  }

  claim every i, row in one.table.rows {
    row.year == year or one.forecast.years[i] == other.forecast.years[i]
  }

  prove every at in 0..one.steps.size {
    one.forecast.factors[at] == other.forecast.factors[at]
  } by {
    filter_same(
      one.steps[at].ratios,
      ratio => one.choices.get(ratio_subject(ratio.year, one.steps[at].span)) != :exclude,
      ratio => other.choices.get(ratio_subject(ratio.year, one.steps[at].span)) != :exclude,
    )
  }

  prove one.forecast.factors == other.forecast.factors

  same_growth_from(one, other, 0)
}

proof fn same_growth_from(one: Review, other: Review, from: Size) {
  require one.table == other.table and one.forecast.factors == other.forecast.factors
  claim every at in from..one.table.ages.size {
    one.forecast.to_ultimate[at] == other.forecast.to_ultimate[at]
  }

  decreases one.table.ages.size - from

  if from + 1 < one.table.ages.size { same_growth_from(one, other, from + 1) }
}

// `history` is oldest first, and a later decision replaces an earlier one on the same subject.
pub fn Review.new(take table: Triangle, history: [Decision]) -> Review {
  claim if succeeds {
    result.table == old table and result.steps == steps_of(old table)
  }

  // The latest decision on a subject does stand, if its figures are unchanged.
  claim if succeeds {
    every i in 0..history.size {
      if is_latest(history, i) and is_unchanged(history[i], old table) {
        result.decisions.has(history[i])
      }
    }
  }

  // Otherwise it has lapsed, and no earlier decision takes its place.
  claim if succeeds {
    every i in 0..history.size {
      if is_latest(history, i) and not is_unchanged(history[i], old table) {
        result.lapsed.has(history[i])
      }
    }
  }

  // No decision is made up.
  claim if succeeds {
    every decision in result.decisions { history.has(decision) }
  }

  latest = latest_on_each_subject(history)
  decisions = latest.filter(decision => decision.stands_in(table))
  lapsed = latest.filter(decision => not decision.stands_in(table))
  steps = steps_of(table)
  choices = choices_of(decisions)
  forecast = project(table, factors_for(steps, choices), choices)
  Review { table, steps, decisions, lapsed, choices, forecast }
}

spec fn is_latest(history: [Decision], i: Int) -> Bool {
  0 <= i < history.size
    and every later in i + 1..history.size { history[later].subject != history[i].subject }
}

fn latest_on_each_subject(history: [Decision]) -> List<Decision> {
  claim every i in 0..history.size {
    if is_latest(history, i) { result.has(history[i]) }
  }

  claim every decision in result { history.has(decision) }
  claim has_one_each(result)

  var latest = Map<Subject, Decision>()
  for done, decision in history {
    invariant every i in 0..done {
      if is_latest(history, i) { latest.get(history[i].subject) == history[i] }
    }

    invariant every subject, kept in latest { kept.subject == subject and history.has(kept) }

    latest[decision.subject] = decision
  }

  latest.values()
}
