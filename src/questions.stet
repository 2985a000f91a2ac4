// What the actuary still has to decide, and how far each answer could move the estimate.
import ./choices { Choice, Choices, max_loss_ratio, ratio_subject, Subject, year_subject }
import ./decisions { choices_of, Decision, has_subject }
import ./forecast {
  chosen_factor, Estimate, estimate_by, expected_under, kept_ratios, unpaid_by_method, YearForecast,
}
import ./growth { Average, Factor, Millionths, no_growth, Ratio, TooLarge, Usual, usual_at }
import ./review { ratio_is_in_a_step, Review }
import ./triangle { Premium }

pub type Reason =
  | payments_fell
  | far_from_others
  | growth_sped_up
  | figures_changed
  | averages_differ
  | nothing_to_average
  | later_growth
  | nothing_paid
  | immature

// What an answer would lead to. There's no estimate if it would be too large to work out.
pub data Outcome { choice: Choice, factor: Factor, estimate: Estimate? }

// The furthest that any of a question's outcomes is from the present estimate, in cents.
pub type Swing = Int where it >= 0

pub data Question {
  subject: Subject,
  reason: Reason,
  lapsed_choice: Choice?,
  outcomes: List<Outcome>,
  swing: Swing,
}

// The swing of a question that has an outcome with no estimate.
pub const beyond_range = Int.max_value()

// Whether the actuary still has to decide on `subject`.
pub spec fn is_open(review: Review, subject: Subject) -> Bool {
  match subject {
    :ratio(_) => any at in 0..review.steps.size { is_open_ratio(review, at, subject) }
    :average(span) => any at in 0..review.steps.size {
      review.steps[at].span == span and is_open_average(review, at)
    }
    :tail => not review.choices.has(:tail)
    :year(id) => any at in 0..review.table.rows.size {
      review.table.rows[at].year == id.year and is_open_year(review, at)
    }
  }
}

spec fn is_open_year(review: Review, at: Size) -> Bool {
  row = review.table.rows.get(at) else return false
  growth = review.forecast.years.get(at)?.to_ultimate else return false
  row.premium is not none
    and not review.choices.has(year_subject(row.year))
    and (has_lapsed(review, year_subject(row.year))
      or (row.paid.last() == 0 and growth > 1)
      or growth >= 2)
}

spec fn is_open_ratio(review: Review, at: Size, subject: Subject) -> Bool {
  step = review.steps.get(at) else return false
  not review.choices.has(subject) and any ratio in step.ratios {
    ratio_subject(ratio.year, step.span) == subject
      and (ratio.oddity(usual_at(review.steps, at)) is not none or has_lapsed(review, subject))
  }
}

spec fn is_open_average(review: Review, at: Size) -> Bool {
  step = review.steps.get(at) else return false
  subject = Subject.average(step.span)
  kept = kept_ratios(step, review.choices)
  if kept.is_empty() { return review.choices.get(subject) is not some(:factor(_)) }

  averages_differ = any average in Average.all { average.over(kept) != Average.weighted.over(kept) }
  not review.choices.has(subject) and (averages_differ or has_lapsed(review, subject))
}

spec fn has_lapsed(review: Review, subject: Subject) -> Bool {
  any decision in review.lapsed { decision.subject == subject }
}

spec fn are_lapsed(lapsed: Choices, review: Review) -> Bool {
  every subject: Subject { lapsed.has(subject) == has_lapsed(review, subject) }
}

// Whether `swing` is the furthest that any outcome is from the present estimate.
spec fn is_furthest(swing: Swing, present: Estimate, outcomes: [Outcome]) -> Bool {
  if outcomes.any(outcome => outcome.estimate is none) { return swing == beyond_range }

  every outcome in outcomes { distance(outcome, present) <= swing }
    and (swing == 0 or any outcome in outcomes { distance(outcome, present) == swing })
}

spec fn distance(outcome: Outcome, present: Estimate) -> Int {
  ((outcome.estimate else present) - present).abs()
}

spec fn is_measured(question: Question, review: Review) -> Bool {
  is_furthest(question.swing, review.forecast.estimate(), question.outcomes)
}

spec fn asks(questions: [Question], subject: Subject) -> Bool {
  any question in questions { question.subject == subject }
}

// Ratios come first, then averages and the tail, and then years. Within a stage, no later question
// could move the estimate more. It doesn't call `stage`, so that one slip can't change both.
spec fn may_come_before(first: Question, later: Question) -> Bool {
  is_no_smaller = first.swing >= later.swing
  match first.subject {
    :ratio(_) => later.subject is not :ratio(_) or is_no_smaller
    :average(_) | :tail =>
      later.subject is :year(_) or (later.subject is :average(_) | :tail and is_no_smaller)
    :year(_) => later.subject is :year(_) and is_no_smaller
  }
}

// A decision never lapses unnoticed: it's open again, if the table still has its subject.
pub proof fn lapsed_is_open(review: Review, decision: Decision) {
  require review.lapsed.has(decision) and has_subject(review.table, decision.subject)
  claim is_open(review, decision.subject)

  // These steps keep the search short.
  prove has_lapsed(review, decision.subject) and not review.choices.has(decision.subject)

  if decision.subject is :ratio(id) { ratio_is_in_a_step(review, id) }
}

// An exclusion changes the averages, and a year's question rests on all of the factors.
table stage(subject: Subject) -> Int {
  :ratio(_)            => 1
  :average(_) or :tail => 2
  :year(_)             => 3
}

// Returns the open questions, in the order that they're asked.
pub fn questions_for(review: Review) -> List<Question> {
  // Everything that's open is asked about, and nothing else is.
  claim every subject: Subject {
    if is_open(review, subject) { asks(result, subject) }
  }

  claim every question in result { is_open(review, question.subject) }

  // Each swing is the furthest that one of its question's answers would move the estimate.
  claim every question in result { is_measured(question, review) }

  claim if succeeds {
    every i in 0..result.size {
      every later in i + 1..result.size { may_come_before(result[i], result[later]) }
    }
  }

  lapsed = choices_of(review.lapsed)
  var questions = List<Question>()
  for at in 0..review.steps.size {
    invariant every question in questions { is_measured(question, review) }
    invariant every question in questions { is_open(review, question.subject) }
    invariant every i in 0..at {
      every subject: Subject {
        if is_open_ratio(review, i, subject) { asks(questions, subject) }
      }
    }

    invariant every i in 0..at {
      if is_open_average(review, i) { asks(questions, :average(review.steps[i].span)) }
    }

    kept = kept_ratios(review.steps[at], review.choices)
    questions.append(ratio_questions(review, at, kept, lapsed))
    if average_question(review, at, kept, lapsed) is some(question) { questions.push(question) }
  }

  if not review.choices.has(:tail) { questions.push(tail_question(review, lapsed)) }

  questions.append(year_questions(review, lapsed))

  // This step keeps the search short.
  prove every subject: Subject {
    if is_open(review, subject) { asks(questions, subject) }
  }

  // The sort is stable, so years that tie stay oldest first.
  questions.sort_by(question => (stage(question.subject), -question.swing))
  questions
}

fn ratio_questions(review: Review, at: Size, kept: [Ratio], lapsed: Choices) -> List<Question> {
  proved require at < review.steps.size and are_lapsed(lapsed, review)
  claim every subject: Subject {
    if is_open_ratio(review, at, subject) { asks(result, subject) }
  }

  claim every question in result {
    is_open_ratio(review, at, question.subject) and is_measured(question, review)
  }

  usual = usual_at(review.steps, at)
  review.steps[at].ratios.filter_map(
    ratio => ratio_question(review, at, ratio, usual, kept, lapsed)
  )
}

// A ratio whose decision has lapsed is asked about even if it no longer looks unusual.
fn ratio_question(
  review: Review,
  at: Size,
  ratio: Ratio,
  usual: Usual?,
  kept: [Ratio],
  lapsed: Choices,
) -> Question? {
  require at < review.steps.size
  spec asked = ratio_subject(ratio.year, review.steps[at].span)
  claim (result is not none)
    == (not review.choices.has(asked) and (ratio.oddity(usual) is not none or lapsed.has(asked)))
  claim if result is some(question) { question.subject == asked and is_measured(question, review) }

  span = review.steps[at].span
  subject = ratio_subject(ratio.year, span)
  if review.choices.has(subject) { return none }

  reason: Reason = match ratio.oddity(usual) {
    _ if lapsed.has(subject) => :figures_changed
    some(:payments_fell) => :payments_fell
    some(:far_from_others) => :far_from_others
    some(:growth_sped_up) => :growth_sped_up
    none => return none
  }

  with_it = review.forecast.factors[at]
  others = kept.filter(other => other.year != ratio.year)
  without_it = chosen_factor(others, review.choices.get(:average(span))) else no_growth
  offers = [(Choice.keep, with_it), (Choice.exclude, without_it), (Choice.explain, with_it)]
  outcomes = offers.map(((choice, factor)) => factor_outcome(review, at, choice, factor))
  ask(review, subject, reason, lapsed, outcomes)
}

// Where every average gives the same factor, there's nothing to choose between.
fn average_question(review: Review, at: Size, kept: [Ratio], lapsed: Choices) -> Question? {
  proved require at < review.steps.size and are_lapsed(lapsed, review)
  proved require kept == kept_ratios(review.steps[at], review.choices)
  claim (result is not none) == is_open_average(review, at)
  claim if result is some(question) {
    question.subject == :average(review.steps[at].span) and is_measured(question, review)
  }

  subject = Subject.average(review.steps[at].span)
  choice = review.choices.get(subject)
  if choice is not none and chosen_factor(kept, choice) is not none { return none }

  suggested = if kept.is_empty() {
    neighbors_factors(review, at)
  } else {
    Average.all.map(it => Choice.average(it))
  }

  prove if not kept.is_empty() {
    every average in Average.all { suggested.has(:average(average)) }
  }

  outcomes = factor_outcomes(review, at, with_lapsed(suggested, lapsed.get(subject)), kept)
  prove if not kept.is_empty() {
    every average in Average.all {
      chosen_factor(kept, :average(average)) is some(factor) and average.over(kept) == factor
    }
  }

  prove if not kept.is_empty() {
    every average in Average.all {
      any outcome in outcomes { average.over(kept) == outcome.factor }
    }
  }

  reason: Reason = if kept.is_empty() {
    :nothing_to_average
  } else if lapsed.has(subject) {
    :figures_changed
  } else if outcomes.any(outcome => outcome.factor != outcomes[0].factor) {
    :averages_differ
  } else {
    return none
  }

  ask(review, subject, reason, lapsed, outcomes)
}

// With no ratios of its own, a step's best guides are those on either side of it.
fn neighbors_factors(review: Review, at: Size) -> List<Choice> {
  var suggested: List<Choice> = [:factor(no_growth)]
  for near in max(at - 1, 0)..min(at + 2, review.steps.size) {
    factor = review.forecast.factors[near]
    if factor > 0 { suggested.push_unique(:factor(factor)) }
  }

  suggested
}

// Suggests no more growth, or one or two more years of it at the last step's pace.
fn tail_question(review: Review, lapsed: Choices) -> Question {
  claim result.subject == :tail and is_measured(result, review)

  var suggested: List<Choice> = [:factor(no_growth)]
  if review.steps.last() is some(last) {
    growth = review.forecast.factors[review.steps.size - 1] - no_growth
    for months in [12, 24] {
      more = growth.mul_div(months, last.span.to - last.span.from, :half_up) else continue
      factor = Factor.of(no_growth.checked_add(more) else continue) else continue
      if factor > no_growth { suggested.push_unique(:factor(factor)) }
    }
  }

  reason: Reason = if lapsed.has(:tail) { :figures_changed } else { :later_growth }
  offered = with_lapsed(suggested, lapsed.get(:tail))
  ask(review, :tail, reason, lapsed, factor_outcomes(review, review.steps.size, offered, []))
}

fn year_questions(review: Review, lapsed: Choices) -> List<Question> {
  proved require are_lapsed(lapsed, review)
  claim every at, row in review.table.rows {
    if is_open_year(review, at) { asks(result, year_subject(row.year)) }
  }

  claim every question in result {
    is_open(review, question.subject) and is_measured(question, review)
  }

  var suggested: List<Choice> = [:chain_ladder]
  if book_loss_ratio(review) is some(ratio) { suggested.push(:loss_ratio(ratio)) }

  var questions = List<Question>()
  for at in 0..review.table.rows.size {
    if year_question(review, at, suggested, lapsed) is some(question) { questions.push(question) }
  }

  questions
}

// What the years with a premium have paid, for the part of their premiums that's been used up so
// far. Returns none if that isn't a loss ratio that could be chosen.
fn book_loss_ratio(review: Review) -> Factor? {
  var paid = 0, used_up = 0
  for at, year in review.forecast.years {
    premium = review.table.rows[at].premium else continue
    paid += year.paid
    used_up += premium.mul_div(no_growth.units, max(year.to_ultimate, no_growth).units, :half_up)
      else panic("a share is less than the whole")
  }

  ratio = try Millionths.from_ratio(paid, used_up, :half_up)
  if ratio <= max_loss_ratio { Factor.of(ratio) } else { none }
}

// At least half of such a year's cost is still to come.
const immature_growth: Factor = 2

fn year_question(review: Review, at: Size, suggested: [Choice], lapsed: Choices) -> Question? {
  proved require at < review.table.rows.size and are_lapsed(lapsed, review)
  claim (result is not none) == is_open_year(review, at)
  claim if result is some(question) {
    question.subject == year_subject(review.table.rows[at].year) and is_measured(question, review)
  }

  premium = try review.table.rows[at].premium
  year = review.forecast.years[at]
  subject = year_subject(year.year)
  if review.choices.has(subject) { return none }

  reason: Reason = if lapsed.has(subject) {
    :figures_changed
  } else if year.paid == 0 and year.to_ultimate > no_growth {
    :nothing_paid
  } else if year.to_ultimate >= immature_growth {
    :immature
  } else {
    return none
  }

  offered = with_lapsed(suggested, lapsed.get(subject))
  outcomes = offered.map(method => method_outcome(review, year, premium, method))
  ask(review, subject, reason, lapsed, outcomes)
}

// Tries `method` in place of the chain ladder, for one year.
fn method_outcome(review: Review, year: YearForecast, premium: Premium, method: Choice) -> Outcome {
  factor = year.to_ultimate
  unpaid = unpaid_by_method(year.paid, expected_under(method, premium), factor) catch TooLarge {
    return Outcome { choice: method, factor, estimate: none }
  }

  Outcome { choice: method, factor, estimate: review.forecast.estimate() - year.unpaid + unpaid }
}

// A lapsed choice is offered again, so that what it was worth counts toward the swing.
fn with_lapsed(suggested: [Choice], lapsed: Choice?) -> List<Choice> {
  claim every choice in suggested { result.has(choice) }
  claim every choice in result { suggested.has(choice) or lapsed == choice }

  var offered = copy suggested
  if lapsed is some(choice) { offered.push_unique(choice) }
  offered
}

// An average is left out if there's nothing to average.
fn factor_outcomes(review: Review, at: Size, offered: [Choice], kept: [Ratio]) -> List<Outcome> {
  claim every choice in offered {
    if chosen_factor(kept, choice) is some(factor) {
      any outcome in result { outcome.factor == factor }
    }
  }

  claim every outcome in result {
    chosen_factor(kept, outcome.choice) == outcome.factor and offered.has(outcome.choice)
  }

  offered.filter_map(choice => factor_outcome(review, at, choice, try chosen_factor(kept, choice)))
}

// Tries `factor` in place of the forecast's factor at position `at`.
fn factor_outcome(review: Review, at: Size, choice: Choice, factor: Factor) -> Outcome {
  Outcome { choice, factor, estimate: estimate_with(review, at, factor) }
}

fn estimate_with(review: Review, at: Size, factor: Factor) -> Estimate? {
  if factor == review.forecast.factors[at] { return review.forecast.estimate() }

  var factors = copy review.forecast.factors
  factors[at] = factor
  estimate_by(review.table, factors, review.choices)
}

fn ask(
  review: Review,
  subject: Subject,
  reason: Reason,
  lapsed: Choices,
  take outcomes: List<Outcome>,
) -> Question {
  claim result.subject == subject and is_measured(result, review)

  swing = swing_from(review.forecast.estimate(), outcomes)
  Question { subject, reason, lapsed_choice: lapsed.get(subject), outcomes, swing }
}

fn swing_from(present: Estimate, outcomes: [Outcome]) -> Swing {
  claim is_furthest(result, present, outcomes)

  var swing = 0
  for outcome in outcomes {
    estimate = outcome.estimate else return beyond_range
    swing = max(swing, (estimate - present).abs())
  }

  swing
}
