// What clients are shown. These have their own types, so that nothing stored is sent by accident.
import json { Json }
import ./account { Account, Judgment }
import ./calendar { Quarter }
import ./choices { Choice, Choices, ratio_subject, Subject }
import ./decisions { Basis, basis_for, choices_of, Decision, Note }
import ./forecast { Forecast, YearForecast }
import ./growth { Factor, Oddity, rated_steps, RatedStep, steps_of, TooLarge }
import ./questions { beyond_range, is_open, Question, questions_for, Reason }
import ./report { Report }
import ./review { Review }
import ./state { Signature, Signed }
import ./triangle { Age, Paid, Premium, Triangle, Year }
import ./wording

pub data RowView is Json { year: Year, premium_cents: Premium?, paid_cents: List<Paid> }
pub data TableView is Json { ages: List<Age>, years: List<RowView> }

pub fn table_view(table: Triangle) -> TableView {
  years = table.rows.map(row => RowView {
    year: row.year,
    premium_cents: row.premium,
    paid_cents: row.paid,
  })

  TableView { ages: table.ages, years }
}

// Either what a year had paid at an age, or its premium.
pub data FigureView is Json {
  year: Year,
  age: Age? = none,
  paid_cents: Paid? = none,
  premium_cents: Premium? = none,
}

fn figure_views(subject: Subject, basis: Basis) -> List<FigureView> {
  if subject is :year(id) {
    return [FigureView { year: id.year, premium_cents: basis.premium }]
  }

  basis.figures.map(it => FigureView { year: it.year, age: it.age, paid_cents: it.paid_cents })
}

pub data DecisionView is Json {
  subject: Subject,
  choice: Choice,
  note: Note?,
  figures: List<FigureView>,
  by: Text,
  at: Moment,
  decided_in: Quarter,
}

fn decision_view(decision: Decision) -> DecisionView {
  Decision { subject, choice, note, by, at, quarter, .. } = decision
  figures = figure_views(subject, decision.basis())
  DecisionView { subject, choice, note, figures, by, at, decided_in: quarter }
}

pub data RatioView is Json { year: Year, ratio: Factor, unusual: Oddity?, choice: Choice? }

pub data StepView is Json {
  from: Age,
  to: Age,
  ratios: List<RatioView>,
  choice: Choice?,
  factor: Factor,
}

// The growth ratios, the factors that come of them, and the decisions so far.
pub data Worksheet is Json {
  estimate_cents: Int,
  steps: List<StepView>,
  tail_factor: Factor,
  decisions: List<DecisionView>,
  lapsed: List<DecisionView>,
}

pub fn draft_worksheet(review: Review) -> Worksheet {
  worksheet(rated_steps(review.steps), review.forecast, review.decisions, review.lapsed)
}

// This shows what was saved, so that a later change to the arithmetic can't alter it.
pub fn signed_worksheet(signed: Signed) -> Worksheet {
  claim result.estimate_cents == signed.report.forecast.estimate()
  claim result.steps.map(step => step.factor) + [result.tail_factor]
    == signed.report.forecast.factors
  claim if signed.steps is some(steps) { shows_ratios(result, steps) }

  report = signed.report
  if signed.steps is some(steps) {
    return worksheet(steps, report.forecast, report.decisions, [])
  }

  // The first release saved no ratios, and compared each one only with the others in its span.
  steps = steps_of(report.table) catch TooLarge { panic("a signed table's ratios fit") }
  rated = steps.map(step => step.rated(step.usual_by_itself()))
  worksheet(rated, report.forecast, report.decisions, [])
}

spec fn shows_ratios(sheet: Worksheet, steps: [RatedStep]) -> Bool {
  sheet.steps.size == steps.size and every at, step in steps {
    sheet.steps[at].ratios.map(it => (it.year, it.ratio, it.unusual))
      == step.ratios.map(it => (it.year, it.factor, it.oddity))
  }
}

fn worksheet(
  steps: [RatedStep],
  forecast: Forecast,
  decisions: [Decision],
  lapsed: [Decision],
) -> Worksheet {
  require forecast.factors.size == steps.size + 1

  choices = choices_of(decisions)
  Worksheet {
    estimate_cents: forecast.estimate(),
    steps: List.filled_by(steps.size, at => step_view(steps[at], choices, forecast.factors[at])),
    tail_factor: forecast.factors[steps.size],
    decisions: decisions.map(decision => decision_view(decision)),
    lapsed: lapsed.map(decision => decision_view(decision)),
  }
}

fn step_view(step: RatedStep, choices: Choices, factor: Factor) -> StepView {
  ratios = step.ratios.map(ratio => RatioView {
    year: ratio.year,
    ratio: ratio.factor,
    unusual: ratio.oddity,
    choice: choices.get(ratio_subject(ratio.year, step.span)),
  })

  choice = choices.get(:average(step.span))
  StepView { from: step.span.from, to: step.span.to, ratios, choice, factor }
}

// The amounts are left out if they're too large to work out.
pub data OptionView is Json {
  choice: Choice,
  factor: Factor,
  estimate_cents: Int?,
  change_cents: Int?,
}

pub data QuestionView is Json {
  subject: Subject,
  reason: Reason,
  prompt: Text,
  swing_cents: Int?,
  options: List<OptionView>,
  lapsed_choice: Choice?,
  figures: List<FigureView>,
}

fn question_view(review: Review, question: Question) -> QuestionView {
  present = review.forecast.estimate()
  basis = basis_for(review.table, question.subject) else panic("a question is about its table")
  QuestionView {
    subject: question.subject,
    reason: question.reason,
    prompt: wording.prompt(question),
    swing_cents: if question.swing == beyond_range { none } else { question.swing },
    options: question.outcomes.map(outcome => OptionView {
      choice: outcome.choice,
      factor: outcome.factor,
      estimate_cents: outcome.estimate,
      change_cents: outcome.estimate.map(estimate => estimate - present),
    }),
    lapsed_choice: question.lapsed_choice,
    figures: figure_views(question.subject, basis),
  }
}

pub data Progress { version: Text, estimate_cents: Int, open_questions: Int, next: QuestionView? }
pub Progress is Json { writes_null = true }

pub fn progress(review: Review, version: Str) -> Progress {
  // The next question is the first in order, and there's one for as long as anything is open.
  claim result.open_questions == questions_for(review).size
  claim result.next?.subject == questions_for(review).first()?.subject
  claim if result.next is none {
    every subject: Subject { not is_open(review, subject) }
  }

  questions = questions_for(review)
  Progress {
    version,
    estimate_cents: review.forecast.estimate(),
    open_questions: questions.size,
    next: questions.first().map(question => question_view(review, question)),
  }
}

pub data QuestionList is Json { version: Text, estimate_cents: Int, questions: List<QuestionView> }

pub fn question_list(review: Review, version: Str) -> QuestionList {
  claim result.questions.map(it => it.subject) == questions_for(review).map(it => it.subject)

  questions = questions_for(review).map(question => question_view(review, question))
  QuestionList { version, estimate_cents: review.forecast.estimate(), questions }
}

pub data JudgmentView is Json { subject: Subject, before: Choice?, after: Choice? }

fn judgment_view(change: Judgment) -> JudgmentView {
  JudgmentView { subject: change.subject, before: change.before, after: change.after }
}

// `estimate_cents` is the estimate after this movement.
pub data MovementView is Json {
  cause: Text,
  description: Text,
  amount_cents: Int,
  estimate_cents: Int,
  judgment: JudgmentView?,
}

fn movement_views(account: Account) -> List<MovementView> {
  claim result.sum(view => view.amount_cents) == account.closing - account.opening

  // Each shows its own amount, and the estimate that it leads to.
  claim result.size == account.movements.size and every i, view in result {
    view.amount_cents == account.movements[i].cents
      and view.estimate_cents == account.opening + account.movements[..i + 1].sum(it => it.cents)
  }

  var views = List<MovementView>(), running = account.opening
  for at, movement in account.movements {
    invariant running == account.opening + account.movements[..at].sum(it => it.cents)

    running += movement.cents
    views.push(MovementView {
      cause: movement.cause.label(),
      description: wording.description(movement.cause),
      amount_cents: movement.cents,
      estimate_cents: running,
      judgment: if movement.cause is :judgment(change) { judgment_view(change) } else { none },
    })
  }

  views
}

pub data YearView is Json {
  year: Year,
  age: Age,
  premium_cents: Premium?,
  paid_cents: Int,
  to_ultimate: Factor,
  loss_ratio: Factor?,
  expected_cents: Int?,
  unpaid_cents: Int,
  ultimate_cents: Int,
}

fn year_view(year: YearForecast, premium: Premium?) -> YearView {
  YearView {
    year: year.year,
    age: year.age,
    premium_cents: premium,
    paid_cents: year.paid,
    to_ultimate: year.to_ultimate,
    loss_ratio: year.expected?.loss_ratio,
    expected_cents: year.expected?.cents,
    unpaid_cents: year.unpaid,
    ultimate_cents: year.ultimate(),
  }
}

pub data ReportView is Json {
  quarter: Quarter,
  since: Quarter?,
  loaded_by: Text,
  signature: Signature?,
  previous_estimate_cents: Int,
  estimate_cents: Int,
  paid_cents: Int,
  movements: List<MovementView>,
  years: List<YearView>,
  decisions: List<DecisionView>,

  // Only a shorter report has these.
  min_cents: Int? = none,
  hidden_movements: Int? = none,
}

// Whether the movements lead from the previous estimate to this one, which is the years' total.
pub spec fn ReportView.adds_up(self) -> Bool {
  @movements.sum(movement => movement.amount_cents) == @estimate_cents - @previous_estimate_cents
    and @years.sum(year => year.unpaid_cents) == @estimate_cents
}

// Whether each year shows all that the table says it has paid, and is forecast to cost that or
// more.
pub spec fn ReportView.keeps_paid(self, table: Triangle) -> Bool {
  @paid_cents == @years.sum(year => year.paid_cents)
    and @years.size == table.rows.size
    and every i, year in @years {
      year.year == table.rows[i].year
        and table.rows[i].paid.last() == year.paid_cents
        and year.unpaid_cents >= 0
        and year.ultimate_cents == year.paid_cents + year.unpaid_cents
    }
}

pub spec fn ReportView.is_within_expected(self) -> Bool {
  every year in @years {
    if year.loss_ratio is not none {
      year.expected_cents is some(cost) and year.unpaid_cents <= cost
    }
  }
}

pub fn report_view(report: Report, loaded_by: Str, signature: Signature?) -> ReportView {
  claim result.adds_up() and result.keeps_paid(report.table) and result.is_within_expected()
  claim result.estimate_cents == report.account.closing
    and result.previous_estimate_cents == report.account.opening

  years = report.forecast.years
  ReportView {
    quarter: report.quarter,
    since: report.since,
    loaded_by,
    signature,
    previous_estimate_cents: report.account.opening,
    estimate_cents: report.account.closing,
    paid_cents: report.forecast.paid(),
    movements: movement_views(report.account),
    years: List.filled_by(years.size, i => year_view(years[i], report.table.rows[i].premium)),
    decisions: report.decisions.map(decision => decision_view(decision)),
  }
}

spec fn MovementView.reaches(self, min_cents: Int) -> Bool {
  @amount_cents >= min_cents or @amount_cents <= -min_cents
}

// Leaves out the movements that are smaller than `min_cents`, up or down. Unless those come to
// zero, their total is listed last, so that what's listed still adds up.
pub fn shortened(take full: ReportView, min_cents: Int) -> ReportView {
  require min_cents >= 0
  spec all = old full.movements
  spec large = all.filter(it => it.reaches(min_cents))
  spec rest = all.sum(it => it.amount_cents) - large.sum(it => it.amount_cents)

  // A reader never misses a large movement, or gets a list that doesn't add up.
  claim every movement in all {
    if movement.reaches(min_cents) { result.movements.has(movement) }
  }

  claim result.movements.sum(it => it.amount_cents) == all.sum(it => it.amount_cents)

  // Just the small ones are left out and counted, and nothing else changes.
  claim if Int.min_value() <= rest <= Int.max_value() {
    result.movements.size == large.size + (if rest == 0 { 0 } else { 1 })
      and result.movements[..large.size] == large
      and result.hidden_movements == all.size - large.size
  } else {
    result.movements == all and result.hidden_movements == 0
  }

  claim ReportView { ..result, movements: all, hidden_movements: none }
    == ReportView { ..old full, min_cents, hidden_movements: none }

  var report = ReportView { ..full, min_cents, hidden_movements: 0 }
  total = report.movements.sum(it => i128(if it.is_under(min_cents) { it.amount_cents } else { 0 }))
  proof filter_sum(all, it => it.reaches(min_cents), it => it.amount_cents)
  prove total == rest
  prove all.filter(it => not it.is_under(min_cents)) == large

  // Thousands of them could come to more than one amount can hold, and then they all have to stay.
  hidden_cents = Int.of(total) else return report

  report.hidden_movements = report.movements.count(it => it.is_under(min_cents))
  report.movements.retain(it => not it.is_under(min_cents))
  if hidden_cents != 0 {
    report.movements.push(MovementView {
      cause: "small_movements",
      description: wording.small_movements,
      amount_cents: hidden_cents,
      estimate_cents: report.estimate_cents,
      judgment: none,
    })
  }

  report
}

fn MovementView.is_under(self, min_cents: Int) -> Bool { -min_cents < @amount_cents < min_cents }
