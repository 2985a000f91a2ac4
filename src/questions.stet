// What the actuary still has to decide, and how far each answer could move the estimate.
import ./choices { Choice, Choices, ratio_subject, Subject }
import ./decisions { choices_of }
import ./forecast { chosen_factor, Estimate, kept_ratios, project }
import ./growth { Average, Factor, no_growth, Ratio, TooLarge }
import ./review { Review }

pub type Reason =
  | payments_fell
  | far_from_others
  | figures_changed
  | averages_differ
  | nothing_to_average
  | later_growth

// What an answer would lead to. There's no estimate if it would be too large to work out.
pub data Outcome { choice: Choice, factor: Factor, estimate: Estimate? }

// The furthest that any of a question's outcomes is from the present estimate, in cents.
pub type Swing = Int where it >= 0

pub data Question {
  subject: Subject,
  reason: Reason,
  lapsed_choice: Choice?,
  outcomes: List<Outcome>,
  swing: Swing,
}

// The swing of a question that has an outcome with no estimate.
pub const beyond_range = Int.max_value()

// Returns the open questions, in the order that they're asked.
pub fn questions_for(review: Review) -> List<Question> {
  // Ratios come first, since an exclusion changes the averages.
  claim if succeeds {
    every i in 0..result.size {
      every later in i + 1..result.size {
        if result[later].subject is :ratio(_) { result[i].subject is :ratio(_) }
      }
    }
  }

  // Within a stage, no later question could move the estimate more.
  claim if succeeds {
    every i in 0..result.size {
      every later in i + 1..result.size {
        if (result[i].subject is :ratio(_)) == (result[later].subject is :ratio(_)) {
          result[i].swing >= result[later].swing
        }
      }
    }
  }

  lapsed = choices_of(review.lapsed)
  var questions = List<Question>()
  for at in 0..review.steps.size {
    kept = kept_ratios(review.steps[at], review.choices)
    questions.append(ratio_questions(review, at, kept, lapsed))
    if average_question(review, at, kept, lapsed) is some(question) { questions.push(question) }
  }

  if not review.choices.has(:tail) { questions.push(tail_question(review, lapsed.get(:tail))) }

  questions.sort_by(question => (question.subject is not :ratio(_), -question.swing))
  questions
}

// A ratio whose decision has lapsed is asked about even if it no longer looks unusual.
fn ratio_questions(review: Review, at: Size, kept: [Ratio], lapsed: Choices) -> List<Question> {
  step = review.steps[at]
  (usual, average) = (step.usual(), review.choices.get(:average(step.span)))
  step.ratios.filter_map(ratio => {
    subject = ratio_subject(ratio.year, step.span)
    if review.choices.has(subject) { return none }

    reason: Reason = match ratio.oddity(usual) {
      _ if lapsed.has(subject) => :figures_changed
      some(:payments_fell) => :payments_fell
      some(:far_from_others) => :far_from_others
      none => return none
    }

    with_it = review.forecast.factors[at]
    without_it =
      chosen_factor(kept.filter(other => other.year != ratio.year), average) else no_growth
    offers: [Offer; 3] = [(:keep, with_it), (:exclude, without_it), (:explain, with_it)]
    ask(review, at, subject, reason, lapsed.get(subject), offers)
  })
}

// Where every average gives the same factor, there's nothing to choose between.
fn average_question(review: Review, at: Size, kept: [Ratio], lapsed: Choices) -> Question? {
  subject = Subject.average(review.steps[at].span)
  choice = review.choices.get(subject)
  if choice is not none and chosen_factor(kept, choice) is not none { return none }

  suggested = if kept.is_empty() {
    neighbors_factors(review, at)
  } else {
    Average.all.map(it => Choice.average(it))
  }

  offers = offers_of(suggested, lapsed.get(subject), kept)
  reason: Reason = if kept.is_empty() {
    :nothing_to_average
  } else if lapsed.has(subject) {
    :figures_changed
  } else if offers.any(offer => offer.1 != offers[0].1) {
    :averages_differ
  } else {
    return none
  }

  ask(review, at, subject, reason, lapsed.get(subject), offers)
}

// With no ratios of its own, a step's best guides are those on either side of it.
fn neighbors_factors(review: Review, at: Size) -> List<Choice> {
  var suggested: List<Choice> = [:factor(no_growth)]
  for near in max(at - 1, 0)..min(at + 2, review.steps.size) {
    factor = review.forecast.factors[near]
    if factor > 0 { suggested.push_unique(:factor(factor)) }
  }

  suggested
}

// Suggests no more growth, or one or two more years of it at the last step's pace.
fn tail_question(review: Review, lapsed: Choice?) -> Question {
  var suggested: List<Choice> = [:factor(no_growth)]
  if review.steps.last() is some(last) {
    growth = review.forecast.factors[review.steps.size - 1] - no_growth
    for months in [12, 24] {
      more = growth.mul_div(months, last.span.to - last.span.from, :half_up) else continue
      factor = Factor.of(no_growth.checked_add(more) else continue) else continue
      if factor > no_growth { suggested.push_unique(:factor(factor)) }
    }
  }

  reason: Reason = if lapsed is none { :later_growth } else { :figures_changed }
  ask(review, review.steps.size, :tail, reason, lapsed, offers_of(suggested, lapsed, []))
}

// A choice, and the factor that it would give.
type Offer = (Choice, Factor)

// A lapsed choice is offered again, so that what it was worth counts toward the swing.
fn offers_of(take suggested: List<Choice>, lapsed: Choice?, kept: [Ratio]) -> List<Offer> {
  if lapsed is some(choice) { suggested.push_unique(choice) }
  suggested.filter_map(choice => (choice, try chosen_factor(kept, choice)))
}

// Tries each offer in place of the forecast's factor at position `at`.
fn ask(
  review: Review,
  at: Size,
  subject: Subject,
  reason: Reason,
  lapsed_choice: Choice?,
  offers: [Offer],
) -> Question {
  outcomes = offers.map(((choice, factor)) => {
    Outcome { choice, factor, estimate: estimate_with(review, at, factor) }
  })

  swing = swing_from(review.forecast.estimate(), outcomes)
  Question { subject, reason, lapsed_choice, outcomes, swing }
}

fn estimate_with(review: Review, at: Size, factor: Factor) -> Estimate? {
  if factor == review.forecast.factors[at] { return review.forecast.estimate() }

  var factors = copy review.forecast.factors
  factors[at] = factor
  project(review.table, factors).estimate() catch TooLarge { return none }
}

fn swing_from(present: Estimate, outcomes: [Outcome]) -> Swing {
  claim every outcome in outcomes {
    if outcome.estimate is some(estimate) {
      present - result <= estimate <= present + result
    } else {
      result == beyond_range
    }
  }

  claim result == 0 or any outcome in outcomes {
    if outcome.estimate is some(estimate) { result == (estimate - present).abs() } else { true }
  }

  var swing = 0
  for outcome in outcomes {
    estimate = outcome.estimate else return beyond_range
    swing = max(swing, (estimate - present).abs())
  }

  swing
}
