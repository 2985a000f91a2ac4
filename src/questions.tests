import random { Rng }
import ./decisions { Decision }
import ./histories
import ./model
import ./samples { csv_2025, decide, first_span, read_table, second_span, Sketch, table_2025 }
import ./triangle { Paid, Row, Triangle, Year }

fn asked(review: Review) -> List<(Subject, Reason)> {
  questions_for(review).map(question => (question.subject, question.reason))
}

test "unusual ratios come first, and each stage is in order of swing" {
  questions = questions_for(Review(table_2025(), []))
  expect questions.map(question => (question.subject, Int(question.swing))) == [
    (ratio_subject(2023, first_span), 33_148),
    (ratio_subject(2022, second_span), 1_628),
    (:tail, 250_440),
    (:average(first_span), 33_148),
    (:average(second_span), 1_628),
  ]
}

test "a wilder ratio waits if it would move the estimate less" {
  table = read_table(
    "year,12,24\n2020,1,9\n2021,100,150\n2022,100,151\n2023,100,149\n2024,100,200\n2025,100"
  )
  expect asked(Review(table, []))[..2] == [
    (ratio_subject(2024, first_span), :far_from_others),
    (ratio_subject(2020, first_span), :far_from_others),
  ]
}

// Every year grows alike, and more slowly as it ages. The years may have reached any ages.
fn steady_table(edit rng: Rng) -> Triangle {
  width = 1 + rng.below(6)
  var pattern: List<Paid> = [1_000_000], percent = 200
  while pattern.size < width {
    percent = rng.below(percent + 1)
    pattern.push(pattern[pattern.size - 1] * (100 + percent) / 100)
  }

  rows = List.filled_by(1 + rng.below(6), i => {
    (size, scale) = (if i == 0 { width } else { 1 + rng.below(width) }, 1 + rng.below(9))
    Row { year: 2010 + i, paid: pattern[..size].map(cents => Paid(cents * scale)) }
  })

  Triangle { ages: List.filled_by(width, i => 12 * (i + 1)), rows }
}

fn years_with_ratios_asked(table: Triangle) -> List<Year> {
  asked(Review(table, [])).filter_map(((subject, _)) => subject.claims_year())
}

test "an extra zero in any amount is asked about, if there's a ratio to compare with" (seed: u64) {
  var rng = random.new(seed)
  table = steady_table(edit rng)
  expect years_with_ratios_asked(table).is_empty()

  first_ratios = table.rows.count(row => row.paid.size >= 2)
  for i, row in table.rows {
    // README.md gives these two limits.
    if row.paid.size == 1 or (row.paid.size == 2 and first_ratios < 3) { continue }

    for at in 0..row.paid.size {
      var mistyped = copy table
      mistyped.rows[i].paid[at] *= 10
      expect years_with_ratios_asked(mistyped).has(row.year)
    }
  }
}

test "a lapsed decision is asked again, even if its ratio now looks usual" {
  subject = ratio_subject(2023, first_span)
  restated = read_table(csv_2025.replace("3000", "1500"))
  questions = questions_for(Review(restated, [decide(table_2025(), subject, :exclude)]))
  again = questions.first_where(question => question.subject == subject) else panic("not asked")
  expect again.reason == :figures_changed and again.lapsed_choice == :exclude
}

test "a lapsed allowance is offered again, though the table suggests none" {
  before = read_table("year,12,24\n2024,100,100")
  after = read_table("year,12,24,36\n2024,100,100,100")
  questions = questions_for(Review(after, [decide(before, :tail, :factor(1.1))]))
  expect questions.map(question => (question.subject, Int(question.swing))) == [(:tail, 1_000)]
}

test "a quarterly step's growth is scaled to years for the tail" {
  tail = questions_for(Review(read_table("year,3,6\n2025,100,101"), []))[0]
  expect tail.outcomes.map(outcome => outcome.factor) == [1, 1.04, 1.08]
}

test "a step with every ratio excluded needs a factor, whichever average was chosen" {
  table = read_table("year,12,24,36\n2024,100,200,220\n2025,100")
  var history: List<Decision> = [decide(table, :tail, :factor(1))]
  history.push(decide(table, ratio_subject(2024, first_span), :exclude))
  history.push(decide(table, :average(first_span), :average(:simple)))
  expect asked(Review(table, history)) == [(:average(first_span), :nothing_to_average)]
  expect questions_for(Review(table, history))[0].outcomes.map(it => it.factor) == [1, 1.1]

  history.push(decide(table, :average(first_span), :factor(1.5)))
  expect asked(Review(table, history)).is_empty()
}

test "an answer that would be too large has no estimate, and its question comes first" {
  table = read_table("year,12,24\n2023,0.01,100000000\n2024,100000000,100000000\n2025,100000000")
  first = questions_for(Review(table, []))[0]
  expect first.subject == :average(first_span) and first.swing == beyond_range
  expect first.outcomes.any(outcome => outcome.estimate is none)
}

// The questions on years, for a table of one age and this tail.
fn year_questions_for(rows: Str, tail: Factor) -> List<Question> {
  table = read_table("year,premium,12\n{rows}")
  questions_for(Review(table, [decide(table, :tail, :factor(tail))]))
}

test "a year is asked about if it has paid nothing and will grow, or will at least double" {
  cases: List<(Text, Factor, Reason?)> = [
    ("2025,100,0", 1, none),
    ("2025,100,0", 1.000_001, :nothing_paid),
    ("2025,100,0", 2, :nothing_paid),
    ("2025,100,0.01", 1.999_999, none),
    ("2025,100,0.01", 2, :immature),
    ("2025,,0", 2, none),
  ]
  for (row, tail, reason) in cases {
    expect year_questions_for(row, tail).first()?.reason == reason
  }
}

test "years come last however large their swings, and the oldest leads a tie" {
  table =
    read_table("year,premium,12,24,36\n2022,100,100,200,200\n2023,900,0\n2024,1800,0\n2025,900,0")
  questions = questions_for(Review(table, []))
  expect questions.map(question => question.subject)
    == [:tail, year_subject(2024), year_subject(2023), year_subject(2025)]
  expect questions[0].swing < questions[3].swing and questions[2].swing == questions[3].swing
}

fn options_of(question: Question) -> List<Choice> {
  question.outcomes.map(outcome => outcome.choice)
}

test "the book's loss ratio is left out if its divisor is 0 or it's over 10" {
  expect options_of(year_questions_for("2025,0.01,1", 2.000_001)[0]) == [:chain_ladder]
  expect options_of(year_questions_for("2025,0.01,0.01", 2)[0]) == [:chain_ladder, :loss_ratio(1)]
  expect options_of(year_questions_for("2025,200000,1000000.04", 2)[0])
    == [:chain_ladder, :loss_ratio(10)]
  expect options_of(year_questions_for("2025,200000,1000000.05", 2)[0]) == [:chain_ladder]
  expect options_of(year_questions_for("2025,0.01,10000000000000", 2)[0]) == [:chain_ladder]
}

test "a lapsed method is asked about in a mature year too, and offered only once" {
  // With the factor of 0.5 counted as 1, the book's loss ratio is 150 / 200.
  csv = "year,premium,12,24\n2024,100,100,50\n2025,100,100"
  choice = each(Choice.chain_ladder, :loss_ratio(0.75))
  before = read_table(csv.replace("2025,100", "2025,99"))
  questions = questions_for(Review(read_table(csv), [decide(before, year_subject(2025), choice)]))
  last = questions[questions.size - 1]
  expect last.reason == :figures_changed and last.lapsed_choice == choice
  expect last.outcomes == [
    Outcome { choice: :chain_ladder, factor: 0.5, estimate: 0 },
    Outcome { choice: :loss_ratio(0.75), factor: 0.5, estimate: 0 },
  ]
}

test "each outcome is what that answer gives, and the questions run out" (
  sketch: Sketch,
  pick: u8,
) {
  table = sketch.table()
  var history = List<Decision>()
  loop {
    review = Review(table, history)
    questions = questions_for(review)
    if questions.is_empty() { break }

    for question in questions {
      var furthest = 0
      for outcome in question.outcomes {
        expect outcome.choice.suits(question.subject)
        answered = Review(table, history + [decide(table, question.subject, outcome.choice)])
        expect outcome.estimate == answered.forecast.estimate()
        furthest = max(furthest, (answered.forecast.estimate() - review.forecast.estimate()).abs())
      }

      expect question.swing == furthest
    }

    // Nothing is asked twice.
    next = questions[0]
    expect not review.choices.has(next.subject)
    outcome = next.outcomes[(pick + history.size) % next.outcomes.size]
    history.push(decide(table, next.subject, outcome.choice))
  }

  expect history.any(decision => decision.subject == :tail)
}

test "the questions, and what each answer would do, are exactly the plain model's" (seed: u64) {
  var rng = random.new(seed)
  for _ in 0..5 {
    (table, answers) = histories.some_draft(edit rng)
    questions = questions_for(Review(table, histories.decisions(answers)))
    expected = model.questions(table, answers)
    expect Map.of(questions, question => (question.subject, question.reason)) == expected
    expect questions.size == expected.size

    years =
      questions.filter_map(it => if it.subject is :year(id) { (-it.swing, id.year) } else { none })
    expect years.is_sorted() and questions.last_items(years.size).all(it => it.subject is :year(_))

    chosen = model.choices(table, answers)
    for question in questions {
      var changes = List<Int>()
      for outcome in question.outcomes {
        var answered = copy chosen
        answered[question.subject] = outcome.choice
        expect outcome.estimate == model.estimate(table, answered)
        changes.push((model.estimate(table, answered) - model.estimate(table, chosen)).abs())
      }

      expect changes.max() == question.swing

      // An option that was left out wouldn't count toward the swing.
      offered = question.outcomes.map(outcome => outcome.choice)
      if question.subject is :ratio(_) { expect offered == [:keep, :exclude, :explain] }
      if question.subject is :year(id) {
        expect offered == model.methods(table, answers, question.subject)
        expect question.outcomes.all(
          it => it.factor.units == model.to_ultimate(table, chosen, id.year)
        )
      }

      if question.subject is :average(_) and question.reason != :nothing_to_average {
        expect Average.all.all(average => offered.has(:average(average)))
      }
    }
  }
}
