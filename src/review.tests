import random
import ./choices { Choice, ratio_subject, year_subject }
import ./decisions { has_subject }
import ./growth { Span }
import ./histories
import ./model
import ./samples { csv_2025, decide, first_span, premium_csv, read_table, second_span, table_2025 }

fn sample_decisions() -> List<Decision> {
  [
    decide(table_2025(), ratio_subject(2023, first_span), :exclude),
    decide(table_2025(), :average(first_span), :average(:median)),
    decide(table_2025(), :average(second_span), :average(:simple)),
    decide(table_2025(), :tail, :factor(1.05)),
  ]
}

// Says which of the sample decisions stand after this edit to the table.
fn standing_after(before: Str, after: Str) -> List<Bool> {
  expect csv_2025.contains(before)
  review = Review(read_table(csv_2025.replace(before, after)), sample_decisions())
  expect review.decisions.size + review.lapsed.size == 4
  sample_decisions().map(decision => review.choices.has(decision.subject))
}

test "decisions stand when only other figures change" {
  expect standing_after("2025,1000", "2025,1200\n2026,900") == [true, true, true, true]
}

test "a cent's change in either amount ends a decision on their ratio" {
  expect standing_after("2023,1000,", "2023,1000.01,") == [false, false, true, true]
  expect standing_after(",3000,", ",2999.99,") == [false, false, false, false]
}

test "the same ratio from other amounts ends a decision" {
  expect not standing_after("2023,1000,3000", "2023,2000,6000")[0]
}

test "a new or removed ratio ends the choice of its average, but not decisions on other ratios" {
  expect standing_after("2025,1000", "2025,1000,1500") == [true, false, true, true]
  expect standing_after("2020,1000,1500,1650\n", "") == [true, false, false, false]
}

test "a new last age ends the allowance for later growth" {
  longer = standing_after("36\n2020,1000,1500,1650", "36,48\n2020,1000,1500,1650,1650")
  expect longer == [true, true, true, false]
  expect standing_after("24,36", "24,48") == [true, true, false, false]
}

test "a later decision replaces an earlier one" {
  history = sample_decisions() + [decide(table_2025(), :tail, :factor(1.2))]
  review = Review(table_2025(), history)
  expect review.decisions.size == 4 and review.forecast.factors == [1.5, 1.10625, 1.2]
}

test "a subject that the table lacks has no figures" {
  table = read_table("year,12,24,36\n2023,0,5,6\n2024,1")
  ratio = ratio_subject(each(2022, 2023, 2024), first_span)
  for subject in [ratio, :average(Span { from: 12, to: 36 })] {
    expect basis_for(table, subject) is none and not has_subject(table, subject)
  }
}

// Says which decisions stand after this edit: on a ratio, an average, the tail and 2025's method.
fn standing_with_premiums(before: Str, after: Str) -> List<Bool> {
  expect premium_csv.contains(before)
  table = read_table(premium_csv)
  history = [
    decide(table, ratio_subject(2024, first_span), :keep),
    decide(table, :average(first_span), :average(:median)),
    decide(table, :tail, :factor(1)),
    decide(table, year_subject(2025), each(Choice.chain_ladder, :loss_ratio(0.7))),
  ]
  review = Review(read_table(premium_csv.replace(before, after)), history)
  history.map(decision => review.choices.has(decision.subject))
}

test "a year's method outlasts payments, corrections and shifted ages" {
  expect standing_with_premiums(",800", ",800,2000") == [true, false, true, true]
  expect standing_with_premiums(",800", ",9000") == [true, true, true, true]
  expect standing_with_premiums("12,24,36", "15,27,39") == [false, false, false, true]
}

test "a premium that changes or goes ends its own year's decision, and no other" {
  expect standing_with_premiums("2025,2500", each("2025,2500.01", "2025,", "2026,2500"))
    == [true, true, true, false]
  expect standing_with_premiums(",2000,", each(",2100,", ",,")) == [true, true, true, true]
}

test "the decisions that stand, and their forecast, are exactly the plain model's" (seed: u64) {
  var rng = random.new(seed)
  for _ in 0..10 {
    (table, answers) = histories.some_draft(edit rng)
    review = Review(table, histories.decisions(answers))
    chosen = model.choices(table, answers)
    expect review.choices == chosen
    expect review.forecast.factors.map(factor => factor.units) == model.factors(table, chosen)
    expect review.forecast.years.map(year => Int(year.unpaid)) == model.unpaid(table, chosen)
  }
}

test "a year's method changes no other year, and keeps within its expected cost" (seed: u64) {
  var rng = random.new(seed)
  (table, answers) = histories.some_draft(edit rng)
  history = histories.decisions(answers)
  before = Review(table, history).forecast
  for at, row in table.rows {
    if row.premium is none { continue }
    subject = year_subject(row.year)
    choice = histories.some_choice(edit rng, subject)
    after = Review(table, history + [decide(table, subject, choice)]).forecast
    expect after.factors == before.factors
    for i, year in after.years { expect i == at or year == before.years[i] }

    year = after.years[at]
    expect year.paid == row.paid_to_date() and (year.expected is none) == (choice == :chain_ladder)
    if year.expected is some(cost) { expect 0 <= year.unpaid <= cost.cents }
  }
}
