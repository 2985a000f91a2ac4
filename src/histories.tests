// Random books, whose tables change from quarter to quarter in every way that an analyst's can.
// A Sketch (samples.tests) shrinks better, but is seldom large, or much like the one before it.
import random { Rng }
import ./choices { Choice, Subject }
import ./decisions { Decision }
import ./growth { Average, Factor }
import ./model { Answer }
import ./samples { decide }
import ./triangle { Age, Paid, Premium, Row, Triangle }

// In thousandths. Most are close together, so that the others are unusual.
const growths = [1_500, 1_500, 1_490, 1_510, 1_523, 1_477, 1_501, 1_000, 3_100, 870, 0]

fn next_amount(edit rng: Rng, paid: Paid) -> Paid {
  if paid == 0 { return 10_000 + rng.below(3) * 3_333 }
  paid * growths[rng.below(growths.size)] / 1_000
}

// The smallest makes the book's loss ratio too high to offer.
const premiums: [Premium?] = [none, 25_000, 25_001, 40_000, 77_777, 1]

fn some_premium(edit rng: Rng) -> Premium? { premiums[rng.below(premiums.size)] }

fn has_premiums(table: Triangle) -> Bool { table.rows.any(row => row.premium is not none) }

// As when it's read from CSV, the table ends at the last age that some year has reached.
fn table_of(ages: [Age], take rows: List<Row>) -> Triangle {
  width = rows.map(row => row.paid.size).max() else panic("there's a year")
  var kept = copy ages.first_items(width)
  while kept.size < width { kept.push(kept[kept.size - 1] + 12) }
  Triangle { ages: kept, rows }
}

// One book in three starts with no premiums. The table could be 1990's.
pub fn first_table(edit rng: Rng) -> Triangle {
  (years, width, is_priced) = (1 + rng.below(8), 1 + rng.below(4), rng.below(3) > 0)
  var rows = List<Row>()
  for i in 0..years {
    var paid: List<Paid> = [next_amount(edit rng, 0)]
    while paid.size < min(years - i, width) {
      paid.push(next_amount(edit rng, paid[paid.size - 1]))
    }

    premium = if is_priced { some_premium(edit rng) } else { none }
    rows.push(Row { year: 1983 + i, paid, premium })
  }

  table_of([12], rows)
}

// One table in five is unchanged. In the others, any of these changes may meet.
pub fn next_table(edit rng: Rng, table: Triangle) -> Triangle {
  if rng.below(5) == 0 { return table }

  var rows = table.rows.map(row => next_row(edit rng, row))
  if rows.size > 1 and rng.below(2) == 0 { _ = rows.remove(rng.below(rows.size)) }
  if rng.below(2) == 0 {
    rows.push(Row { year: rows[rows.size - 1].year + 1, paid: [next_amount(edit rng, 0)] })
  }

  if has_premiums(table) or rng.below(10) == 0 {
    for edit row in rows {
      if rng.below(4) == 0 { row.premium = some_premium(edit rng) }
    }
  }

  ages: List<Age> = match rng.below(12) {
    0 => table.ages.map(age => age + 3)
    1 if table.ages[0] > 3 => table.ages.map(age => age - 3)
    2 => List.filled_by(table.ages.size, i => 6 * (i + 1))
    else => table.ages
  }

  table_of(ages, rows)
}

// A year may have an amount corrected, and may gain a cell or lose one.
fn next_row(edit rng: Rng, row: Row) -> Row {
  var paid = copy row.paid
  if rng.below(5) == 0 {
    at = rng.below(paid.size)
    is_a_cent = paid[at] > 0 and rng.below(2) == 0
    paid[at] = if is_a_cent { paid[at] + 1 } else { next_amount(edit rng, paid[at]) }
  }

  match rng.below(8) {
    0..=2 if paid.size < 6 => paid.push(next_amount(edit rng, paid[paid.size - 1]))
    3 if paid.size > 1 => _ = paid.pop()
    else => {}
  }

  Row { ..row, paid }
}

const given_factors: [Factor] = [1, 1.031, 1.250_005, 0.9]

const loss_ratios: [Factor] = [0, 0.5, 0.654_321, 10]

pub fn some_choice(edit rng: Rng, subject: Subject) -> Choice {
  match subject {
    :ratio(_) => [Choice.keep, :explain, :exclude, :exclude][rng.below(4)]
    :average(_) if rng.below(5) == 0 => :factor(given_factors[rng.below(4)])
    :average(_) => :average(Average.all[rng.below(5)])
    :tail => :factor(given_factors[rng.below(3)])
    :year(_) if rng.below(4) == 0 => :chain_ladder
    :year(_) => :loss_ratio(loss_ratios[rng.below(4)])
  }
}

// Decides about a third of the table's subjects.
pub fn some_answers(edit rng: Rng, table: Triangle) -> List<Answer> {
  model.subjects(table).filter_map(subject => {
    if rng.below(3) > 0 { return none }
    Answer { subject, choice: some_choice(edit rng, subject), seen: table }
  })
}

// These leave room for `next_table` to grow them.
const mistyped_amounts: [Paid] = [1, 100_000_000, 100_000_000_000, 100_000_000_000_000]
const mistyped_premium: Premium = 1_000_000_000_000_000
const mistyped_factors: [Factor] = [1_000, 1_000_000, 999_999_999, 1_000_000_000_000]

pub fn mistype_amounts(edit rng: Rng, table: Triangle) -> Triangle {
  rows = table.rows.map(row => {
    paid =
      row.paid.map(cents => if rng.below(12) == 0 { mistyped_amounts[rng.below(4)] } else { cents })
    premium = row.premium.map(cents => if rng.below(12) == 0 { mistyped_premium } else { cents })
    Row { year: row.year, paid, premium }
  })

  Triangle { ages: table.ages, rows }
}

pub fn mistyped_answers(edit rng: Rng, table: Triangle) -> List<Answer> {
  some_answers(edit rng, table).map(answer => {
    if answer.subject is :ratio(_) | :year(_) or rng.below(2) == 0 { return answer }
    Answer { ..answer, choice: :factor(mistyped_factors[rng.below(4)]) }
  })
}

fn dollars(cents: Int) -> Text { "{cents / 100}.{(cents % 100).zero_pad(2)}" }

pub fn csv_of(table: Triangle) -> Text {
  var text = if has_premiums(table) { "year,premium" } else { "year" }
  for age in table.ages { text.add(",{age}") }
  for row in table.rows {
    text.add("\n{row.year}")
    if has_premiums(table) {
      text.add("," + (row.premium.map(cents => dollars(cents)) else ""))
    }

    for cents in row.paid { text.add(",{dollars(cents)}") }
  }

  text
}

pub fn decisions(answers: [Answer]) -> List<Decision> {
  answers.map(answer => decide(answer.seen, answer.subject, answer.choice))
}

// A table, with the answers that were given on it and on the two before it.
pub fn some_draft(edit rng: Rng) -> (Triangle, List<Answer>) {
  var table = first_table(edit rng), answers = List<Answer>()
  for _ in 0..2 {
    answers.append(some_answers(edit rng, table))
    table = next_table(edit rng, table)
  }

  answers.append(some_answers(edit rng, table))
  (table, answers)
}
