// Restates the last signed table in the light of a new one, so that a correction is never taken for
// a payment.
import ./triangle { Age, Paid, Row, Triangle, Year }

// Returns the old table, with the new one's amount in each cell that both have. A year that's no
// older than it was is cut back to its latest amount, or the difference would count as a payment.
// Premiums stay as they were.
pub fn with_corrections(old_table: Triangle, new_table: Triangle) -> Triangle {
  claim result.rows.size == old_table.rows.size
    and every i, row in old_table.rows { is_corrected(result.rows[i], row, old_table, new_table) }
  claim if no_year_has_aged(old_table, new_table) { paid_since(result, new_table) == 0 }

  new_positions = old_table.ages.map(age => new_table.ages.find(age))
  rows = old_table.rows.map(row => corrected_row(row, old_table, new_table, new_positions))
  Triangle { ages: old_table.ages, rows }
}

// `new_positions` says where each of the old table's ages is in the new one.
fn corrected_row(row: Row, old_table: Triangle, new_table: Triangle, new_positions: [Int?]) -> Row {
  claim result.year == row.year and result.paid.size <= row.paid.size
  claim if new_positions == old_table.ages.map(age => new_table.ages.find(age)) {
    is_corrected(result, row, old_table, new_table)
  }

  new_row = new_table.rows.first_where(other => other.year == row.year) else return row
  var paid = copy row.paid
  for at in 0..paid.size {
    if new_positions[at] is some(new_at) and new_at < new_row.paid.size {
      paid[at] = new_row.paid[new_at]
    }
  }

  latest_age = new_table.ages[new_row.paid.size - 1]
  if old_table.ages.find_where(age => age >= latest_age) is some(end) and end < paid.size {
    paid.truncate(end + 1)
    paid[end] = new_row.paid_to_date()
  }

  Row { ..row, paid }
}

// A year that's no older has paid nothing since, and loses only the cells after its present age.
// No other year loses a cell.
spec fn is_corrected(corrected: Row, row: Row, old_table: Triangle, new_table: Triangle) -> Bool {
  end = corrected.paid.size - 1
  corrected.year == row.year
    and every at in 0..end { has_new_amount(corrected, row, at, old_table, new_table) }
    and if age_in(new_table, row.year) is some(age) and not has_aged(row, old_table, new_table) {
      paid_in_year_since(corrected, new_table) == 0
        and old_table.ages.find_where(old_age => old_age >= age) == end
    } else {
      end == row.paid.size - 1 and has_new_amount(corrected, row, end, old_table, new_table)
    }
}

spec fn has_new_amount(
  corrected: Row,
  row: Row,
  at: Int,
  old_table: Triangle,
  new_table: Triangle,
) -> Bool {
  (amount_at(new_table, row.year, old_table.ages.get(at)) else row.paid.get(at))
    == corrected.paid.get(at)
}

spec fn amount_at(table: Triangle, year: Year, age: Age?) -> Paid? {
  row = try table.rows.first_where(row => row.year == year)
  row.paid.get(try table.ages.find(try age))
}

spec fn age_in(table: Triangle, year: Year) -> Age? {
  row = try table.rows.first_where(row => row.year == year)
  table.ages.get(row.paid.size - 1)
}

spec fn has_aged(row: Row, old_table: Triangle, new_table: Triangle) -> Bool {
  now = age_in(new_table, row.year) else return false
  old_table.ages.get(row.paid.size - 1) is some(before) and before < now
}

pub spec fn no_year_has_aged(old_table: Triangle, new_table: Triangle) -> Bool {
  every row in old_table.rows { not has_aged(row, old_table, new_table) }
}

// All that has been paid since `before`, for the years that are still in the table.
pub spec fn paid_since(before: Triangle, table: Triangle) -> Int {
  before.rows.sum(row => paid_in_year_since(row, table))
}

pub spec fn paid_in_year_since(before: Row, table: Triangle) -> Int {
  now = table.rows.first_where(row => row.year == before.year) else return 0
  now.paid[now.paid.size - 1] - before.paid[before.paid.size - 1]
}
