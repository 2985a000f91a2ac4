// Reads a triangle as a spreadsheet exports it, with ages across the top and years down the side:
//
//     year,12,24
//     2025,1000.00,1500.00
//     2026,1100.00,
//
// A column headed `premium` may come before the ages.
import csv
import error
import ./calendar { age_at_end_of, Quarter }
import ./triangle { Age, max_ages, max_years, Paid, Premium, Row, Triangle, Year }

type Money = Decimal(2)

pub fn parse(text: Str, quarter: Quarter) -> Triangle {
  var reader = csv.reader(text, ',')
  reader.max_cells = 1_000
  header = next_cells(edit reader) else fail bad_table("the table is empty")
  has_premiums = header.get(1) is some(label) and label.equals_no_case_ascii("premium")
  ages = parse_ages(header, has_premiums)

  var rows = List<Row>()
  while next_cells(edit reader) is some(cells) {
    row = parse_row(cells, reader.row_number, has_premiums)
    if row.paid.size > ages.size {
      fail bad_table("row {reader.row_number} has more amounts than there are ages")
    }

    if ends_with_future_zero(row, ages, quarter) {
      fail bad_table(
        "row {reader.row_number} ends with 0 at an age that's still to come, so leave future cells blank"
      )
    }

    if rows.any(other => other.year == row.year) { fail bad_table("{row.year} is listed twice") }
    if rows.size == max_years { fail bad_table("a table can have {max_years} years") }
    rows.push(row)
  }

  // Otherwise the allowance for later growth would start from an age that has no figures.
  if not rows.any(row => row.paid.size == ages.size) {
    fail bad_table("no year has an amount at the last age")
  }

  rows.sort_by(row => row.year)
  Triangle { ages, rows }
}

// A row's last amount is all that its year has paid, so a 0 in place of a blank would wipe that
// out.
fn ends_with_future_zero(row: Row, ages: [Age], quarter: Quarter) -> Bool {
  row.paid is [.., _, 0] and age_at_end_of(quarter, row.year) <= ages[row.paid.size - 2]
}

fn bad_table(take why: error.Sentence) -> error.Error { error.bad_request(why, code: "bad_table") }

// Returns the next row that isn't blank, without its trailing blank cells.
fn next_cells(edit reader: csv.Reader) -> List<Text>? {
  while (reader.next() catch e { fail bad_table("{e.kind.message()}, on line {e.line}") }) {
    last = reader.row.find_last_where(cell => not cell.is_blank()) else continue
    return reader.row[..last + 1].map(cell => Text(cell.trim()))
  }

  none
}

fn first_age_column(has_premiums: Bool) -> Size {
  if has_premiums { 2 } else { 1 }
}

fn parse_ages(header: [Text], has_premiums: Bool) -> List<Age> {
  first = first_age_column(has_premiums)

  // Without this test, a table with no header could lose its first year's payments.
  if header.size <= first or header[0].to_int() is not none {
    fail bad_table("the first row must be a label and then the ages, such as year,12,24")
  }

  if header.size - first > max_ages { fail bad_table("a table can have {max_ages} ages") }

  var ages = List<Age>()
  for cell in header[first..] {
    age = parse_age(cell) else fail bad_table("each age must be 1 to 1200 months")
    if ages.last() is some(before) and before >= age { fail bad_table("the ages must increase") }
    ages.push(age)
  }

  ages
}

fn parse_row(cells: [Text], number: Int, has_premiums: Bool) -> Row {
  first = first_age_column(has_premiums)
  year = parse_year(cells[0]) else fail bad_table("row {number} must begin with a year")
  if cells.size <= first { fail bad_table("row {number} has no amounts") }

  var premium: Premium? = none
  if has_premiums and not cells[1].is_empty() {
    premium = parse_premium(cells[1]) else fail bad_table(
      "row {number}'s premium must be blank, or 0.01 to 10 trillion in whole cents, as in 1234.50"
    )
  }

  var paid = List<Paid>()
  for column in first..cells.size {
    amount = parse_amount(cells[column]) else fail bad_table(
      "row {number}, column {column + 1} must be 0 to 10 trillion, in whole cents, as in 1234.50"
    )
    paid.push(amount)
  }

  Row { year, paid, premium }
}

fn parse_age(cell: Str) -> Age? { Age.of(try cell.to_int()) }

fn parse_year(cell: Str) -> Year? { Year.of(try cell.to_int()) }

fn parse_premium(cell: Str) -> Premium? { Premium.of(try parse_amount(cell)) }

fn parse_amount(cell: Str) -> Paid? {
  // A spreadsheet writes 1.23E+11 for an amount that's too wide, and that has lost its last digits.
  if cell.has('e') or cell.has('E') { return none }

  amount = try Money.read(cell)
  Paid.of(amount.units)
}
