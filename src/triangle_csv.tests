test "a spreadsheet's export is read in cents, with its years in order" {
  table =
    parse("\u{feff}Year,12,24,\r\n2026, 1100 ,,\r\n,,,\r\n2025,1000.5,\"1500.25\",\r\n", "2026Q4")
  expect table.ages == [12, 24]
  expect table.rows
    == [Row { year: 2025, paid: [100_050, 150_025] }, Row { year: 2026, paid: [110_000] }]
}

fn refusal(text: Str) -> Text {
  _ = parse(text, "2026Q4") catch e {
    expect e.status == 400 and e.client_code() == "bad_table"
    return e.public_message()
  }

  "accepted"
}

test "a table of the wrong shape is refused" {
  expect refusal("") == "the table is empty"
  expect refusal("2025,100,150\n2026,110,160").starts_with("the first row must be a label")
  expect refusal("year,12,12\n2025,1,2") == "the ages must increase"
  expect refusal("year,0\n2025,1") == "each age must be 1 to 1200 months"
  expect refusal("year,12") == "no year has an amount at the last age"
  expect refusal("year,12,24\n2025,1") == "no year has an amount at the last age"
  expect refusal("year,12\n2025,1,2") == "row 2 has more amounts than there are ages"
  expect refusal("year,12\n2025,1\n2025,2") == "2025 is listed twice"
  expect refusal("year,12\n2025,1\n2026,") == "row 3 has no amounts"
  expect refusal("year,12\nTotal,1") == "row 2 must begin with a year"
  expect refusal("year,12\n2025,\"1") != "accepted"
}

test "an amount is never rounded or guessed" {
  cell = each("", "1.005", "-1", "\"1,000\"", "1.23E+11", "n/a", "10000000000000.01")
  expect refusal("year,12,24\n2025,{cell},5").starts_with("row 2, column 2 must be")
}

test "the second column may have premiums, and a blank one is none" {
  table =
    parse("year,{each("premium", "Premium", " PREMIUM ")},12,24\n2026, ,0\n2025,0.01,1,2", "2026Q4")
  expect table.ages == [12, 24]
  expect table.rows
    == [Row { year: 2025, paid: [100, 200], premium: 1 }, Row { year: 2026, paid: [0] }]
}

test "a premium is an amount above 0" {
  cell = each("0", "0.00", "-5", "abc", "1.005", "\"1,000\"", "1E+3", "10000000000000.01")
  expect refusal("year,premium,12\n2025,{cell},5").starts_with("row 2's premium must be")
}

test "a premium is never taken for an age or a payment" {
  expect refusal("year,premium\n2025,1").starts_with("the first row must be a label")
  expect refusal("year,12,premium\n2025,1,1") == "each age must be 1 to 1200 months"
  expect refusal("year,premium,premium,12\n2025,1,1,1") == "each age must be 1 to 1200 months"
  expect refusal("year,premium,12\n2025,1,1\n2026,1,") == "row 3 has no amounts"
  expect refusal("year,premium,12\n2025,1,1\n2026,,") == "row 3 has no amounts"
  expect refusal("year,premium,12\n2025,1,1,1") == "row 2 has more amounts than there are ages"
  expect refusal("year,premium,12\n2025,1,x").starts_with("row 2, column 3 must be")
}

test "a future zero is named by its row in the file, and a premium isn't an amount" {
  expect refusal("year,premium,12,24\n2025,5,1,0\n\n2027,5,0\n2026,5,1,0").starts_with("row 5 ends")
}

fn table_text(years: Int, ages: Int, has_premiums: Bool) -> Text {
  var text = if has_premiums { "year,premium" } else { "year" }
  for age in 1..=ages { text.add(",{age}") }
  amounts = if has_premiums { ages + 1 } else { ages }
  for year in 1..=years { text.add("\n{year}" + ",10000000000000".repeat(amounts)) }
  text
}

test "a table can have 60 years and 240 ages" {
  has_premiums = each(false, true)
  expect refusal(table_text(60, 240, has_premiums)) == "accepted"
  expect refusal(table_text(61, 1, has_premiums)) == "a table can have 60 years"
  expect refusal(table_text(1, 241, has_premiums)) == "a table can have 240 ages"
}

test "a table reads back as it was written" (first: Paid, later: List<Paid>) {
  paid = [first] + later.first_items(max_ages - 1)
  var header = "year", line = "2025"
  for i, cents in paid {
    header.add(",{i + 1}")
    line.add(",{cents / 100}.{(cents % 100).zero_pad(2)}")
  }

  expect parse("{header}\n{line}", "9999Q4").rows == [Row { year: 2025, paid }]
}

// Few characters, so that some texts get past the header.
type Mark = Int where 0 <= it <= 9

test "any text is read or refused as a bad table" (has_header: Bool, marks: List<Mark>) {
  var text = if has_header { Text(each("year,12,24\n", "year,premium,12\n")) } else { "" }
  for mark in marks { text.push("12,,\n\r\". x"[mark]) }
  _ = refusal(text)
}
