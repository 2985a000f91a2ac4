import ./choices { Subject }
import ./growth { steps_of }
import ./samples { first_span, premium_csv, read_table, second_span, Sketch, table_2025 }

fn forecast_with(table: Triangle, choices: [(Subject, Choice)]) -> Forecast {
  var chosen = Choices()
  for (subject, choice) in choices { chosen[subject] = choice }
  project(table, factors_for(steps_of(table), chosen), chosen)
}

test "with no choices, the forecast is the weighted chain ladder" {
  forecast = forecast_with(table_2025(), [])
  expect forecast.factors == [1.8, 1.104933, 1]
  expect forecast.to_ultimate == [1.988879, 1.104933, 1]
  expect forecast.years.map(year => Int(year.unpaid)) == [0, 0, 0, 0, 15_740, 98_888]
  expect forecast.estimate() == 114_628 and forecast.paid() == 1_078_700
}

// Taylor and Ashe's triangle, whose chain-ladder reserve Mack (1993) gives as 18,680,856.
const taylor_ashe = """
  year,12,24,36,48,60,72,84,96,108,120
  1,357848,1124788,1735330,2218270,2745596,3319994,3466336,3606286,3833515,3901463
  2,352118,1236139,2170033,3353322,3799067,4120063,4647867,4914039,5339085
  3,290507,1292306,2218525,3235179,3985995,4132918,4628910,4909315
  4,310608,1418858,2195047,3757447,4029929,4381982,4588268
  5,443160,1136350,2128333,2897821,3402672,3873311
  6,396132,1333217,2180715,2985752,3691712
  7,440832,1288463,2419861,3483130
  8,359480,1421128,2864498
  9,376686,1363294
  10,344014
  """

test "the forecast agrees with a published reserve, as far as factors of six places allow" {
  forecast = forecast_with(read_table(taylor_ashe), [])
  ultimate = forecast.estimate() + forecast.paid()
  expect (forecast.estimate() - 1_868_085_600).abs() <= ultimate / 1_000_000
}

test "exclusions, averages and the tail all reach the factors" {
  forecast = forecast_with(table_2025(), [
    (ratio_subject(2023, first_span), :exclude),
    (ratio_subject(2021, first_span), :explain),
    (:average(second_span), :average(:median)),
    (:tail, :factor(1.05)),
  ])
  expect forecast.factors == [1.5, 1.1, 1.05]
  expect forecast.years.map(year => Int(year.unpaid))
    == [8_250, 8_360, 8_325, 16_500, 23_250, 73_250]
}

test "an exclusion that leaves only a fall in payments takes no paid money away" {
  table = read_table("year,12,24\n2023,100,50\n2024,100,400\n2025,100")
  forecast = forecast_with(table, [(ratio_subject(2024, first_span), :exclude)])
  expect forecast.factors[0] == 0.5
  expect forecast.years.map(year => year.ultimate()) == [5_000, 40_000, 10_000]
}

test "a forecast that's too large fails, and doesn't wrap" {
  table = read_table("year,12,24\n2024,0.01,1000000\n2025,1000000000")
  expect forecast_with(table, []) fails TooLarge {}
}

test "a year on a loss ratio has the share of its expected cost that's still to come" {
  table = read_table(premium_csv)
  forecast = forecast_with(table, [(year_subject(2025), :loss_ratio(0.7))])
  expect forecast.years.map(year => Int(year.unpaid)) == [0, 25_000, 116_667]
  expect forecast.years[2].expected == Expected { loss_ratio: 0.7, cents: 175_000 }
  expect forecast.years[2].ultimate() == 196_667
  expect forecast_with(table, [(year_subject(2025), :chain_ladder)]) == forecast_with(table, [])
}

test "the payments of a year on a loss ratio still count in the ratios" {
  table = read_table("year,premium,12,24\n2024,100,100,300\n2025,,100")
  expect forecast_with(table, [(year_subject(2024), :loss_ratio(0))]).estimate() == 20_000
}

test "an expected cost is rounded first, and halves go up both times" {
  // 4.5 cents are expected, and half of 5 is still to come.
  table = read_table("year,premium,12\n2025,0.09,0")
  year =
    forecast_with(table, [(:tail, :factor(2)), (year_subject(2025), :loss_ratio(0.5))]).years[0]
  expect year.expected?.cents == 5 and year.unpaid == 3
}

test "with no growth ahead, a year on a loss ratio costs what it has paid" {
  table = read_table("year,premium,12,24\n2024,,100,{each(0, 50, 100)}\n2025,1000,70")
  expect forecast_with(table, [(year_subject(2025), :loss_ratio(10))]).years[1].ultimate() == 7_000
}

test "the largest premium, loss ratio, payment and factor all fit together" {
  table = read_table("year,premium,12\n2025,10000000000000,10000000000000")
  tail: (Subject, Choice) = (:tail, :factor(1_000_000_000_000))
  expect forecast_with(table, [tail, (year_subject(2025), :loss_ratio(10))]).estimate()
    == 9_999_999_999_990_000
  expect forecast_with(table, [tail]) fails TooLarge {}
}

// The same forecast, in floats and straight from the table's cells.
fn model_estimate(table: Triangle, is_excluded: fn(Year, Int) -> Bool) -> F64 {
  var total = 0.0
  for row in table.rows {
    paid = F64(row.paid[row.paid.size - 1])
    var ultimate = paid
    for at in row.paid.size..table.ages.size {
      var earlier = 0, later = 0
      for other in table.rows {
        if other.paid.size <= at or other.paid[at - 1] == 0 { continue }
        if is_excluded(other.year, at) { continue }
        earlier += other.paid[at - 1]
        later += other.paid[at]
      }

      if earlier > 0 { ultimate *= F64(later) / F64(earlier) }
    }

    if ultimate > paid { total += ultimate - paid }
  }

  total
}

test "any exclusions agree with a plain model, and keep what was paid" (sketch: Sketch, bits: u32) {
  table = sketch.table()
  var choices = Choices()
  for at, step in steps_of(table) {
    for ratio in step.ratios {
      if is_set(bits, ratio.year, at + 1) {
        choices[ratio_subject(ratio.year, step.span)] = :exclude
      }
    }
  }

  forecast = project(table, factors_for(steps_of(table), choices), choices)
  expect forecast.paid() == table.rows.sum(row => row.paid[row.paid.size - 1])

  // The model doesn't round. That's worth half a cent a year, and a few millionths of the total.
  model = model_estimate(table, (year, at) => is_set(bits, year, at))
  allowed = 3.0 + 0.000_01 * (model + F64(forecast.paid()))
  expect (F64(forecast.estimate()) - model).abs() <= allowed
}

fn is_set(bits: u32, year: Year, at: Int) -> Bool { ((bits >> ((year - 2020) * 4 + at)) & 1) == 1 }
