// The forecast. By the chain ladder, a year's payments so far are grown by the factors still ahead
// of it. On a loss ratio (the Bornhuetter-Ferguson method), those factors say how much of the
// year's expected cost is still to come.
//
// Choices only ever reach the factors and what's unpaid. What has been paid is read straight from
// the table.
import ./choices { Choice, Choices, ratio_subject, year_subject }
import ./growth { Average, compound, Factor, no_growth, Ratio, Step, TooLarge }
import ./triangle { Age, max_years, Paid, Premium, Row, Triangle, Year }

// The ratios that go into a step's average.
pub fn kept_ratios(step: Step, choices: Choices) -> List<Ratio> {
  step.ratios.filter(ratio => choices.get(ratio_subject(ratio.year, step.span)) != :exclude)
}

// Returns none if the choice is an average and there's nothing to average. Until the actuary
// chooses, it's the weighted average.
pub fn chosen_factor(kept: [Ratio], choice: Choice?) -> Factor? {
  match choice {
    some(:factor(factor)) => factor
    some(:average(average)) => average.over(kept)
    else => Average.weighted.over(kept)
  }
}

// A step with nothing to average adds no growth until the actuary gives it a factor.
pub fn step_factor(step: Step, choices: Choices) -> Factor {
  chosen_factor(kept_ratios(step, choices), choices.get(:average(step.span))) else no_growth
}

pub fn tail_factor(choices: Choices) -> Factor {
  if choices.get(:tail) is some(:factor(factor)) { factor } else { no_growth }
}

// Whether each factor is the one that was given, or else the chosen average of the ratios that are
// kept. It doesn't call the functions above, so that one slip can't change both.
pub spec fn follows(factors: [Factor], steps: [Step], choices: Choices) -> Bool {
  factors.size == steps.size + 1
    and every at in 0..steps.size { is_step_factor(factors[at], steps[at], choices) }
    and factors[steps.size] == if choices.get(:tail) is some(:factor(given)) { given } else { 1 }
}

spec fn is_step_factor(factor: Factor, step: Step, choices: Choices) -> Bool {
  choice = choices.get(:average(step.span))
  if choice is some(:factor(given)) { return factor == given }

  kept = step.ratios.filter(ratio => choices.get(ratio_subject(ratio.year, step.span)) != :exclude)
  average: Average = if choice is some(:average(chosen)) { chosen } else { :weighted }
  factor == (average.over(kept) else 1)
}

// The growth from each of the table's ages to the next. The last one is the tail.
pub fn factors_for(steps: [Step], choices: Choices) -> List<Factor> {
  claim follows(result, steps, choices)

  steps.map(step => step_factor(step, choices)) + [tail_factor(choices)]
}

// In cents. Every year of a table can have this much, and the total still fits in an Int.
pub type Unpaid = Int where 0 <= it <= 100_000_000_000_000_000

// What a year on a loss ratio is expected to cost, before any of its payments are known.
pub data Expected { loss_ratio: Factor, cents: Unpaid }

pub fn Expected.new(premium: Premium, loss_ratio: Factor) -> Expected {
  cents = premium.mul_div(loss_ratio.units, no_growth.units, :half_up) else fail TooLarge {}
  Expected { loss_ratio, cents: Unpaid.of(cents) else fail TooLarge {} }
}

// Returns none if the year follows the chain ladder.
pub fn expected_cost(year: Year, premium: Premium?, choices: Choices) -> Expected? {
  earned = try premium
  expected_under(try choices.get(year_subject(year)), earned)
}

// Only a loss ratio gives an expected cost.
pub fn expected_under(method: Choice, premium: Premium) -> Expected? {
  :loss_ratio(loss_ratio) = method else return none
  Expected(premium, loss_ratio)
}

pub data YearForecast {
  year: Year,
  age: Age,
  paid: Paid,
  to_ultimate: Factor,
  unpaid: Unpaid,
  expected: Expected? = none,
}

// All that the year's claims are forecast to cost.
pub fn YearForecast.ultimate(self) -> Int { @paid + @unpaid }

// `factors` and `to_ultimate` have an entry for each of the table's ages.
pub data Forecast { factors: List<Factor>, to_ultimate: List<Factor>, years: List<YearForecast> }
  where years.size <= max_years

// All of the years' unpaid claims, in cents.
pub type Estimate = Int where it >= 0

pub fn Forecast.estimate(self) -> Estimate { @years.sum(year => year.unpaid) }

pub fn Forecast.paid(self) -> Int { @years.sum(year => year.paid) }

// Whether each year's unpaid claims come from the factors still ahead of it, by its own method.
pub spec fn Forecast.grows_from(self, table: Triangle, choices: Choices) -> Bool {
  last = table.ages.size - 1
  @factors.size == last + 1
    and @to_ultimate.size == last + 1
    and @to_ultimate[last] == @factors[last]
    and every at in 0..last {
      is_product(@to_ultimate[at], @factors[at], @to_ultimate[at + 1])
    }
    and @years.size == table.rows.size
    and every i, year in @years {
      @to_ultimate.get(table.rows[i].paid.size - 1) == year.to_ultimate
        and table.ages.get(table.rows[i].paid.size - 1) == year.age
        and follows_method(year, table.rows[i].premium, choices.get(year_subject(year.year)))
    }
}

spec fn follows_method(year: YearForecast, premium: Premium?, choice: Choice?) -> Bool {
  if premium is some(earned) and choice is some(:loss_ratio(ratio)) {
    year.expected is some(cost)
      and cost.loss_ratio == ratio
      and is_rounded(cost.cents, earned * ratio.units)
      and is_share_to_come(year.unpaid, cost.cents, year.to_ultimate.units)
  } else {
    year.expected is none
      and is_rounded(year.unpaid, year.paid * max(year.to_ultimate.units - 1_000_000, 0))
  }
}

// It's cost * (F - 1) / F, with halves going up. `growth` is F, in millionths.
spec fn is_share_to_come(unpaid: Int, cost: Int, growth: Int) -> Bool {
  if growth <= 1_000_000 { return unpaid == 0 }
  -growth < 2 * (unpaid * growth - cost * (growth - 1_000_000)) <= growth
}

spec fn is_product(product: Factor, first: Factor, second: Factor) -> Bool {
  is_rounded(product.units, first.units * second.units)
}

// To the nearest whole number, with halves going up.
spec fn is_rounded(whole: Int, millionths: Int) -> Bool {
  -500_000 < whole * 1_000_000 - millionths <= 500_000
}

pub fn project(table: Triangle, take factors: List<Factor>, choices: Choices) -> Forecast {
  require factors.size == table.ages.size
  claim if succeeds {
    result.factors == old factors and result.grows_from(table, choices)
  }

  // Whatever the factors are, every year keeps all of its payments, and costs at least that much.
  claim if succeeds {
    result.years.size == table.rows.size and every i in 0..table.rows.size {
      result.years[i].year == table.rows[i].year
        and table.rows[i].paid.last() == result.years[i].paid
        and result.years[i].ultimate() >= result.years[i].paid
    }
  }

  claim if succeeds {
    every year in result.years {
      if year.expected is some(cost) { year.unpaid <= cost.cents }
    }
  }

  to_ultimate = running_products(factors)
  years = table.rows.map(row => {
    at = row.paid.size - 1
    project_year(row, table.ages[at], to_ultimate[at], choices)
  })

  Forecast { factors, to_ultimate, years }
}

// The estimate that `project` would give, or none if it's too large. A large table's questions and
// movements try thousands of these, so it doesn't build each year's forecast.
pub fn estimate_by(table: Triangle, factors: [Factor], choices: Choices) -> Estimate? {
  to_ultimate = running_products(factors) catch TooLarge { return none }
  table.rows.sum(row => unpaid_in(row, to_ultimate, choices)) catch TooLarge { return none }
}

pub fn unpaid_in(row: Row, to_ultimate: [Factor], choices: Choices) -> Int {
  expected = expected_cost(row.year, row.premium, choices)
  unpaid_by_method(row.paid_to_date(), expected, to_ultimate[row.paid.size - 1])
}

// All of the growth that's still ahead, at each age.
pub fn running_products(factors: [Factor]) -> List<Factor> {
  var to_ultimate = copy factors
  for at in reverse 1..factors.size {
    to_ultimate[at - 1] = compound(factors[at - 1], to_ultimate[at])
  }

  to_ultimate
}

fn project_year(row: Row, age: Age, to_ultimate: Factor, choices: Choices) -> YearForecast {
  (paid, expected) = (row.paid_to_date(), expected_cost(row.year, row.premium, choices))
  unpaid = unpaid_by_method(paid, expected, to_ultimate)
  YearForecast { year: row.year, age, paid, to_ultimate, unpaid, expected }
}

pub fn unpaid_by_method(paid: Paid, expected: Expected?, to_ultimate: Factor) -> Unpaid {
  match expected {
    some(cost) => share_to_come(cost.cents, to_ultimate)
    none => unpaid_on(paid, to_ultimate)
  }
}

fn share_to_come(cost: Unpaid, to_ultimate: Factor) -> Unpaid {
  claim is_share_to_come(result, cost, to_ultimate.units) and result <= cost

  if to_ultimate <= no_growth { return 0 }
  growth = to_ultimate - no_growth
  cost.mul_div(growth.units, to_ultimate.units, :half_up)
    else panic("a share is less than the whole")
}

// A factor below 1 would forecast less than has been paid, so it leaves nothing unpaid.
pub fn unpaid_on(paid: Paid, to_ultimate: Factor) -> Unpaid {
  // It's the growth still to come, to the nearest cent.
  claim if succeeds and to_ultimate >= no_growth {
    -500_000 <= result * 1_000_000 - paid * (to_ultimate.units - 1_000_000) <= 500_000
  }

  claim if to_ultimate <= no_growth { succeeds and result == 0 }
  claim if to_ultimate <= 100 { succeeds }

  if to_ultimate <= no_growth { return 0 }
  growth = to_ultimate - no_growth
  cents = paid.mul_div(growth.units, no_growth.units, :half_up) else fail TooLarge {}
  Unpaid.of(cents) else fail TooLarge {}
}
