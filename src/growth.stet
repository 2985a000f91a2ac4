// Growth ratios, their averages, and which of them look unusual.
import ./triangle { Age, Paid, Row, Triangle, Year }

pub type Millionths = Decimal(6)

// Every ratio and factor is rounded to the six places that are shown, so that a reviewer can repeat
// the arithmetic from a report.
pub type Factor = Millionths where 0 <= it <= 1_000_000_000_000

pub const no_growth: Factor = 1

// A ratio, a factor or a forecast is beyond what its type can hold.
pub data TooLarge {}

fn factor_of(later: Int, earlier: Int) -> Factor? {
  require earlier >= 1

  Factor.of(try Millionths.from_ratio(later, earlier, :half_up))
}

pub fn compound(first: Factor, second: Factor) -> Factor {
  product = first.mul(second, :half_up) else fail TooLarge {}
  Factor.of(product) else fail TooLarge {}
}

// The growth that's still to come, of a `total` that was expected. A fall doesn't add to it.
pub fn growth_left(total: Factor, so_far: Factor) -> Factor {
  claim no_growth <= result <= max(total, no_growth)

  left = factor_of(total.units, max(so_far, no_growth).units)
    else panic("a share is less than the whole")
  max(left, no_growth)
}

// Two neighboring ages.
pub data Span { from: Age, to: Age }

// How one year's payments grew over a span. Growth from zero has no ratio.
pub data Ratio { year: Year, earlier: Paid, later: Paid, factor: Factor } where earlier >= 1

// All of a span's ratios, oldest year first.
pub data Step { span: Span, ratios: List<Ratio> }

// Whether there's a step for each span, which has all of the table's ratios there and no others.
pub spec fn are_steps_of(steps: [Step], table: Triangle) -> Bool {
  steps.size == table.ages.size - 1 and every at, step in steps {
    step.span.from == table.ages[at]
      and step.span.to == table.ages[at + 1]
      and are_ratios_up_to(step.ratios, table.rows, at + 1)
  }
}

spec fn are_ratios_up_to(ratios: [Ratio], rows: [Row], at: Int) -> Bool {
  every i in 1..ratios.size { ratios[i - 1].year < ratios[i].year }
    and every ratio in ratios {
      any row in rows { is_ratio_of(ratio, row, at) }
    }
    and every row in rows {
      if 1 <= at < row.paid.size and row.paid[at - 1] > 0 {
        any ratio in ratios { is_ratio_of(ratio, row, at) }
      }
    }
}

spec fn is_ratio_of(ratio: Ratio, row: Row, at: Int) -> Bool {
  ratio.year == row.year
    and row.paid.get(at - 1) == ratio.earlier
    and row.paid.get(at) == ratio.later
    and 2 * (ratio.factor.units * ratio.earlier - ratio.later * 1_000_000).abs() <= ratio.earlier
}

pub fn steps_of(table: Triangle) -> List<Step> {
  claim if succeeds { result.size == table.ages.size - 1 }
  claim if succeeds { are_steps_of(result, table) }

  var steps = List<Step>()
  for at in 1..table.ages.size {
    span = Span { from: table.ages[at - 1], to: table.ages[at] }
    steps.push(Step { span, ratios: table.rows.filter_map(row => ratio_up_to(row, at)) })
  }

  steps
}

fn ratio_up_to(row: Row, at: Int) -> Ratio? {
  require at >= 1

  later = try row.paid.get(at)
  earlier = row.paid[at - 1]
  if earlier == 0 { return none }
  factor = factor_of(later, earlier) else fail TooLarge {}
  Ratio { year: row.year, earlier, later, factor }
}

// `last_3` and `last_5` are weighted averages of the latest years' ratios.
pub type Average = weighted | simple | median | last_3 | last_5

// Returns none if there are no ratios.
pub fn Average.over(self, ratios: [Ratio]) -> Factor? {
  claim (result is none) == ratios.is_empty()

  if ratios.is_empty() { return none }

  match self {
    :weighted => weighted_by_amount(ratios)
    :simple => mean(ratios.map(ratio => ratio.factor))
    :median => median(ratios.map(ratio => ratio.factor))
    :last_3 => weighted_by_amount(ratios.last_items(3))
    :last_5 => weighted_by_amount(ratios.last_items(5))
  }
}

fn weighted_by_amount(ratios: [Ratio]) -> Factor {
  factor_of(ratios.sum(ratio => ratio.later), ratios.sum(ratio => ratio.earlier))
    else panic("an average is no larger than its largest ratio")
}

fn mean(factors: [Factor]) -> Factor {
  total = factors.sum(factor => i128(factor.units))
  units = total.div_round(factors.size, :half_up) else panic("there's at least one factor")
  Millionths.units(Int(units))
}

fn median(factors: [Factor]) -> Factor {
  sorted = factors.sorted()
  mean(sorted[(sorted.size - 1) / 2..sorted.size / 2 + 1])
}

pub type Oddity = payments_fell | far_from_others | growth_sped_up

// The usual range of a step's ratios. It's built from medians, so that one wild ratio can't widen
// it enough to hide itself.
pub type Usual = near(median: Factor, median_distance: Factor) | at_most(Factor)

// With fewer than three ratios, there's no telling from them which is the odd one.
pub fn Step.usual_by_itself(self) -> Usual? {
  if @ratios.size < 3 { return none }

  middle = median(@ratios.map(ratio => ratio.factor))
  distances = @ratios.map(ratio => distance(ratio.factor, middle))
  :near(median: middle, median_distance: median(distances))
}

// Growth slows with age, so a step with too few ratios of its own is held to the one before it.
pub fn usual_at(steps: [Step], at: Size) -> Usual? {
  require at < steps.size

  if steps[at].usual_by_itself() is some(usual) { return usual }
  previous = try steps.get(at - 1)
  :at_most(max(try Average.median.over(previous.ratios), no_growth))
}

fn distance(a: Factor, b: Factor) -> Factor { max(a, b) - min(a, b) }

// Late in a triangle most ratios are equal, and without this every speck of growth would stand out.
const negligible_distance: Factor = 0.001

pub fn Ratio.oddity(self, usual: Usual?) -> Oddity? {
  if @later < @earlier { return :payments_fell }

  match try usual {
    :near(middle, median_distance) => {
      away = distance(@factor, middle)

      // 4.5 median distances are about three standard deviations.
      is_far = away > negligible_distance and 2 * i128(away.units) > 9 * i128(median_distance.units)
      if is_far { :far_from_others } else { none }
    }
    :at_most(limit) => if @factor - limit > negligible_distance { :growth_sped_up } else { none }
  }
}

// A step's ratios as a worksheet shows them.
pub data RatedStep { span: Span, ratios: List<RatedRatio> }
pub data RatedRatio { year: Year, factor: Factor, oddity: Oddity? }

pub fn Step.rated(self, usual: Usual?) -> RatedStep {
  ratios =
    @ratios.map(it => RatedRatio { year: it.year, factor: it.factor, oddity: it.oddity(usual) })
  RatedStep { span: @span, ratios }
}

pub fn rated_steps(steps: [Step]) -> List<RatedStep> {
  List.filled_by(steps.size, at => steps[at].rated(usual_at(steps, at)))
}
