// The last signed quarter, and what its choices make of a later table.
import ./choices { Choices }
import ./forecast { Estimate, running_products, step_factor, tail_factor }
import ./growth { Average, Factor, growth_left, no_growth, TooLarge }
import ./review { Review }
import ./triangle { Triangle }

pub data Baseline { table: Triangle, choices: Choices, estimate: Estimate }

// The new table's factors under these choices. The last one is what's left of the tail.
pub fn Baseline.factors_in(self, review: Review) -> List<Factor> {
  review.steps.map(step => step_factor(step, @choices)) + [@tail_left_at(review.steps.size, review)]
}

// The tail allowed for all growth after the last age, so the new table's growth past that age uses
// it up. Returns what's left at the new table's age in position `at`, which may be all of it.
pub fn Baseline.tail_left_at(self, at: Size, review: Review) -> Factor {
  tail = tail_factor(@choices)
  from = review.table.ages.find(@table.last_age()) else return tail
  if at <= from { return tail }

  factors = review.steps[from..at].map(step => Average.weighted.over(step.ratios) else no_growth)

  // No tail is larger than growth that's too large to work out.
  growth_left(tail, running_products(factors)[0]) catch TooLarge { no_growth }
}
