// A step with a year for each pair of amounts.
fn step_of(pairs: [(Paid, Paid)]) -> Step {
  rows = List.filled_by(pairs.size, i => Row { year: 2000 + i, paid: [pairs[i].0, pairs[i].1] })
  steps_of(Triangle { ages: [12, 24], rows })[0]
}

test "a ratio has six places, and growth from zero has none" {
  step = step_of([(300, 500), (0, 70), (80, 0)])
  expect step.span == Span { from: 12, to: 24 }
  expect step.ratios.map(ratio => "{ratio.year} {ratio.factor}")
    == ["2000 1.666667", "2002 0.000000"]
}

test "a ratio can be up to a trillion" {
  step = step_of(List.filled(60, (1_000, 1_000_000_000_000_000)))
  expect each(Average.all).over(step.ratios) == 1_000_000_000_000
  expect step_of([(999, 1_000_000_000_000_000)]) fails TooLarge {}
}

test "the averages agree with working by hand" {
  ratios = step_of([(100, 300), (100, 110), (200, 240), (100, 130), (400, 560), (100, 150)]).ratios
  expect Average.weighted.over(ratios) == 1.49
  expect Average.simple.over(ratios) == 1.583333
  expect Average.median.over(ratios) == 1.35
  expect Average.median.over(ratios[1..]) == 1.3
  expect Average.last_3.over(ratios) == 1.4
  expect Average.last_5.over(ratios) == 1.322222
  expect each(Average.all).over([]) is none
}

test "an average lies among its ratios" (first: u16, pairs: List<(u32, u32)>, average: Average) {
  amounts: List<(Paid, Paid)> = pairs.first_items(59).map(((a, b)) => (Paid(a), Paid(b)))
  ratios = step_of(amounts + [(100, first)]).ratios
  factor = average.over(ratios) else panic("there's a ratio")
  expect ratios.any(ratio => ratio.factor <= factor) and ratios.any(ratio => ratio.factor >= factor)
}

// The oddity of the last of these amounts, each of which grew from 10,000.
fn last_oddity(amounts: [Paid]) -> Oddity? {
  step = step_of(amounts.map(later => (Paid(10_000), later)))
  step.ratios[amounts.size - 1].oddity(usual_at([step], 0))
}

test "a ratio is unusual beyond 4.5 median distances, on either side" {
  expect last_oddity([14_900, 15_000, 15_000, 15_100, 15_450]) is none
  expect last_oddity([14_900, 15_000, 15_000, 15_100, 15_451]) == :far_from_others
  expect last_oddity([14_900, 15_000, 15_000, 15_100, 14_549]) == :far_from_others
}

test "among equal ratios, a speck of growth isn't unusual" {
  expect last_oddity([10_000, 10_000, 10_010]) is none
  expect last_oddity([10_000, 10_000, 10_011]) == :far_from_others
}

test "in a first span with under three ratios, only a fall in payments is unusual" {
  expect last_oddity([10_000, 90_000]) is none
  expect last_oddity([9_999]) == :payments_fell
}

// The oddity of a ratio from 10,000 to `later`, in a span with `others` ratios of 1. The span
// before has these ratios.
fn oddity_after(previous: [(Paid, Paid)], later: Paid, others: Size = 0) -> Oddity? {
  steps = [step_of(previous), step_of([(10_000, later)] + List.filled(others, (1, 1)))]
  rated_steps(steps)[1].ratios[0].oddity
}

test "with under three ratios, growth has sped up if it's over the last span's median" {
  (previous, others) = ([(Paid(100), Paid(110)), (100, 120), (1_000, 9_000)], each(0, 1))
  expect oddity_after(previous, 12_010, others) is none
  expect oddity_after(previous, 12_011, others) == :growth_sped_up
  expect oddity_after(previous, 12_011, others: 2) == :far_from_others
}

test "after a fall in payments, only growth has sped up, and a smaller fall is still a fall" {
  expect oddity_after([(100, 50)], 10_010) is none
  expect oddity_after([(100, 50)], 10_011) == :growth_sped_up
  expect oddity_after([(100, 50)], 9_999) == :payments_fell
}

test "growth can't speed up after a span with no ratios" {
  expect oddity_after([(0, 100)], 90_000) is none
}
