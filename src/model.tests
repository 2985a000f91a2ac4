// A slow, plain model of the rules in NOTES.md and README.md, in whole numbers and straight from a
// table's cells. It takes only types from the code that it checks, so that one slip can't change
// both.
import ./account { Cause, Judgment }
import ./choices { Choice, Choices, RatioId, Subject, YearId }
import ./growth { Average, Factor, Millionths, Span }
import ./questions { Reason }
import ./triangle { Age, Paid, Premium, Row, Triangle, Year }

// Factors are in millionths.
const one = 1_000_000

const max_factor = 1_000_000_000_000 * one
const max_unpaid = 1_000_000_000_000_000 * 100

pub data PastLimits {}

// `a * b / c`, with halves going up.
fn scaled(a: Int, b: Int, c: Int, limit: Int = Int.max_value()) -> Int {
  exact = (2 * i128(a) * b + c) / (2 * i128(c))
  if exact > limit { fail PastLimits {} }
  Int(exact)
}

fn cell(table: Triangle, year: Year, age: Age) -> Int? {
  row = try table.rows.first_where(row => row.year == year)
  Int(try row.paid.get(try table.ages.find(age)))
}

fn premium(table: Triangle, year: Year) -> Premium? {
  for row in table.rows {
    if row.year == year { return row.premium }
  }

  none
}

fn method_of(year: Year) -> Subject { :year(YearId { year }) }

fn spans(table: Triangle) -> List<Span> {
  List.filled_by(table.ages.size - 1, i => Span { from: table.ages[i], to: table.ages[i + 1] })
}

// A year's amounts at both ends of a span.
data Pair { year: Year, span: Span, earlier: Int, later: Int }

fn Pair.subject(self) -> Subject {
  :ratio(RatioId { year: @year, from: @span.from, to: @span.to })
}

fn Pair.ratio(self) -> Int { scaled(@later, one, @earlier, max_factor) }

fn pairs(table: Triangle, span: Span) -> List<Pair> {
  table.rows.filter_map(row => Pair {
    year: row.year,
    span,
    earlier: try cell(table, row.year, span.from),
    later: try cell(table, row.year, span.to),
  })
}

fn ratios(table: Triangle, span: Span) -> List<Pair> {
  pairs(table, span).filter(pair => pair.earlier > 0)
}

// Everything in the table that can be decided, in the order that a report lists it.
pub fn subjects(table: Triangle) -> List<Subject> {
  spans(table).flat_map(span => ratios(table, span).map(pair => pair.subject()))
    + spans(table).map(span => Subject.average(span))
    + [Subject.tail]
    + table.rows.filter(row => row.premium is not none).map(row => method_of(row.year))
}

// What an actuary chose, and the table that they were looking at.
pub data Answer { subject: Subject, choice: Choice, seen: Triangle }

fn concerned(table: Triangle, subject: Subject) -> List<Pair> {
  match subject {
    :ratio(id) =>
      pairs(table, Span { from: id.from, to: id.to }).filter(pair => pair.year == id.year)
    :average(span) => pairs(table, span)
    :tail => {
      last = table.ages.size - 1
      pairs(table, Span { from: table.ages[max(last - 1, 0)], to: table.ages[last] })
    }
    :year(_) => []
  }
}

fn Answer.stands_in(self, table: Triangle) -> Bool {
  if @subject is :year(id) and premium(table, id.year) != premium(@seen, id.year) { return false }
  subjects(table).has(@subject) and concerned(table, @subject) == concerned(@seen, @subject)
}

// `answers` is oldest first.
pub fn standing(table: Triangle, answers: [Answer]) -> List<Answer> {
  var found = List<Answer>()
  for answer in answers {
    found.retain(earlier => earlier.subject != answer.subject)
    if answer.stands_in(table) { found.push(answer) }
  }

  found
}

pub fn choices(table: Triangle, answers: [Answer]) -> Choices {
  Map.of(standing(table, answers), answer => (answer.subject, answer.choice))
}

// The first row that ends with a zero which is still to come when `year` ends. The header is row 1.
pub fn row_with_future_zero(table: Triangle, year: Int) -> Int? {
  for i, row in table.rows {
    if row.paid is [.., _, 0] and (year + 1 - row.year) * 12 <= table.ages[row.paid.size - 2] {
      return i + 2
    }
  }

  none
}

// The years whose latest answer is a loss ratio, but which have no premium in `table`.
pub fn lacking_premiums(table: Triangle, answers: [Answer]) -> List<Year> {
  table.rows.map(row => row.year).filter(year => {
    latest = answers.last_where(answer => answer.subject == method_of(year))
    latest?.choice is some(:loss_ratio(_)) and premium(table, year) is none
  })
}

fn median(numbers: [Int]) -> Int {
  (sorted, half) = (numbers.sorted(), numbers.size / 2)
  if numbers.size % 2 == 1 { sorted[half] } else { scaled(sorted[half - 1] + sorted[half], 1, 2) }
}

fn average(kind: Average, kept: [Pair]) -> Int {
  years = match kind {
    :simple => return scaled(kept.sum(pair => pair.ratio()), 1, kept.size)
    :median => return median(kept.map(pair => pair.ratio()))
    :weighted => kept.size
    :last_3 => 3
    :last_5 => 5
  }

  latest = kept.filter(pair => kept.count(other => other.year > pair.year) < years)
  scaled(latest.sum(pair => pair.later), one, latest.sum(pair => pair.earlier))
}

fn kept_ratios(table: Triangle, span: Span, chosen: Choices) -> List<Pair> {
  ratios(table, span).filter(pair => chosen.get(pair.subject()) != :exclude)
}

fn tail(chosen: Choices) -> Int {
  if chosen.get(:tail) is some(:factor(factor)) { factor.units } else { one }
}

// The growth from each age to the next, and then the tail.
pub fn factors(table: Triangle, chosen: Choices) -> List<Int> {
  var found = spans(table).map(span => {
    for pair in ratios(table, span) { _ = pair.ratio() }  // Even an unused one has to fit.
    kept = kept_ratios(table, span, chosen)
    match chosen.get(:average(span)) {
      some(:factor(factor)) => factor.units
      _ if kept.is_empty() => one
      some(:average(kind)) => average(kind, kept)
      else => average(:weighted, kept)
    }
  })

  found.push(tail(chosen))
  _ = product(found)  // So does each running product.
  found
}

fn product(growth: [Int]) -> Int {
  var running = one
  for factor in growth.reversed() { running = scaled(running, factor, one, max_factor) }
  running
}

// Returns none for a year on the chain ladder.
pub fn expected_cost(row: Row, chosen: Choices) -> Int? {
  if chosen.get(method_of(row.year)) is some(:loss_ratio(ratio)) {
    scaled(try row.premium, ratio.units, one)
  } else {
    none
  }
}

// What's still to come for `row`'s year, if it has paid `paid` by the age in position `at`.
fn to_come(row: Row, chosen: Choices, paid: Int, at: Int, growth: [Int]) -> Int {
  ahead = product(growth[at..])
  if ahead <= one { return 0 }
  if expected_cost(row, chosen) is some(cost) { return scaled(cost, ahead - one, ahead) }
  scaled(paid, ahead - one, one, max_unpaid)
}

fn still_to_come(row: Row, chosen: Choices, growth: [Int]) -> Int {
  to_come(row, chosen, row.paid[row.paid.size - 1], row.paid.size - 1, growth)
}

// Each year's unpaid claims.
pub fn unpaid(table: Triangle, chosen: Choices) -> List<Int> {
  growth = factors(table, chosen)
  table.rows.map(row => still_to_come(row, chosen, growth))
}

pub fn estimate(table: Triangle, chosen: Choices) -> Int { unpaid(table, chosen).sum() }

fn latest_age(table: Triangle, year: Year) -> Age? {
  try table.ages.last_where(age => cell(table, year, age) is not none)
}

// The last table, as it should have been.
fn restated(last: Triangle, table: Triangle) -> Triangle {
  rows = last.rows.map(row => {
    var paid = List<Paid>()
    for age in last.ages[..row.paid.size] {
      if latest_age(table, row.year) is some(latest) and latest <= age {
        paid.push(cell(table, row.year, latest) else panic("it's there"))
        break
      }

      paid.push(cell(table, row.year, age) else cell(last, row.year, age) else panic("it's there"))
    }

    Row { year: row.year, paid, premium: row.premium }
  })

  Triangle { ages: last.ages, rows }
}

// The unpaid claims of those years of `table` that `other` has too.
fn unpaid_in_both(table: Triangle, chosen: Choices, other: Triangle) -> Int {
  growth = factors(table, chosen)
  both = table.rows.filter(row => latest_age(other, row.year) is not none)
  both.sum(row => still_to_come(row, chosen, growth))
}

fn paid_to_date(table: Triangle, year: Year) -> Int? {
  cell(table, year, try latest_age(table, year))
}

// What's left of the last table's tail, at an age of the new one.
fn tail_left(last: Triangle, chosen: Choices, table: Triangle, age: Age) -> Int {
  end = last.ages[last.ages.size - 1]
  if not table.ages.has(end) { return tail(chosen) }

  growth = spans(table).filter(span => span.from >= end and span.to <= age).map(span => {
    if ratios(table, span).is_empty() { one } else { average(:weighted, ratios(table, span)) }
  })

  grown = product(growth) catch PastLimits { return one }
  max(scaled(tail(chosen), one, max(grown, one)), one)
}

// What's left of it at the new table's last age, or none if that's all of it.
pub fn used_tail(last: Triangle, chosen: Choices, table: Triangle) -> Factor? {
  left = tail_left(last, chosen, table, table.ages[table.ages.size - 1])
  if left == tail(chosen) { none } else { Millionths.units(left) }
}

fn with_tail(take chosen: Choices, factor: Factor?) -> Choices {
  if factor is some(given) { chosen[:tail] = :factor(given) }
  chosen
}

// What the years in both tables would have left to pay, by the factors of the earlier one.
fn unpaid_at_old_factors(corrected: Triangle, chosen: Choices, table: Triangle) -> Int {
  growth = factors(corrected, chosen)
  var total = 0
  for row in corrected.rows {
    age = latest_age(table, row.year) else continue
    paid = cell(table, row.year, age) else panic("it's there")

    // The old factors only speak of the old table's ages, and of those past its end.
    (ages, end) = (corrected.ages, row.paid.size - 1)
    total += if ages.all(it => it < age) {
      to_come(row, chosen, paid, 0, [tail_left(corrected, chosen, table, age)])
    } else {
      ages.find(age).map(at => to_come(row, chosen, paid, at, growth))
        else (row.paid[end] + still_to_come(row, chosen, growth) - paid)
    }
  }

  total
}

// Each step of a report, with its amount. That's none if the step is too large to work out.
pub data Walk { estimate: Int = 0, steps: List<(Cause, Int?)> = [] }

fn Walk.add(edit self, take cause: Cause, cents: Int?) {
  @steps.push((cause, cents))
  @estimate += cents else 0
}

fn Walk.step(edit self, take cause: Cause, estimate_after: fn() -> Int fails PastLimits) {
  after = estimate_after() catch PastLimits { return @add(cause, none) }
  @add(cause, after - @estimate)
}

fn Walk.change_old_years(edit self, last: Triangle, chosen: Choices, table: Triangle) {
  corrected = restated(last, table)
  @step(:corrections, () => estimate(corrected, chosen))
  @step(:dropped_years, () => unpaid_in_both(corrected, chosen, table))
  @add(:payments, -corrected.rows.sum(row => {
    (paid_to_date(table, row.year) else return 0) - row.paid[row.paid.size - 1]
  }))

  @step(:experience, () => unpaid_at_old_factors(corrected, chosen, table))

  var left = copy chosen
  gone = subjects(last).filter(subject => chosen.has(subject) and not subjects(table).has(subject))
  in_order = gone.filter(it => it is :average(_))
    + gone.filter(it => it is :ratio(_))
    + gone.filter(it => it is :year(_))
  for subject in in_order {
    is_of_dropped_year = match subject {
      :ratio(id) => latest_age(table, id.year) is none
      :year(id) => latest_age(table, id.year) is none
      else => false
    }

    if not is_of_dropped_year { _ = left.swap_remove(subject) }
    @step(:judgment(Judgment { subject, before: chosen.get(subject), after: none }), () => {
      _ = estimate(corrected, left)  // It's measured on the last table, so all of that has to fit.
      unpaid_at_old_factors(corrected, left, table)
    })
  }

  // `left` no longer has the method of a year whose premium has gone.
  left = with_tail(left, used_tail(last, chosen, table))
  rows = table.rows.map(row => Row { ..row, premium: premium(last, row.year) })
  @step(:new_ratios, () => unpaid_in_both(Triangle { ages: table.ages, rows }, left, last))
  @step(:premiums, () => unpaid_in_both(table, left, last))
}

// Goes from one quarter's table and choices to the next's.
pub fn walk(last: Triangle?, old_choices: Choices, table: Triangle, new_choices: Choices) -> Walk {
  var so_far = Walk {}
  if last is some(before) {
    so_far.estimate = estimate(before, old_choices)
    so_far.change_old_years(before, old_choices, table)
  }

  left = if last is some(before) { used_tail(before, old_choices, table) } else { none }
  var chosen = with_tail(old_choices, left)
  so_far.step(:new_years, () => estimate(table, chosen))
  for subject in subjects(table) {
    (before, after) = (old_choices.get(subject), new_choices.get(subject))
    change = Judgment {
      subject,
      before,
      after,
      tail_left: if subject is :tail { left } else { none },
    }

    if before == after and change.tail_left is none { continue }

    _ = chosen.swap_remove(subject)
    if after is some(choice) { chosen[subject] = choice }
    so_far.step(:judgment(change), () => estimate(table, chosen))
  }

  so_far
}

// All that a report lists.
pub fn Walk.movements(self) -> List<(Cause, Int)> {
  all = @steps.map(((cause, cents)) => (cause, cents else 0))
  all.filter(((cause, cents)) => cents != 0 or (cause is :judgment(it) and it.before != it.after))
}

// The causes and amounts that a shorter report lists, and how many it leaves out.
pub fn Walk.shorter(self, min_cents: Int) -> (List<(Text, Int)>, Int) {
  var listed = List<(Text, Int)>(), hidden = List<Int>()
  for (cause, cents) in @movements() {
    if cents.abs() >= min_cents { listed.push((cause.label(), cents)) } else { hidden.push(cents) }
  }

  if hidden.sum() != 0 { listed.push(("small_movements", hidden.sum())) }
  (listed, hidden.size)
}

fn oddity(pair: Pair, table: Triangle) -> Reason? {
  if pair.later < pair.earlier { return :payments_fell }

  all = ratios(table, pair.span)
  if all.size < 3 {
    before = ratios(table, try spans(table).first_where(span => span.to == pair.span.from))
    if before.is_empty() { return none }
    limits = [one, median(before.map(it => it.ratio()))]
    return if limits.all(limit => pair.ratio() - limit > 1_000) { :growth_sped_up } else { none }
  }

  middle = median(all.map(it => it.ratio()))
  spread = median(all.map(it => (it.ratio() - middle).abs()))
  away = (pair.ratio() - middle).abs()
  if away > 1_000 and 10 * away > 45 * spread { :far_from_others } else { none }
}

pub fn to_ultimate(table: Triangle, chosen: Choices, year: Year) -> Int {
  row = table.rows.first_where(row => row.year == year) else panic("it's there")
  product(factors(table, chosen)[row.paid.size - 1..])
}

// What's offered for a year's method.
pub fn methods(table: Triangle, answers: [Answer], subject: Subject) -> List<Choice> {
  var paid = 0, divisor = 0
  for row in table.rows {
    ahead = to_ultimate(table, choices(table, answers), row.year)
    divisor += scaled(row.premium else continue, one, max(ahead, one))
    paid += row.paid[row.paid.size - 1]
  }

  var offered: List<Choice> = [:chain_ladder]
  if divisor > 0 {
    {
      offered.push(:loss_ratio(Millionths.units(scaled(paid, one, divisor, 10 * one))))
    } catch PastLimits {}
  }

  if answers.last_where(it => it.subject == subject) is some(lapsed)
      and not offered.has(lapsed.choice) {
    offered.push(lapsed.choice)
  }

  offered
}

// Why each open question is asked.
pub fn questions(table: Triangle, answers: [Answer]) -> Map<Subject, Reason> {
  chosen = choices(table, answers)
  var open = Map<Subject, Reason>()
  open[:tail] = :later_growth
  for span in spans(table) {
    for pair in ratios(table, span) {
      if oddity(pair, table) is some(reason) { open[pair.subject()] = reason }
    }

    kept = kept_ratios(table, span, chosen)
    if kept.size > 0 and Set.of(Average.all.map(kind => average(kind, kept))).size > 1 {
      open[:average(span)] = :averages_differ
    }
  }

  for row in table.rows.filter(row => row.premium is not none) {
    ahead = to_ultimate(table, chosen, row.year)
    if ahead >= 2 * one { open[method_of(row.year)] = :immature }
    if ahead > one and row.paid.last() == 0 { open[method_of(row.year)] = :nothing_paid }
  }

  for answer in answers {
    if subjects(table).has(answer.subject) { open[answer.subject] = :figures_changed }
  }

  open.retain((subject, _) => not chosen.has(subject))
  for span in spans(table) {
    has_factor = chosen.get(:average(span)) is some(:factor(_))
    if kept_ratios(table, span, chosen).is_empty() and not has_factor {
      open[:average(span)] = :nothing_to_average
    }
  }

  open
}
