import random { Rng }
import ./account { Cause, Judgment }
import ./choices { Choice, ratio_subject, year_subject }
import ./decisions { Decision, has_subject }
import ./forecast { project }
import ./growth { Average, Factor, Millionths, Span, steps_of, TooLarge }
import ./histories
import ./model
import ./samples { decide, first_span, premium_csv, read_table, Sketch }
import ./triangle { Paid, Row, Triangle, Year }

fn baseline_of(review: Review) -> Baseline {
  Baseline { table: review.table, choices: review.choices, estimate: review.forecast.estimate() }
}

fn listed(account: Account) -> List<(Cause, Int)> {
  account.movements.map(movement => (movement.cause, movement.cents))
}

fn judged(subject: Subject, before: Choice?, after: Choice?) -> Cause {
  :judgment(Judgment { subject, before, after })
}

// The movements from a quarter that was signed with the `decided` choices, to a draft with no
// answers of its own.
fn movements_between(
  signed_csv: Str,
  draft_csv: Str,
  decided: [(Subject, Choice)] = [],
) -> List<(Cause, Int)> {
  last = read_table(signed_csv)
  carried = decided.map(((subject, choice)) => decide(last, subject, choice))
  listed(account_for(baseline_of(Review(last, carried)), Review(read_table(draft_csv), carried)))
}

// Its factors are 2 and 1.1, and it leaves 0, 20 and 120 unpaid.
const old_csv = "year,12,24,36\n2023,100,200,220\n2024,100,200\n2025,100"

test "an unchanged table has no movements" { expect movements_between(old_csv, old_csv).is_empty() }

test "payments that were expected only run the estimate down" {
  as_expected = "year,12,24,36\n2023,100,200,220\n2024,100,200,220\n2025,100,200"
  expect movements_between(old_csv, as_expected) == [(:payments, -12_000)]
}

// A year that has followed `pattern` for `size` ages. Its premium is all that it will cost.
fn row_on(pattern: [Paid], year: Year, size: Size) -> Row {
  Row { year, paid: copy pattern[..size], premium: pattern[pattern.size - 1] }
}

// The actuary's tail is all of the pattern's growth after the table's last age.
fn foreseen(pattern: [Paid], sizes: [Size], methods: [Choice]) -> Review {
  width = sizes.max() else panic("there's a year")
  rows = List.filled_by(sizes.size, i => row_on(pattern, 2010 + i, sizes[i]))
  table = Triangle { ages: List.filled_by(width, i => 12 * (i + 1)), rows }
  tail = Millionths.units(pattern[pattern.size - 1] * 1_000_000 / pattern[width - 1])
  decisions = List.filled_by(rows.size, i => decide(table, year_subject(rows[i].year), methods[i]))
  Review(table, decisions + [decide(table, :tail, :factor(tail))])
}

test "whatever goes just as it was forecast moves the estimate only by its payments" (seed: u64) {
  // Each factor has one place, so nothing is ever rounded.
  var rng = random.new(seed), pattern: List<Paid> = [1_000_000]
  for at in 0..6 { pattern.push(pattern[at] * (10 + rng.below(8)) / 10) }
  sizes = List.filled_by(1 + rng.below(4), _ => Size(1 + rng.below(5)))
  later_sizes = sizes.map(size => Size(size + rng.below(pattern.size + 1 - size)))
  methods = sizes.map(_ => [Choice.chain_ladder, :loss_ratio(1)][rng.below(2)])

  (before, after) = (foreseen(pattern, sizes, methods), foreseen(pattern, later_sizes, methods))
  for (cause, cents) in listed(account_for(baseline_of(before), after)) {
    expect cause is :payments or cents == 0
  }
}

test "a corrected amount isn't a payment" {
  expect movements_between(old_csv, old_csv.replace("2025,100", "2025,110"))
    == [(:corrections, 1_200)]
}

test "an amount that's taken out of the table is a correction, and not a payment" {
  expect movements_between(old_csv, old_csv.replace("2024,100,200", "2024,100"))
    == [(:corrections, 10_000)]
  expect movements_between(old_csv, "year,12,24\n2023,100,200\n2024,100,200\n2025,100")
    == [(:corrections, -4_000)]
}

test "a year that now ends at an earlier age has paid nothing, though that age is new" {
  // 2024's amount at 24 months is taken out, and one at 18 is put in.
  finer = "year,12,18,24,36\n2023,100,150,200,220\n2024,100,150\n2025,100"
  expect movements_between(old_csv, finer).all(((cause, _)) => cause is :corrections | :new_ratios)

  younger = "year,9,21,33\n2023,90,190,210\n2024,90,190\n2025,90"
  expect movements_between(old_csv, younger)
    .all(((cause, _)) => cause is :corrections | :new_ratios)
}

test "a dropped year takes its unpaid claims with it" {
  expect movements_between(old_csv, old_csv.replace("\n2025,100", ""))
    == [(:dropped_years, -12_000)]
}

test "a new diagonal is split into payments, experience, ratios and new years" {
  // 2023 pays 11 where none was expected. 2024 pays 40 for 20, and 2025 pays 200 for 100, which at
  // 1.1 adds 110. The factors become 2.333333, 1.15 and 1.05.
  later = "year,12,24,36,48\n2023,100,200,220,231\n2024,100,200,240\n2025,100,300\n2026,100"
  expect movements_between(old_csv, later) == [
    (:payments, -25_100),
    (:experience, 1_100 + 2_000 + 11_000),
    (:new_ratios, 1_200 + 6_225 - 3_000),
    (:new_years, 18_175),
  ]
}

test "a correction, a dropped year, payments and a new year together agree with working by hand" {
  // With 2023's first ratio excluded, the factors are 2 and 1.1, which leaves 0, 30, 20 and 120.
  last = "year,12,24,36\n2022,100,200,220\n2023,100,300\n2024,100,200\n2025,100"

  // 2022 is corrected, which makes the first factor 2.1. 2024 is dropped, 2023 pays 82 and 2025
  // pays 180. The factors become 2.5 and 1.2.
  later = "year,12,24,36\n2022,100,220,242\n2023,100,300,382\n2025,100,280\n2026,100"
  expect movements_between(last, later, [(ratio_subject(2023, first_span), :exclude)]) == [
    (:corrections, 13_100 - 12_000),
    (:dropped_years, -2_000),
    (:payments, -8_200 - 18_000),
    (:experience, (38_200 - 33_000) + (30_800 - 23_100)),
    (:new_ratios, 5_600 - 2_800),
    (:new_years, 20_000),
  ]
}

test "when the ages all shift, the change is put down to payments and new ratios" {
  shifted = "year,15,27,39\n2023,110,210,231\n2024,110,210\n2025,110"
  causes = movements_between(old_csv, shifted).map(movement => movement.0)
  expect causes == [:payments, :experience, :new_ratios]
}

test "a first quarter starts from zero, and shows each decision" {
  table = read_table("year,12,24\n2023,100,150\n2024,100,250\n2025,100")
  (usual, odd) = (ratio_subject(2023, first_span), ratio_subject(2024, first_span))
  history = [
    decide(table, :tail, :factor(1.1)),
    decide(table, odd, :exclude),
    decide(table, usual, :keep),
  ]
  expect listed(account_for(none, Review(table, history))) == [
    (:new_years, 10_000),
    (judged(usual, none, :keep), 0),
    (judged(odd, none, :exclude), -5_000),
    (judged(:tail, none, :factor(1.1)), 5_500),
  ]
}

test "a lapsed decision is a movement of its own, until it's made again" {
  old_table = read_table("year,12\n2025,100")
  table = read_table("year,12\n2025,100\n2026,100")
  carried = decide(old_table, :tail, :factor(1.1))
  baseline = baseline_of(Review(old_table, [carried]))
  expect listed(account_for(baseline, Review(table, [carried])))
    == [(:new_years, 1_000), (judged(:tail, :factor(1.1), none), -2_000)]

  again = decide(table, :tail, :factor(1.1))
  expect listed(account_for(baseline, Review(table, [carried, again]))) == [(:new_years, 1_000)]
}

// What the report says was left of a tail of 1.5, once `old_csv` has become this table.
fn tail_left_in(new_csv: Str) -> Factor? {
  (cause, _) =
    movements_between(old_csv, new_csv, [(:tail, :factor(1.5))]).last() else panic("it lapsed")
  :judgment(change) = cause else panic("the tail comes last")
  change.tail_left
}

test "only growth since the old last age uses up a tail, and never to below 1" {
  cases: List<(Text, Factor?)> = [
    ("100,100,100,110,120", 1.25),
    ("100,100,100,50,120", 1.25),
    ("100,100,100,120,100", none),
    ("100,100,100,100,90", none),
    ("100,100,0,100,125", 1.2),
    ("100,100,100,100,151", 1),
  ]
  for (amounts, left) in cases {
    expect tail_left_in("year,12,24,36,48,60\n2023,{amounts}") == left
  }

  expect tail_left_in("year,12,24,48,60\n2023,100,100,110,120") is none
}

test "growth that's too large to work out uses up all of a tail" {
  last = read_table("year,12\n2025,0.01")
  table = read_table("year,12,24,36\n2025,0.01,10000000,10000000000000")
  baseline = baseline_of(Review(last, [decide(last, :tail, :factor(2))]))
  review = Review(table, [decide(table, :average(first_span), :factor(1))])
  expect listed(account_for(baseline, review)).last()
    == (:judgment(Judgment { subject: :tail, before: :factor(2), after: none, tail_left: 1 }), 0)
}

test "a decision that's lost when the ages shift is a movement, and not a change in the ratios" {
  // The ratios are still 2 and 1.1. A factor of 3 had added 110 to 2025.
  shifted = old_csv.replace("12,24,36", "15,27,36")
  expect movements_between(old_csv, shifted, [(:average(first_span), :factor(3))])
    == [(judged(:average(first_span), :factor(3), none), -11_000)]
}

test "a decision that goes with its year is listed, and moves nothing" {
  subject = ratio_subject(2024, first_span)
  expect movements_between(old_csv, old_csv.replace("\n2024,100,200", ""), [(subject, :exclude)])
    == [(:dropped_years, -2_000), (judged(subject, :exclude, none), 0)]
}

test "an exclusion that's made again at shifted ages is two movements that cancel" {
  last = read_table("year,12,24\n2023,100,150\n2024,100,250\n2025,100")
  table = read_table("year,15,27\n2023,100,150\n2024,100,250\n2025,100")
  (was, now) = (ratio_subject(2024, first_span), ratio_subject(2024, Span { from: 15, to: 27 }))
  baseline = baseline_of(Review(last, [decide(last, was, :exclude)]))
  expect listed(account_for(baseline, Review(table, [decide(table, now, :exclude)])))
    == [(judged(was, :exclude, none), 5_000), (judged(now, none, :exclude), -5_000)]
}

test "a lost choice whose worth is too large to work out doesn't stop the quarter" {
  last = "year,12,24\n2024,0.01,1000000\n2025,1000000000"
  shifted = "year,15,27\n2024,500000,1000000\n2025,1000000000"
  expect movements_between(last, shifted, [(:average(first_span), :factor(2))])
    == [(judged(:average(first_span), :factor(2), none), 0)]
}

// This leaves 116,667 cents of 2025's 175,000 unpaid.
const on_loss_ratio: (Subject, Choice) = (year_subject(2025), :loss_ratio(0.7))

test "a premium moves nothing for a year on the chain ladder" {
  expect movements_between(premium_csv, premium_csv.replace("2500", each("2800", ""))).is_empty()
}

test "a year on a loss ratio keeps its old premium until the ratios have been accounted for" {
  // Correcting 2024 makes the first factor 3, and 2023's payment then makes the tail's 1.25.
  later =
    "year,premium,12,24,36,48\n2023,2000,400,1000,1200,1500\n2024,2000,500,1700\n2025,5000,800"
  expect movements_between(premium_csv, later, [on_loss_ratio]) == [
    (:corrections, (34_000 + 126_389) - 141_667),
    (:payments, -30_000),
    (:experience, 30_000),
    (:new_ratios, (85_000 + 136_111) - (34_000 + 126_389)),
    (:premiums, 136_111),
    (judged(year_subject(2025), :loss_ratio(0.7), none), 280_000 - 272_222),
  ]
}

test "a year on a loss ratio has no experience at an age between the last table's" {
  later = "year,premium,12,18,24,36\n2023,2000,400,800,1000,1200\n2024,2000,500,1000,1250\n2025,2500,800,1600"
  expect movements_between(premium_csv, later, [on_loss_ratio])
    == [(:payments, -80_000), (:new_ratios, 58_333 - (116_667 - 80_000))]
}

test "a dropped year takes its share of the expected cost with it, and its choice moves nothing" {
  dropped = premium_csv.replace("\n2025,2500,800", "")
  expect movements_between(premium_csv, dropped, [on_loss_ratio])
    == [(:dropped_years, -116_667), (judged(year_subject(2025), :loss_ratio(0.7), none), 0)]
}

test "years' lost choices come after the others, oldest first" {
  decided: List<(Subject, Choice)> = [
    on_loss_ratio,
    (year_subject(2023), :chain_ladder),
    (ratio_subject(2024, first_span), :keep),
    (:average(first_span), :factor(5)),
  ]
  later = "year,15,27,36\n2023,400,1000,1200\n2024,500,1250\n2025,800"
  expect movements_between(premium_csv, later, decided) == [
    (judged(:average(first_span), :factor(5), none), 116_667 - 145_833),
    (judged(ratio_subject(2024, first_span), :keep, none), 0),
    (judged(year_subject(2023), :chain_ladder, none), 0),
    (judged(year_subject(2025), :loss_ratio(0.7), none), 160_000 - 116_667),
  ]
}

// With a factor of this, a year that has paid over $1,000,000 is too large to forecast.
const mistyped: Choice = :factor(1_000_000_001)

test "a correction that's too large to work out falls past the payments, to experience" {
  // 2025 is corrected, and then pays $100,000. It's now past the span that had the factor.
  subject = Subject.average(first_span)
  last = "year,12,24\n2024,100,100\n2025,1000000"
  later = "year,12,24\n2024,100,100\n2025,1100000,1200000"
  expect movements_between(last, later, [(subject, mistyped)]) == [
    (:payments, -10_000_000),
    (:experience, 10_000_000 - 100_000_000_000_000_000),
    (judged(subject, mistyped, none), 0),
  ]
}

test "a new year that's too large to work out doesn't hide what the old years did" {
  // The first factor goes from 1 to 2, and 2025 is forecast to cost twice as much.
  last = "year,12,24\n2024,1,1\n2025,1"
  later = "year,12,24\n2023,1,3\n2024,1,1\n2025,1\n2026,2000000"
  expect movements_between(last, later, [(:tail, mistyped)]) == [
    (:new_ratios, 100_000_000_100),
    (judged(:tail, mistyped, none), 200_000_100 - 300_000_000_100),
  ]
}

test "a ratio that's too large only in the corrected table doesn't stop the quarter" {
  // The corrected table would go from the new 0.01 to the old amount at 24 months.
  last = "year,12,24\n2025,10000000000000,10000000000000"
  expect movements_between(last, "year,12,36\n2025,0.01,1")
    == [(:payments, 999_999_999_999_900), (:new_ratios, -999_999_999_999_900)]
}

// Decides some of a table's subjects, as `picks` says.
fn some_decisions(table: Triangle, picks: [u8]) -> List<Decision> {
  var subjects: List<Subject> = [:tail]
  for step in steps_of(table) {
    subjects.push(:average(step.span))
    for ratio in step.ratios { subjects.push(ratio_subject(ratio.year, step.span)) }
  }

  for row in table.rows {
    if row.premium is not none { subjects.push(year_subject(row.year)) }
  }

  picks.map(pick => {
    subject = subjects[pick % subjects.size]
    choice: Choice = match subject {
      :ratio(_) => if pick % 3 == 0 { :keep } else { :exclude }
      :average(_) => if pick % 6 == 5 { :factor(1.25) } else { :average(Average.all[pick % 6]) }
      :tail => :factor(if pick % 2 == 0 { 1.031 } else { 1.2 })
      :year(_) => if pick % 3 == 0 { :chain_ladder } else { :loss_ratio(0.65) }
    }

    decide(table, subject, choice)
  })
}

test "each choice's movement is what it alone changes in a whole new forecast" (
  old_sketch: Sketch,
  new_sketch: Sketch?,
  old_picks: List<u8>,
  new_picks: List<u8>,
) {
  (old_table, table) = (old_sketch.table(), (new_sketch else old_sketch).table())
  before = Review(old_table, some_decisions(old_table, old_picks))
  review = Review(table, before.decisions + some_decisions(table, new_picks))
  account = account_for(baseline_of(before), review)

  var choices = copy before.choices, running = Int(before.forecast.estimate())
  for movement in account.movements {
    running += movement.cents
    :judgment(change) = movement.cause else {
      expect table != old_table
      continue
    }

    expect change.before != change.after or (change.tail_left is not none and movement.cents != 0)
    expect change.before == choices.get(change.subject)
    _ = choices.swap_remove(change.subject)
    if change.after is some(choice) { choices[change.subject] = choice }

    // A choice whose subject has gone is measured on the old table, which the model checks below.
    if not has_subject(table, change.subject) { continue }

    // Until the tail's turn comes, it's what was left of the old one.
    var factors = factors_for(steps_of(table), choices)
    if change.subject is :ratio(_) | :average(_)
        and model.used_tail(old_table, before.choices, table) is some(left) {
      factors[factors.size - 1] = left
    }

    expect running == project(table, factors, choices).estimate()
  }

  expect running == review.forecast.estimate()
  expect choices == review.choices
}

// Checks the movements between two random quarters, and returns their causes if one of the earlier
// quarter's exclusions is in force.
fn check_against_model(edit rng: Rng) -> List<Cause> {
  (last, old_answers) = histories.some_draft(edit rng)
  table = histories.next_table(edit rng, last)
  answers = model.standing(last, old_answers) + histories.some_answers(edit rng, table)

  before = Review(last, histories.decisions(old_answers))
  found = listed(account_for(baseline_of(before), Review(table, histories.decisions(answers))))
  old_choices = model.choices(last, old_answers)
  expect found == model.walk(last, old_choices, table, model.choices(table, answers)).movements()

  if not model.subjects(table).any(subject => old_choices.get(subject) == :exclude) { return [] }
  found.map(((cause, _)) => cause)
}

test "each movement's cause and amount is exactly the plain model's" (seed: u64) {
  var rng = random.new(seed)
  for _ in 0..5 { _ = check_against_model(edit rng) }
}

test "the model agrees where corrections, dropped years, payments and old exclusions all meet" {
  // About one pair of quarters in 60 has them all.
  var rng = random.new(2026), meetings = 0
  for _ in 0..5_000 {
    causes = check_against_model(edit rng)
    if causes.count(cause => cause is not :judgment(_) | :premiums) == 6 { meetings += 1 }
    if meetings == 20 { break }
  }

  expect meetings == 20
}

test "the model agrees where new premiums meet an old exclusion and every other cause" {
  var rng = random.new(2028), meetings = 0
  for _ in 0..20_000 {
    if check_against_model(edit rng).count(cause => cause is not :judgment(_)) == 7 {
      meetings += 1
    }

    if meetings == 5 { break }
  }

  expect meetings == 5
}

// Returns none if the answers make the table too large, which the model has to agree with.
fn review_if_it_fits(table: Triangle, answers: [model.Answer]) -> Review? {
  chosen = model.choices(table, answers)
  review = Review(table, histories.decisions(answers)) catch TooLarge {
    expect model.estimate(table, chosen) fails model.PastLimits {}
    return none
  }

  expect review.forecast.estimate() == model.estimate(table, chosen)
  review
}

// Checks the movements between two random quarters with mistyped amounts and factors. Returns the
// steps that were too large to work out.
fn check_mistyped_against_model(edit rng: Rng) -> List<Text> {
  last = histories.mistype_amounts(edit rng, histories.first_table(edit rng))
  old_answers = histories.mistyped_answers(edit rng, last)
  table = histories.mistype_amounts(edit rng, histories.next_table(edit rng, last))
  answers = old_answers + histories.mistyped_answers(edit rng, table)

  before = review_if_it_fits(last, old_answers) else return []
  review = review_if_it_fits(table, answers) else return []
  walk = model.walk(last, model.choices(last, old_answers), table, model.choices(table, answers))
  expect listed(account_for(baseline_of(before), review)) == walk.movements()
  walk.steps.filter(((_, cents)) => cents is none).map(((cause, _)) => cause.label())
}

test "a table that can be forecast has the model's report, however large its steps" (seed: u64) {
  var rng = random.new(seed)
  for _ in 0..10 { _ = check_mistyped_against_model(edit rng) }
}

test "the model agrees when each kind of step is too large, and payments never are" {
  var rng = random.new(2027), times = Map<Text, Int>()
  for _ in 0..3_000 {
    for cause in check_mistyped_against_model(edit rng) { times.increment(cause) }
  }

  expect times.size == 7 and not times.has("payments") and times.all((_, count) => count >= 20)
}
