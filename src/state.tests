// These tests break each rule in `State.rules` on purpose. The routes never do, so nothing else
// would notice if a rule were weakened or removed.
import time
import ./choices { Choice, year_subject }
import ./decisions { Figure }
import ./growth { Factor, RatedRatio, steps_of }
import ./report { report_on }
import ./review { Review }
import ./samples { decide, first_span }
import ./triangle { Age, max_ages, max_years, Row }

// Each of the book's people is named after their role.
fn sample_state() -> State {
  var state = State {}
  add_book(edit state, "motor")
  for role in Role.all { seat(edit state, role.name, role) }
  put_signed(edit state, "2026Q3", first_report())
  state
}

fn add_book(edit state: State, id: Str) {
  state.books.put(id, Private(id, Book { name: "Motor", created_by: "actuary" }))
}

fn seat(edit state: State, member: Str, role: Role) {
  state.seats.put(("motor", member), Seat { name: member, role })
}

// Returns whether the rules let `member` make this edit to the sample.
fn is_allowed(member: Str, make_edit: fn(edit State)) -> Bool {
  is_allowed_from(sample_state(), member, make_edit)
}

fn is_allowed_from(before: State, member: Str, make_edit: fn(edit State)) -> Bool {
  now = time.Date { year: 2027, month: 1, day: 9 }.start_of_day()
  var after = copy before, tx = saved_state.fake_tx(member, now)
  make_edit(edit after)
  saved_state.run_rules(before, after, edit tx)
  tx.broken_rule is none
}

test "a book is never changed" {
  expect not is_allowed("actuary", state => state.books.remove("motor"))
}

test "only a book's actuaries choose its people, but anyone may leave" {
  member = each("analyst", "reviewer", "outsider")
  expect is_allowed("actuary", state => seat(edit state, member, :actuary))
  expect not is_allowed(member, state => seat(edit state, member, :actuary))
  expect is_allowed(member, state => state.seats.remove(("motor", member)))
}

test "a book keeps an actuary" {
  expect not is_allowed("actuary", state => seat(edit state, "actuary", :analyst))
}

test "a book has at most 200 people" {
  expect is_allowed("actuary", state => for i in 3..200 { seat(edit state, "{i}", :analyst) })
  expect not is_allowed("actuary", state => for i in 3..201 { seat(edit state, "{i}", :analyst) })
}

test "a member creates at most 1,000 books" {
  expect is_allowed("actuary", state => for i in 1..1_000 { add_book(edit state, "{i}") })
  expect not is_allowed("actuary", state => for i in 1..1_001 { add_book(edit state, "{i}") })
}

fn sample_table() -> Triangle {
  Triangle { ages: [12], rows: [Row { year: 2026, paid: [100] }] }
}

fn add_draft(edit state: State, take table: Triangle = sample_table(), version: Str = "") {
  draft = Draft { quarter: "2026Q4", table, loaded_by: "", version }
  state.drafts.put("motor", Private("motor", draft))
}

test "only a book's analysts and actuaries change its draft" {
  expect is_allowed(each("analyst", "actuary"), state => add_draft(edit state))
  expect not is_allowed(each("reviewer", "outsider"), state => add_draft(edit state))
}

fn add_answer(edit state: State, number: Int) {
  decision = decide(sample_table(), :tail, :factor(1))
  state.answers.put(("motor", number, 0, 0), Private("motor", decision))
}

test "only a book's actuaries decide" {
  expect is_allowed("actuary", state => add_answer(edit state, 0))
  expect not is_allowed(each("analyst", "reviewer"), state => add_answer(edit state, 0))
}

test "a draft has at most 20,000 answers" {
  count = each(20_000, 20_001)
  allowed = is_allowed("actuary", state => {
    add_draft(edit state)
    for number in 0..count { add_answer(edit state, number) }
  })

  expect allowed == (count == 20_000)
}

// Its estimate is `tail` less 1, in dollars.
fn sample_report(quarter: Quarter, last: Report?, tail: Factor = 1.1) -> Report {
  history = [decide(sample_table(), :tail, :factor(tail))]
  report_on(Review(sample_table(), history), quarter, last) catch _ { panic("it's small") }
}

fn put_signed(edit state: State, quarter: Quarter, take report: Report, by: Str = "actuary") {
  signature = Signature { by, at: Moment.epoch() }
  signed = Signed { report, steps: [], loaded_by: "", signature }
  state.signed.put(("motor", quarter), Private("motor", signed))
}

fn first_report() -> Report { sample_report("2026Q3", none) }

fn add_signed(edit state: State, quarter: Quarter) {
  put_signed(edit state, quarter, sample_report(quarter, first_report()))
}

fn table_with_premium() -> Triangle {
  Triangle { ages: [12], rows: [Row { year: 2026, paid: [100], premium: 100 }] }
}

// The sample, in which 2026's method was `signed` last quarter, and is `answered` in the draft.
fn with_methods(signed: Choice?, answered: Choice?) -> State {
  (table, subject) = (table_with_premium(), year_subject(2026))
  var state = sample_state()
  if signed is some(choice) {
    review = Review(table, [decide(table, subject, choice)])
    put_signed(edit state, "2026Q3", report_on(review, "2026Q3", none))
  }

  if answered is some(choice) {
    state.answers.put(
      answer_key("motor", subject),
      Private("motor", decide(table, subject, choice)),
    )
  }

  state
}

test "no table takes the premium from a year whose latest decision is a loss ratio" {
  methods: [Choice?; 3] = [none, :chain_ladder, :loss_ratio(0.7)]
  (signed, answered) = (each(methods), each(methods))
  before = with_methods(signed, answered)
  expect is_allowed_from(before, "analyst", state => add_draft(edit state, table_with_premium()))
  expect is_allowed_from(before, "analyst", state => add_draft(edit state))
    == ((answered else signed) != :loss_ratio(0.7))
}

test "a draft that has already lost a premium can change, but not to another such table" {
  var before = with_methods(:loss_ratio(0.7), none)
  add_draft(edit before)
  expect is_allowed_from(before, "actuary", state => add_draft(edit state, version: "next"))
  other = Triangle { ages: [24], rows: sample_table().rows }
  expect not is_allowed_from(before, "actuary", state => add_draft(edit state, other))
}

test "only a book's actuaries sign, and in order" {
  expect is_allowed("actuary", state => add_signed(edit state, "2026Q4"))
  expect not is_allowed("actuary", state => add_signed(edit state, "2026Q2"))
  expect not is_allowed(each("analyst", "reviewer"), state => add_signed(edit state, "2026Q4"))
}

test "no quarter is signed before it has begun" {
  expect is_allowed("actuary", state => add_signed(edit state, "2027Q1"))
  expect not is_allowed("actuary", state => add_signed(edit state, each("2027Q2", "2062Q4")))
}

test "a signed quarter never changes" {
  expect not is_allowed(
    "actuary",
    state => put_signed(edit state, "2026Q3", first_report(), by: "another"),
  )
  expect not is_allowed("actuary", state => state.signed.remove(("motor", "2026Q3")))
}

test "a report opens at the book's last signed estimate" {
  other_estimate = sample_report("2026Q3", none, tail: 1.2)
  other_quarter = sample_report("2026Q2", none)
  last = each(some(first_report()), some(other_estimate), some(other_quarter), none)
  allowed =
    is_allowed("actuary", state => put_signed(edit state, "2026Q4", sample_report("2026Q4", last)))
  expect allowed == (last == first_report())

  expect not is_allowed("actuary", state => {
    add_signed(edit state, "2026Q4")
    add_signed(edit state, "2027Q1")
  })

  misfiled = sample_report("2027Q1", first_report())
  expect not is_allowed("actuary", state => put_signed(edit state, "2026Q4", misfiled))
}

test "a book's first report opens at zero" {
  var before = sample_state()
  before.signed.remove(("motor", "2026Q3"))
  last = each(none, some(first_report()))
  allowed = is_allowed_from(
    before,
    "actuary",
    state => put_signed(edit state, "2026Q4", sample_report("2026Q4", last)),
  )
  expect allowed == (last is none)
}

test "a book has at most 400 quarters" {
  count = each(400, 401)
  var before = sample_state()
  for i in 2..count { add_signed(edit before, "{1000 + i}Q1") }
  allowed = is_allowed_from(before, "actuary", state => add_signed(edit state, "2026Q4"))
  expect allowed == (count == 400)
}

// Each way of storing something that a request's size doesn't limit.
type Bulk = in_answer | in_signed

// Adds about 65 MB to a book of its own, in the name of `by`.
fn add_bulk(edit state: State, book: Str, bulk: Bulk, by: Str) {
  count = 65_000_000 / 24
  match bulk {
    :in_answer => {
      figures = List.filled(count, Figure { year: 2026, age: 12, paid_cents: 100 })
      decision = Decision { ..decide(sample_table(), :tail, :factor(1)), figures, by }
      state.answers.put(answer_key(book, :tail), Private(book, decision))
    }
    :in_signed => {
      ratios = List.filled(count, RatedRatio { year: 2026, factor: 1, oddity: none })
      steps: List<RatedStep> = [RatedStep { span: first_span, ratios }]
      signature = Signature { by, at: Moment.epoch() }
      signed = Signed { report: first_report(), steps, loaded_by: "", signature }
      state.signed.put((book, "2026Q3"), Private(book, signed))
    }
  }
}

test "a member stores at most 640 MiB, in whatever rows and books" {
  set_time_limit(8m)
  var state = State {}
  for i in 0..=10 {
    add_book(edit state, "{i}")
    for name in ["ann", "bo"] {
      state.seats.put(("{i}", name), Seat { name, role: :actuary })
    }
  }

  for i in 0..10 { add_bulk(edit state, "{i}", Bulk.all[i % 2], "ann") }
  for bulk in Bulk.all {
    expect not is_allowed_from(state, "ann", after => add_bulk(edit after, "10", bulk, "ann"))
    expect is_allowed_from(state, "bo", after => add_bulk(edit after, "10", bulk, "bo"))
  }

  // Someone who's already over it can still discard a draft.
  add_bulk(edit state, "10", :in_signed, "ann")
  add_bulk(edit state, "10", :in_answer, "ann")
  expect is_allowed_from(state, "ann", after => after.remove_draft("10"))
}

test "640 MiB holds all of a book's quarters, with the largest table and each span and year decided" {
  ages = List.filled_by(max_ages, i => Age(3 * i + 3))
  rows = List.filled_by(max_years, i => Row {
    year: 1967 + i,
    paid: List.filled(max_ages, 100),
    premium: 100,
  })

  table = Triangle { ages, rows }
  history = steps_of(table).map(step => decide(table, :average(step.span), :average(:median)))
    + rows.map(row => decide(table, year_subject(row.year), :loss_ratio(0.7)))
  review = Review(table, history.map(decision => Decision { ..decision, note: "n".repeat(200) }))
  signed = Signed {
    report: report_on(review, "2026Q4", none),
    steps: rated_steps(review.steps),
    loaded_by: "analyst",
    signature: Signature { by: "actuary", at: Moment.epoch() },
  }

  expect 400 * size_of(signed) <= max_bytes_per_member
}
