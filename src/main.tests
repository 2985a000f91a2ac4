// These tests run the real server on a simulated network, disk and clock.
import json
import random { Rng }
import tasks
import server/access_test { Customer }
import server/request_search
import server/scenarios { anonymous, as_user, kill, Reply, start, stored_rows, TestClient }
import server/two_worlds
import ./choices { Choices, year_subject }
import ./histories
import ./model { Answer }
import ./samples { csv_2025, premium_csv }
import ./triangle { Triangle }
import ./scenes/clients { refusal, set_clock, sign_up, with_server }
import ./scenes/team {
  answer_json, causes_and_amounts, expect_future_zero, expect_premium_needed, first_average,
  give_role, later_premium_csv, new_team, no_premiums_csv, odd_ratio, small_csv, tail, Team,
  year_2024, year_2025, year_2026,
}

test "a report lists each movement, with the estimate after it" with scenarios {
  with_server(() => {
    team = new_team()
    _ = team.answer("2025Q4", team.load("2025Q4", csv_2025), odd_ratio, `"exclude"`)
    report = team.actuary.get("{team.path("2025Q4")}/report")
    expect report.int_at("previous_estimate_cents") == 0
      and report.int_at("estimate_cents") == 81_480
    expect report.int_at("paid_cents") == 1_078_700
    expect report.int_at("movements.size") == 2
      and report.text_at("movements.0.cause") == "new_years"
    expect report.int_at("movements.1.amount_cents") == -33_148
    expect report.int_at("movements.1.estimate_cents") == 81_480
    expect report.text_at("movements.1.description")
      == "For 2023's ratio from 12 to 24 months, the actuary chose to exclude it."
    expect report.json_at("years.5")
      == `{"year":2025,"age":12,"paid_cents":100000,"to_ultimate":1.657400,"unpaid_cents":65740,"ultimate_cents":165740}`
  })
}

// What the server should hold for one book. `answers` begins with those that were carried.
data ModelBook {
  last: Triangle? = none,
  carried: List<Answer> = [],
  table: Triangle,
  answers: List<Answer> = [],
  signed_pages: List<(Text, Text)> = [],
  year: Int = 1990,
}

fn ModelBook.quarter(self) -> Text { "{@year}Q4" }

// If the table is refused for a premium, the actuary takes the message's advice, where they can.
fn ModelBook.load(edit self, team: Team, take table: Triangle) {
  if model.row_with_future_zero(table, @year) is some(row) {
    return expect_future_zero(team.load(@quarter(), histories.csv_of(table)), row)
  }

  for year in model.lacking_premiums(table, @answers) {
    expect_premium_needed(team.load(@quarter(), histories.csv_of(table)), year)
    subject = year_subject(year)
    if not model.subjects(@table).has(subject) { return }
    @answer(team, [Answer { subject, choice: :chain_ladder, seen: @table }])
  }

  expect team.load(@quarter(), histories.csv_of(table)).status() == 200
  @table = table
}

fn ModelBook.answer(edit self, team: Team, take answers: List<Answer>) {
  if answers.is_empty() { return }

  seen = team.actuary.get("{team.path(@quarter())}/next")
  sent =
    answers.map(it => answer_json(json.encode(it.subject), json.encode(it.choice), note: "Why"))
  expect team.send_answers(@quarter(), seen, sent).status() == 200
  @answers.append(answers)
}

// It's refused just when the model has a question open. Otherwise the next quarter is opened.
fn ModelBook.sign(edit self, team: Team) {
  path = team.path(@quarter())
  reply = team.sign(@quarter(), team.actuary.get("{path}/next"))
  if not model.questions(@table, @answers).is_empty() {
    expect reply.text_at("error") == "open_questions"
    return
  }

  expect reply.status() == 201
  @check_report(team.reviewer, path)
  for page in ["report", "worksheet", "table"] {
    @signed_pages.push(("{path}/{page}", team.reviewer.get("{path}/{page}").body))
  }

  (@last, @carried) = (@table, model.standing(@table, @answers))
  (@answers, @year) = (@carried, @year + 1)
  @load(team, @table)
}

fn ModelBook.check_report(self, reader: TestClient, path: Str) {
  report = reader.get("{path}/report")
  old_choices = @last.map(last => model.choices(last, @carried)) else Choices()
  chosen = model.choices(@table, @answers)
  opening = @last.map(last => model.estimate(last, old_choices)) else 0
  expect report.int_at("previous_estimate_cents") == opening
  expect report.int_at("estimate_cents") == model.estimate(@table, chosen)
  expect report.int_at("decisions.size") == chosen.size

  walk = model.walk(@last, old_choices, @table, chosen)
  movements = walk.movements()
  expect report.int_at("movements.size") == movements.size
  for i, (cause, cents) in movements {
    expect report.text_at("movements.{i}.cause") == cause.label()
    expect report.int_at("movements.{i}.amount_cents") == cents
  }

  // One movement is just large enough to stay, and then just too small.
  size = movements.get(movements.size / 2).map(((_, cents)) => cents.abs()) else 0
  for min_cents in [size, size + 1] {
    short = reader.get("{path}/report?min_cents={min_cents}")
    expect (causes_and_amounts(short), short.int_at("hidden_movements")) == walk.shorter(min_cents)
  }

  for i, unpaid in model.unpaid(@table, chosen) {
    expect report.int_at("years.{i}.ultimate_cents") - unpaid == @table.rows[i].paid.last()
    year = json.parse(report.json_at("years.{i}"))
    expect year.at("premium_cents").opt_int() == @table.rows[i].premium
    expect year.at("expected_cents").opt_int() == model.expected_cost(@table.rows[i], chosen)
  }
}

fn ModelBook.take_step(edit self, team: Team, edit rng: Rng) {
  match rng.below(11) {
    0..=2 => @load(team, histories.next_table(edit rng, @table))
    3 => @load(team, @last else @table)
    4 => @answer(team, histories.some_answers(edit rng, @table))
    5..=7 => {
      open = model.questions(@table, @answers).keys()
      @answer(team, open.map(subject => {
        Answer { subject, choice: histories.some_choice(edit rng, subject), seen: @table }
      }))

      @sign(team)
    }
    8 => @sign(team)
    9 => {
      expect team.actuary.delete(team.path(@quarter())).status() == 204
      @answers = @carried
      discarded = copy @table
      if @last is some(last) { @load(team, last) }
      @load(team, discarded)
    }
    else => {
      kill()
      start([])
    }
  }
}

test "quarter after quarter, the server agrees with the plain model" (seed: u64) with scenarios {
  set_time_limit(2m)
  with_server(() => {
    team = new_team()
    var rng = random.new(seed), book = ModelBook { table: histories.first_table(edit rng) }
    book.load(team, book.table)
    for _ in 0..30 {
      book.take_step(team, edit rng)
      path = team.path(book.quarter())
      book.check_report(team.analyst, path)
      expect team.analyst.get("{path}/next").int_at("open_questions")
        == model.questions(book.table, book.answers).size
    }

    for (path, body) in book.signed_pages { expect team.reviewer.get(path).body == body }
  })
}

// This tries each word of the scene in each route's inputs, so the scene is kept small.
test "neither a reviewer nor an outsider can tell that there's a draft" with scenarios {
  set_time_limit(5m)
  two_worlds.run(with_server, worlds => {
    (team, bo) = (new_team(), sign_up("bo"))
    _ = worlds.secretly(
      owner: team.analyst,
      outsiders: [team.reviewer, bo, anonymous()],
      () => team.load("2026Q1", "year,12\n2025,100"),
    )
  })
}

fn set_up_customer(name: Str) -> Customer {
  (team, spare) = (new_team(name), sign_up("{name}-spare"))
  spare_id = give_role(team.actuary, team.book, spare.name, "actuary").text_at("id")
  team.sign_first_quarter()

  // The next quarter is left as a draft, with an answer of each kind.
  loaded = team.load("2026Q1", csv_with_premiums())
  answers = [
    answer_json(odd_ratio, `"explain"`, note: "{name} had one large claim"),
    answer_json(first_average, `{"average":"simple"}`),
    answer_json(tail, `{"factor":1.1}`),
    answer_json(year_2024, `"chain_ladder"`),
    answer_json(year_2025, `{"loss_ratio":0.7}`),
  ]
  expect team.send_answers("2026Q1", loaded, answers).status() == 200
  Customer {
    people: [team.actuary, team.analyst, team.reviewer],
    refused: [
      (team.reviewer, "POST PUT DELETE /books/:book/*"),
      (team.analyst, "POST DELETE /books/:book/*"),
    ],
    leavers: [(spare, team.actuary.new_request("DELETE", "{team.book}/people/{spare_id}", ""))],
  }
}

// This notes that some cases of an answer's `subject` and `choice` never worked. It makes those
// requests up itself, and they're rightly refused: a version works once, and a choice has to suit a
// subject that the table has. Either check alone causes the note, so the next test sends each case.
test "each route keeps customers apart" with scenarios {
  set_time_limit(5m)

  // A member's name is how colleagues add them to a book, so it works for whoever knows it.
  access_test.run(with_server, set_up_customer, [:shared_input("POST /books/:book/people", "name")])
}

// Each choice, with the subjects that take it.
const choice_cases: List<(Text, List<Text>)> = [
  (`"keep"`, [odd_ratio]),
  (`"exclude"`, [odd_ratio]),
  (`"explain"`, [odd_ratio]),
  (`{"average":"weighted"}`, [first_average]),
  (`{"average":"simple"}`, [first_average]),
  (`{"average":"median"}`, [first_average]),
  (`{"average":"last_3"}`, [first_average]),
  (`{"average":"last_5"}`, [first_average]),
  (`{"factor":1.250000}`, [first_average, tail]),
  (`"chain_ladder"`, [year_2025]),
  (`{"loss_ratio":0.700000}`, [year_2025]),
]

// This is `csv_2025`, with a premium for each year.
fn csv_with_premiums() -> Text {
  csv_2025.replace("year,", "year,premium,").replace(",1000", ",2500,1000")
}

test "every kind of answer is taken from the book's own actuary, and nobody else" with scenarios {
  with_server(() => {
    (team, rivals) = (new_team(), new_team("bo"))
    (path, _) = (team.path("2025Q4"), team.load("2025Q4", csv_with_premiums()))
    rivals_draft = rivals.load("2025Q4", csv_2025)
    others = [(team.analyst, 403), (team.reviewer, 403), (rivals.actuary, 404), (anonymous(), 401)]
    for (choice, takers) in choice_cases {
      for subject in [Text(odd_ratio), first_average, tail, year_2025] {
        seen = team.actuary.get("{path}/next")
        for (client, status) in others {
          refused =
            Team { ..team, actuary: client }.answer("2025Q4", seen, subject, choice, note: "Why")
          expect refused.status() == status
        }

        expect team.actuary.get("{path}/next").body == seen.body
        reply = team.answer("2025Q4", seen, subject, choice, note: "Why")
        if takers.has(subject) {
          expect reply.status() == 200
          sheet = team.actuary.get("{path}/worksheet")
          expect sheet.body.contains(
            `"subject":` + subject + `,"choice":` + choice + `,"note":"Why"`
          )
        } else {
          expect reply.status() == 422 and reply.text_at("error") == "wrong_choice"
        }
      }
    }

    expect rivals.actuary.get("{rivals.path("2025Q4")}/next").body == rivals_draft.body
  })
}

test "no sequence of requests breaks a rule" (seed: request_search.Seed) with scenarios {
  set_time_limit(5m)
  request_search.run(with_server, seed, set_up_customer)
}

fn Team.shorter(self, quarter: Str, min_cents: Int) -> Text {
  "{@path(quarter)}/report?min_cents={min_cents}"
}

test "a shorter report leaves out what's under min_cents, after a restart too" with scenarios {
  with_server(() => {
    team = new_team()
    team.sign_a_loss_ratio()
    full = team.reviewer.get("{team.path("2025Q4")}/report")
    expect causes_and_amounts(full)
      == [("new_years", 185_000), ("judgment", 0), ("judgment", -43_333)]
    expect not full.contains("min_cents") and not full.contains("hidden_movements")

    for min_cents in [1, 43_333] {
      short = team.reviewer.get(team.shorter("2025Q4", min_cents))
      expect causes_and_amounts(short) == [("new_years", 185_000), ("judgment", -43_333)]
      expect short.json_at("movements.1") == full.json_at("movements.2")
      expect short.json_at("movements.1.judgment.subject") == year_2025
      expect short.int_at("min_cents") == min_cents and short.int_at("hidden_movements") == 1
      expect short.int_at("estimate_cents") == 141_667
      expect short.int_at("years.size") == 3 and short.int_at("decisions.size") == 2

      kill()
      start([])
      expect team.reviewer.get(team.shorter("2025Q4", min_cents)).body == short.body
    }

    expect team.reviewer.get(team.shorter("2025Q4", 0)).body
      == full.body[..full.body.size - 1] + `,"min_cents":0,"hidden_movements":0}`
  })
}

test "a shorter report still adds up when its small movements don't cancel out" with scenarios {
  with_server(() => {
    team = new_team()
    team.sign_a_loss_ratio()
    short = team.reviewer.get(team.shorter("2025Q4", 43_334))
    expect causes_and_amounts(short) == [("new_years", 185_000), ("small_movements", -43_333)]
    expect short.int_at("movements.1.estimate_cents") == 141_667
    expect short.int_at("hidden_movements") == 2
  })
}

test "min_cents is 0 to 1,000 trillion, in digits" with scenarios {
  with_server(() => {
    team = new_team()
    team.sign_a_loss_ratio()
    path = "{team.path("2025Q4")}/report?min_cents="
    odd: List<Text> = [
      "", "-0", "%2B5", "5%20", "1e3", "1,000", "99999999999999999999", "1&min_cents=2",
    ]
    for bad in ["-1", "1.5", "abc", "1000000000000001"] + odd {
      expect refusal(team.actuary.get("{path}{bad}")) == (400, "bad_request")
    }

    expect team.actuary.get("{path}007").int_at("min_cents") == 7
    expect sign_up("bo").get("{path}abc").status() == 400

    expect team.load("2026Q1", premium_csv).status() == 200
    quiet = team.actuary.get(team.shorter("2026Q1", 1_000_000_000_000_000))
    expect quiet.status() == 200 and quiet.int_at("estimate_cents") == 141_667
    expect quiet.int_at("movements.size") == 0 and quiet.int_at("hidden_movements") == 0
  })
}

test "a shorter report is for just those who may read the full one" with scenarios {
  with_server(() => {
    (team, bo) = (new_team(), sign_up("bo"))
    team.sign_a_loss_ratio()
    signed = team.actuary.get(team.shorter("2025Q4", 1))
    no_tail = team.answer("2026Q4", team.load("2026Q4", later_premium_csv), tail, `{"factor":1}`)
    _ = team.answer("2026Q4", no_tail, year_2026, `{"loss_ratio":0.65}`)

    draft = team.actuary.get(team.shorter("2026Q4", 32_500))
    expect causes_and_amounts(draft)
      == [("payments", -145_000), ("experience", 32_500), ("judgment", 130_000)]
    expect draft.int_at("movements.2.judgment.subject.year") == 2026
    expect draft.int_at("hidden_movements") == 0
    expect team.analyst.get(team.shorter("2026Q4", 32_500)).body == draft.body

    expect team.reviewer.get(team.shorter("2026Q4", 1)).status() == 404
    expect team.reviewer.get(team.shorter("2025Q4", 1)).body == signed.body
    for quarter in ["2025Q4", "2026Q4"] {
      expect bo.get(team.shorter(quarter, 1)).status() == 404
      expect anonymous().get(team.shorter(quarter, 1)).status() == 401
    }
  })
}

test "reading a shorter report changes nothing, even for others who read at once" with scenarios {
  with_server(() => {
    team = new_team()
    table =
      "year,12,24\n2021,1000,1500\n2022,1000,1520\n2023,1000,1480\n2024,1000,3000\n2025,1000.50"
    kept =
      team.answer("2025Q4", team.load("2025Q4", table), odd_ratio.replace("2023", "2024"), `"keep"`)
    averaged = team.answer("2025Q4", kept, first_average, `{"average":"weighted"}`)
    done = team.answer("2025Q4", averaged, tail, `{"factor":1.05}`)
    full_path = "{team.path("2025Q4")}/report"
    (full, rows) = (team.analyst.get(full_path), stored_rows())

    short = team.actuary.get(team.shorter("2025Q4", 10_000))
    expect causes_and_amounts(short) == [("new_years", 87_544), ("judgment", 46_879)]
    expect short.json_at("movements.1.judgment.subject") == tail
    expect short.int_at("hidden_movements") == 2 and short.int_at("estimate_cents") == 134_423
    expect short.int_at("decisions.size") == 3

    bodies = simulate(only: [], () => tasks.map_index(2, i => match i {
      0 => team.actuary.get(team.shorter("2025Q4", 10_000)).body
      else => team.analyst.get(full_path).body
    }))

    expect bodies == [short.body, full.body]
    expect not rows.is_empty() and stored_rows() == rows
    expect team.sign("2025Q4", done).status() == 201
    expect team.reviewer.get(full_path).json_at("movements") == full.json_at("movements")
  })
}

// The first release (485eec3) saved the book "First release" here, and a later one (ca5ca8f) saved
// ann's other books. Each line of the pages is a signed quarter's path, and what they sent for it.
const earlier_data = embed "earlier/data/"

const earlier_pages: Str = embed "earlier/pages.txt"
const earlier_session = "s_884f3748d2f1451d9180ac12f869726d"

// A scene can't check a real password's hash, so it uses the session that ann had on that day.
fn with_earlier_data(scenario: fn(TestClient)) {
  paths = earlier_data.map(((name, _)) => "data/{name}")
  files = List.filled_by(paths.size, i => (paths[i][..], earlier_data[i].1))
  scenarios.run(main, autostart: false, files: files, () => {
    set_clock("2027-01-10T00:00:00Z")
    start([])
    scenario(as_user("ann").with_header("authorization", "Bearer {earlier_session}"))
  })
}

test "quarters that earlier releases signed read exactly as they did" with scenarios {
  with_earlier_data(ann => {
    expect earlier_pages.lines().size == 18
    for line in earlier_pages.lines() {
      (path, body) = line.cut(' ')
      expect body == ann.get(path).body
    }
  })
}

// Signs a tail of 1.1, and returns the report of the next quarter's draft, with this table and
// tail.
fn report_after_a_tail(table: Str, factor: Str) -> Reply {
  team = new_team()
  loaded = team.load("2025Q4", "year,12,24\n2024,1000,2000\n2025,1000")
  signed = team.sign("2025Q4", team.answer("2025Q4", loaded, tail, `{"factor":1.1}`))
  expect signed.int_at("estimate_cents") == 140_000

  _ = team.answer("2026Q4", team.load("2026Q4", table), tail, `{"factor":` + factor + "}")
  team.actuary.get("{team.path("2026Q4")}/report")
}

const tail_came_true = "year,12,24,36\n2024,1000,2000,2200\n2025,1000,2000"

test "a tail that comes true is no surprise" with scenarios {
  with_server(() => {
    report = report_after_a_tail(tail_came_true, "1")
    expect report.int_at("estimate_cents") == 20_000
    expect causes_and_amounts(report) == [("payments", -120_000), ("judgment", 0)]
    expect report.json_at("movements.1.judgment.subject") == tail
  })
}

test "giving the same tail after it's used up is a judgment" with scenarios {
  with_server(() => {
    report = report_after_a_tail(tail_came_true, "1.1")
    expect report.int_at("estimate_cents") == 64_000
    expect causes_and_amounts(report) == [("payments", -120_000), ("judgment", 44_000)]
    expect report.json_at("movements.1.judgment")
      == `{"subject":{"kind":"tail"},"before":{"factor":1.100000},"after":{"factor":1.100000}}`
  })
}

test "a tail's judgment is measured from what was left, and says what that was" with scenarios {
  with_server(() => {
    report = report_after_a_tail(tail_came_true.replace("2200", "2100"), "1")
    expect causes_and_amounts(report) == [("payments", -110_000), ("judgment", -20_000)]
    expect report.text_at("movements.1.description").contains("1.047619")
  })
}

test "only growth beyond the tail is a surprise" with scenarios {
  with_server(() => {
    beyond = report_after_a_tail(tail_came_true.replace("2200", "2300"), "1")
    expect causes_and_amounts(beyond)
      == [("payments", -130_000), ("experience", 10_000), ("new_ratios", 10_000), ("judgment", 0)]
  })
}

test "a tail can be used up over several ages" with scenarios {
  with_server(() => {
    table = "year,12,24,36,48\n2024,1000,2000,2100,2200\n2025,1000,2000,2100"
    expect causes_and_amounts(report_after_a_tail(table, "1"))
      == [("payments", -130_000), ("judgment", 0)]
  })
}

test "when the ages shift, the tail isn't used up" with scenarios {
  with_server(() => {
    report = report_after_a_tail("year,15,27\n2024,1250,2050\n2025,1250", "1.1")
    expect causes_and_amounts(report)
      == [("payments", -30_000), ("experience", 5_500), ("new_ratios", 5_500)]
  })
}

fn earlier_book(ann: TestClient, name: Str) -> Team {
  books = json.parse(ann.get("/books").body)
  for book in books.at("books").items() {
    if book.at("name").text() == name {
      return Team {
        book: "/books/{book.at("id").text()}",
        actuary: ann,
        analyst: ann,
        reviewer: ann,
      }
    }
  }

  panic("ann has that book")
}

test "a stored draft that has already lost a premium can be answered and signed" with scenarios {
  with_earlier_data(ann => {
    team = earlier_book(ann, "No premium")
    done = team.answer("2026Q1", ann.get("{team.path("2026Q1")}/next"), tail, `{"factor":1}`)
    expect team.sign("2026Q1", done).int_at("estimate_cents") == 25_000
    expect team.load("2026Q2", no_premiums_csv).status() == 200
  })
}

test "a stored draft with a zero in a future cell can be answered and signed" with scenarios {
  with_earlier_data(ann => {
    team = earlier_book(ann, "Future zero")
    expect ann.get("{team.path("2025Q4")}/table").json_at("years.1.paid_cents")
      == "[100000,150000,0]"
    expect team.sign("2025Q4", team.answer_all("2025Q4")).status() == 201
  })
}

test "a stored note with a control character stays, and carries" with scenarios {
  with_earlier_data(ann => {
    (signed, draft) = (earlier_book(ann, "Note"), earlier_book(ann, "Future zero"))
    signed.load_and_sign("2026Q1", small_csv)
    kill()
    start([])
    for path in [signed.path("2025Q4"), signed.path("2026Q1"), draft.path("2025Q4")] {
      expect ann.get("{path}/report").text_at("decisions.0.note") == "a\u{1}b"
    }
  })
}
