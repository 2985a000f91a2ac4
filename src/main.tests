// These tests run the real server on a simulated network, disk and clock.
import json
import random { Rng }
import server/access_test { Customer }
import server/request_search
import server/scenarios { anonymous, kill, start, TestClient }
import server/two_worlds
import ./choices { Choices, year_subject }
import ./histories
import ./model { Answer }
import ./samples { csv_2025 }
import ./triangle { Triangle }
import ./scenes/clients { sign_up, with_server }
import ./scenes/team {
  answer_json, causes_and_amounts, expect_future_zero, expect_premium_needed, first_average,
  give_role, new_team, odd_ratio, tail, Team, year_2024, year_2025,
}

// What the server should hold for one book. `answers` begins with those that were carried.
data ModelBook {
  last: Triangle? = none,
  carried: List<Answer> = [],
  table: Triangle,
  answers: List<Answer> = [],
  signed_pages: List<(Text, Text)> = [],
  year: Int = 1990,
}

fn ModelBook.quarter(self) -> Text { "{@year}Q4" }

// If the table is refused for a premium, the actuary takes the message's advice, where they can.
fn ModelBook.load(edit self, team: Team, take table: Triangle) {
  if model.row_with_future_zero(table, @year) is some(row) {
    return expect_future_zero(team.load(@quarter(), histories.csv_of(table)), row)
  }

  for year in model.lacking_premiums(table, @answers) {
    expect_premium_needed(team.load(@quarter(), histories.csv_of(table)), year)
    subject = year_subject(year)
    if not model.subjects(@table).has(subject) { return }
    @answer(team, [Answer { subject, choice: :chain_ladder, seen: @table }])
  }

  expect team.load(@quarter(), histories.csv_of(table)).status() == 200
  @table = table
}

fn ModelBook.answer(edit self, team: Team, take answers: List<Answer>) {
  if answers.is_empty() { return }

  seen = team.actuary.get("{team.path(@quarter())}/next")
  sent =
    answers.map(it => answer_json(json.encode(it.subject), json.encode(it.choice), note: "Why"))
  expect team.send_answers(@quarter(), seen, sent).status() == 200
  @answers.append(answers)
}

// It's refused just when the model has a question open. Otherwise the next quarter is opened.
fn ModelBook.sign(edit self, team: Team) {
  path = team.path(@quarter())
  reply = team.sign(@quarter(), team.actuary.get("{path}/next"))
  if not model.questions(@table, @answers).is_empty() {
    expect reply.text_at("error") == "open_questions"
    return
  }

  expect reply.status() == 201
  @check_report(team.reviewer, path)
  for page in ["report", "worksheet", "table"] {
    @signed_pages.push(("{path}/{page}", team.reviewer.get("{path}/{page}").body))
  }

  (@last, @carried) = (@table, model.standing(@table, @answers))
  (@answers, @year) = (@carried, @year + 1)
  @load(team, @table)
}

fn ModelBook.check_report(self, reader: TestClient, path: Str) {
  report = reader.get("{path}/report")
  old_choices = @last.map(last => model.choices(last, @carried)) else Choices()
  chosen = model.choices(@table, @answers)
  opening = @last.map(last => model.estimate(last, old_choices)) else 0
  expect report.int_at("previous_estimate_cents") == opening
  expect report.int_at("estimate_cents") == model.estimate(@table, chosen)
  expect report.int_at("decisions.size") == chosen.size

  walk = model.walk(@last, old_choices, @table, chosen)
  movements = walk.movements()
  expect report.int_at("movements.size") == movements.size
  for i, (cause, cents) in movements {
    expect report.text_at("movements.{i}.cause") == cause.label()
    expect report.int_at("movements.{i}.amount_cents") == cents
  }

  // One movement is just large enough to stay, and then just too small.
  size = movements.get(movements.size / 2).map(((_, cents)) => cents.abs()) else 0
  for min_cents in [size, size + 1] {
    short = reader.get("{path}/report?min_cents={min_cents}")
    expect (causes_and_amounts(short), short.int_at("hidden_movements")) == walk.shorter(min_cents)
  }

  for i, unpaid in model.unpaid(@table, chosen) {
    expect report.int_at("years.{i}.ultimate_cents") - unpaid == @table.rows[i].paid.last()
    year = json.parse(report.json_at("years.{i}"))
    expect year.at("premium_cents").opt_int() == @table.rows[i].premium
    expect year.at("expected_cents").opt_int() == model.expected_cost(@table.rows[i], chosen)
  }
}

fn ModelBook.take_step(edit self, team: Team, edit rng: Rng) {
  match rng.below(11) {
    0..=2 => @load(team, histories.next_table(edit rng, @table))
    3 => @load(team, @last else @table)
    4 => @answer(team, histories.some_answers(edit rng, @table))
    5..=7 => {
      open = model.questions(@table, @answers).keys()
      @answer(team, open.map(subject => {
        Answer { subject, choice: histories.some_choice(edit rng, subject), seen: @table }
      }))

      @sign(team)
    }
    8 => @sign(team)
    9 => {
      expect team.actuary.delete(team.path(@quarter())).status() == 204
      @answers = @carried
      discarded = copy @table
      if @last is some(last) { @load(team, last) }
      @load(team, discarded)
    }
    else => {
      kill()
      start([])
    }
  }
}

test "quarter after quarter, the server agrees with the plain model" (seed: u64) with scenarios {
  set_time_limit(2m)
  with_server(() => {
    team = new_team()
    var rng = random.new(seed), book = ModelBook { table: histories.first_table(edit rng) }
    book.load(team, book.table)
    for _ in 0..30 {
      book.take_step(team, edit rng)
      path = team.path(book.quarter())
      book.check_report(team.analyst, path)
      expect team.analyst.get("{path}/next").int_at("open_questions")
        == model.questions(book.table, book.answers).size
    }

    for (path, body) in book.signed_pages { expect team.reviewer.get(path).body == body }
  })
}

// This tries each word of the scene in each route's inputs, so the scene is kept small.
test "neither a reviewer nor an outsider can tell that there's a draft" with scenarios {
  set_time_limit(5m)
  two_worlds.run(with_server, worlds => {
    (team, bo) = (new_team(), sign_up("bo"))
    _ = worlds.secretly(
      owner: team.analyst,
      outsiders: [team.reviewer, bo, anonymous()],
      () => team.load("2026Q1", "year,12\n2025,100"),
    )
  })
}

fn set_up_customer(name: Str) -> Customer {
  (team, spare) = (new_team(name), sign_up("{name}-spare"))
  spare_id = give_role(team.actuary, team.book, spare.name, "actuary").text_at("id")
  team.sign_first_quarter()

  // The next quarter is left as a draft, with an answer of each kind.
  loaded = team.load("2026Q1", csv_with_premiums())
  answers = [
    answer_json(odd_ratio, `"explain"`, note: "{name} had one large claim"),
    answer_json(first_average, `{"average":"simple"}`),
    answer_json(tail, `{"factor":1.1}`),
    answer_json(year_2024, `"chain_ladder"`),
    answer_json(year_2025, `{"loss_ratio":0.7}`),
  ]
  expect team.send_answers("2026Q1", loaded, answers).status() == 200
  Customer {
    people: [team.actuary, team.analyst, team.reviewer],
    refused: [
      (team.reviewer, "POST PUT DELETE /books/:book/*"),
      (team.analyst, "POST DELETE /books/:book/*"),
    ],
    leavers: [(spare, team.actuary.new_request("DELETE", "{team.book}/people/{spare_id}", ""))],
  }
}

// This notes that some cases of an answer's `subject` and `choice` never worked. It makes those
// requests up itself, and they're rightly refused: a version works once, and a choice has to suit a
// subject that the table has. Either check alone causes the note, so the next test sends each case.
test "each route keeps customers apart" with scenarios {
  set_time_limit(5m)

  // A member's name is how colleagues add them to a book, so it works for whoever knows it.
  access_test.run(with_server, set_up_customer, [:shared_input("POST /books/:book/people", "name")])
}

// Each choice, with the subjects that take it.
const choice_cases: List<(Text, List<Text>)> = [
  (`"keep"`, [odd_ratio]),
  (`"exclude"`, [odd_ratio]),
  (`"explain"`, [odd_ratio]),
  (`{"average":"weighted"}`, [first_average]),
  (`{"average":"simple"}`, [first_average]),
  (`{"average":"median"}`, [first_average]),
  (`{"average":"last_3"}`, [first_average]),
  (`{"average":"last_5"}`, [first_average]),
  (`{"factor":1.250000}`, [first_average, tail]),
  (`"chain_ladder"`, [year_2025]),
  (`{"loss_ratio":0.700000}`, [year_2025]),
]

// This is `csv_2025`, with a premium for each year.
fn csv_with_premiums() -> Text {
  csv_2025.replace("year,", "year,premium,").replace(",1000", ",2500,1000")
}

test "every kind of answer is taken from the book's own actuary, and nobody else" with scenarios {
  with_server(() => {
    (team, rivals) = (new_team(), new_team("bo"))
    (path, _) = (team.path("2025Q4"), team.load("2025Q4", csv_with_premiums()))
    rivals_draft = rivals.load("2025Q4", csv_2025)
    others = [(team.analyst, 403), (team.reviewer, 403), (rivals.actuary, 404), (anonymous(), 401)]
    for (choice, takers) in choice_cases {
      for subject in [Text(odd_ratio), first_average, tail, year_2025] {
        seen = team.actuary.get("{path}/next")
        for (client, status) in others {
          refused =
            Team { ..team, actuary: client }.answer("2025Q4", seen, subject, choice, note: "Why")
          expect refused.status() == status
        }

        expect team.actuary.get("{path}/next").body == seen.body
        reply = team.answer("2025Q4", seen, subject, choice, note: "Why")
        if takers.has(subject) {
          expect reply.status() == 200
          sheet = team.actuary.get("{path}/worksheet")
          expect sheet.body.contains(
            `"subject":` + subject + `,"choice":` + choice + `,"note":"Why"`
          )
        } else {
          expect reply.status() == 422 and reply.text_at("error") == "wrong_choice"
        }
      }
    }

    expect rivals.actuary.get("{rivals.path("2025Q4")}/next").body == rivals_draft.body
  })
}

test "no sequence of requests breaks a rule" (seed: request_search.Seed) with scenarios {
  set_time_limit(5m)
  request_search.run(with_server, seed, set_up_customer)
}
