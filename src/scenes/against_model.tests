// Takes the server and the plain model through the same random quarters.
import json
import random { Rng }
import server/scenarios { kill, start, TestClient }
import ../choices { Choices, year_subject }
import ../histories
import ../model { Answer }
import ../triangle { Triangle }
import ./clients { with_server }
import ./team {
  answer_json, causes_and_amounts, expect_future_zero, expect_premium_needed, new_team, Team,
}

// What the server should hold for one book. `answers` begins with those that were carried.
data ModelBook {
  last: Triangle? = none,
  carried: List<Answer> = [],
  table: Triangle,
  answers: List<Answer> = [],
  signed_pages: List<(Text, Text)> = [],
  year: Int = 1990,
}

fn ModelBook.quarter(self) -> Text { "{@year}Q4" }

// If the table is refused for a premium, the actuary takes the message's advice, where they can.
fn ModelBook.load(edit self, team: Team, take table: Triangle) {
  if model.row_with_future_zero(table, @year) is some(row) {
    return expect_future_zero(team.load(@quarter(), histories.csv_of(table)), row)
  }

  for year in model.lacking_premiums(table, @answers) {
    expect_premium_needed(team.load(@quarter(), histories.csv_of(table)), year)
    subject = year_subject(year)
    if not model.subjects(@table).has(subject) { return }
    @answer(team, [Answer { subject, choice: :chain_ladder, seen: @table }])
  }

  expect team.load(@quarter(), histories.csv_of(table)).status() == 200
  @table = table
}

fn ModelBook.answer(edit self, team: Team, take answers: List<Answer>) {
  if answers.is_empty() { return }

  seen = team.actuary.get("{team.path(@quarter())}/next")
  sent =
    answers.map(it => answer_json(json.encode(it.subject), json.encode(it.choice), note: "Why"))
  expect team.send_answers(@quarter(), seen, sent).status() == 200
  @answers.append(answers)
}

// It's refused just when the model has a question open. Otherwise the next quarter is opened.
fn ModelBook.sign(edit self, team: Team) {
  path = team.path(@quarter())
  reply = team.sign(@quarter(), team.actuary.get("{path}/next"))
  if not model.questions(@table, @answers).is_empty() {
    expect reply.text_at("error") == "open_questions"
    return
  }

  expect reply.status() == 201
  @check_report(team.reviewer, path)
  for page in ["report", "worksheet", "table"] {
    @signed_pages.push(("{path}/{page}", team.reviewer.get("{path}/{page}").body))
  }

  (@last, @carried) = (@table, model.standing(@table, @answers))
  (@answers, @year) = (@carried, @year + 1)
  @load(team, @table)
}

fn ModelBook.check_report(self, reader: TestClient, path: Str) {
  report = reader.get("{path}/report")
  old_choices = @last.map(last => model.choices(last, @carried)) else Choices()
  chosen = model.choices(@table, @answers)
  opening = @last.map(last => model.estimate(last, old_choices)) else 0
  expect report.int_at("previous_estimate_cents") == opening
  expect report.int_at("estimate_cents") == model.estimate(@table, chosen)
  expect report.int_at("decisions.size") == chosen.size

  walk = model.walk(@last, old_choices, @table, chosen)
  movements = walk.movements()
  expect report.int_at("movements.size") == movements.size
  for i, (cause, cents) in movements {
    expect report.text_at("movements.{i}.cause") == cause.label()
    expect report.int_at("movements.{i}.amount_cents") == cents
  }

  // One movement is just large enough to stay, and then just too small.
  size = movements.get(movements.size / 2).map(((_, cents)) => cents.abs()) else 0
  for min_cents in [size, size + 1] {
    short = reader.get("{path}/report?min_cents={min_cents}")
    expect (causes_and_amounts(short), short.int_at("hidden_movements")) == walk.shorter(min_cents)
  }

  for i, unpaid in model.unpaid(@table, chosen) {
    expect report.int_at("years.{i}.ultimate_cents") - unpaid == @table.rows[i].paid.last()
    year = json.parse(report.json_at("years.{i}"))
    expect year.at("premium_cents").opt_int() == @table.rows[i].premium
    expect year.at("expected_cents").opt_int() == model.expected_cost(@table.rows[i], chosen)
  }
}

fn ModelBook.take_step(edit self, team: Team, edit rng: Rng) {
  match rng.below(11) {
    0..=2 => @load(team, histories.next_table(edit rng, @table))
    3 => @load(team, @last else @table)
    4 => @answer(team, histories.some_answers(edit rng, @table))
    5..=7 => {
      open = model.questions(@table, @answers).keys()
      @answer(team, open.map(subject => {
        Answer { subject, choice: histories.some_choice(edit rng, subject), seen: @table }
      }))

      @sign(team)
    }
    8 => @sign(team)
    9 => {
      expect team.actuary.delete(team.path(@quarter())).status() == 204
      @answers = @carried
      discarded = copy @table
      if @last is some(last) { @load(team, last) }
      @load(team, discarded)
    }
    else => {
      kill()
      start([])
    }
  }
}

test "quarter after quarter, the server agrees with the plain model" (seed: u64) with scenarios {
  set_time_limit(2m)
  with_server(() => {
    team = new_team()
    var rng = random.new(seed), book = ModelBook { table: histories.first_table(edit rng) }
    book.load(team, book.table)
    for _ in 0..30 {
      book.take_step(team, edit rng)
      path = team.path(book.quarter())
      book.check_report(team.analyst, path)
      expect team.analyst.get("{path}/next").int_at("open_questions")
        == model.questions(book.table, book.answers).size
    }

    for (path, body) in book.signed_pages { expect team.reviewer.get(path).body == body }
  })
}
