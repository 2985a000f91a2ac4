// A book's people, the requests that they send, and ways to read the replies.
import json
import server/scenarios { Reply, TestClient }
import ../samples { csv_2025, premium_csv }
import ./clients { refusal, sign_up }

pub const odd_ratio = `{"kind":"ratio","year":2023,"from":12,"to":24}`
pub const oldest_ratio = `{"kind":"ratio","year":2023,"from":24,"to":36}`
pub const first_average = `{"kind":"average","from":12,"to":24}`
pub const tail = `{"kind":"tail"}`
pub const year_2024 = `{"kind":"year","year":2024}`
pub const year_2025 = `{"kind":"year","year":2025}`
pub const year_2026 = `{"kind":"year","year":2026}`
pub const small_csv = "year,12,24\n2024,1000,1500\n2025,1000"

// Its ratio is over a trillion.
pub const too_large_csv = "year,12,24\n2024,0.01,10000000000000\n2025,1"

// This is `premium_csv` a year later. 2026 is new, and has paid nothing.
pub const later_premium_csv = "year,premium,12,24,36\n2023,2000,400,1000,1200\n2024,2000,500,1250,1500\n2025,2500,800,2000\n2026,3000,0"

pub const no_premiums_csv = "year,12,24,36\n2023,400,1000,1200\n2024,500,1250\n2025,0"

// A book, by its path, with one person in each role.
pub data Team { book: Text, actuary: TestClient, analyst: TestClient, reviewer: TestClient }

pub fn give_role(by: TestClient, book: Str, name: Str, role: Str) -> Reply {
  by.post("{book}/people", json.object().put("name", name).put("role", role).finish())
}

pub fn new_team(name: Str = "ann") -> Team {
  (actuary, analyst, reviewer) = (sign_up(name), sign_up("{name}-al"), sign_up("{name}-rae"))
  id = actuary.post("/books", json.object().put("name", "Motor {name}").finish()).text_at("id")
  book = "/books/{id}"
  expect give_role(actuary, book, analyst.name, "analyst").status() == 200
  expect give_role(actuary, book, reviewer.name, "reviewer").status() == 200
  Team { book, actuary, analyst, reviewer }
}

pub fn Team.path(self, quarter: Str) -> Text { "{@book}/quarters/{quarter}" }

pub fn Team.load(self, quarter: Str, table: Str) -> Reply {
  @analyst.put("{@path(quarter)}/table", table, :text)
}

// `subject` and `choice` are JSON, and `note` is plain text.
pub fn answer_json(subject: Str, choice: Str, note: Str? = none) -> Text {
  noted = note.map(text => `,"note":` + json.quote(text)) else ""
  `{"subject":` + subject + `,"choice":` + choice + noted + "}"
}

// `seen` is a reply that has the draft's version.
pub fn Team.send_answers(self, quarter: Str, seen: Reply, answers: [Text]) -> Reply {
  body = `{"version":"` + seen.text_at("version") + `","answers":[` + answers.join(",") + "]}"
  @actuary.post("{@path(quarter)}/answers", body)
}

pub fn Team.answer(
  self,
  quarter: Str,
  seen: Reply,
  subject: Str,
  choice: Str,
  note: Str? = none,
) -> Reply {
  @send_answers(quarter, seen, [answer_json(subject, choice, note)])
}

// Takes the first option of each question, until there are none left.
pub fn Team.answer_all(self, quarter: Str) -> Reply {
  var progress = @actuary.get("{@path(quarter)}/next")
  while progress.int_at("open_questions") > 0 {
    (subject, choice) =
      (progress.json_at("next.subject"), progress.json_at("next.options.0.choice"))
    progress = @answer(quarter, progress, subject, choice)
  }

  progress
}

pub fn Team.sign(self, quarter: Str, seen: Reply) -> Reply {
  body = json.object().put("version", seen.text_at("version")).finish()
  @actuary.post("{@path(quarter)}/signature", body)
}

pub fn Team.load_and_sign(self, quarter: Str, table: Str) {
  expect @load(quarter, table).status() == 200
  expect @sign(quarter, @answer_all(quarter)).status() == 201
}

// Signs 2025Q4, with the unusual ratio excluded, a median and a tail of 1.05.
pub fn Team.sign_first_quarter(self) {
  excluded = @answer("2025Q4", @load("2025Q4", csv_2025), odd_ratio, `"exclude"`)
  averaged = @answer("2025Q4", excluded, first_average, `{"average":"median"}`)
  _ = @answer("2025Q4", averaged, tail, `{"factor":1.05}`)
  expect @sign("2025Q4", @answer_all("2025Q4")).status() == 201
}

// Signs the table as 2025Q4, with no tail and 2025 on a loss ratio of 0.7.
pub fn Team.sign_a_loss_ratio(self, table: Str = premium_csv) {
  no_tail = @answer("2025Q4", @load("2025Q4", table), tail, `{"factor":1}`)
  done = @answer("2025Q4", no_tail, year_2025, `{"loss_ratio":0.7}`)
  expect @sign("2025Q4", done).int_at("estimate_cents") == 141_667
}

pub fn asked_next(progress: Reply) -> (Text, Text) {
  (progress.json_at("next.subject"), progress.text_at("next.reason"))
}

pub fn causes_and_amounts(report: Reply) -> List<(Text, Int)> {
  List.filled_by(report.int_at("movements.size"), i => {
    (report.text_at("movements.{i}.cause"), report.int_at("movements.{i}.amount_cents"))
  })
}

pub fn expect_future_zero(reply: Reply, row: Int) {
  expect refusal(reply) == (400, "bad_table")
  expect reply.text_at("message")
    == "row {row} ends with 0 at an age that's still to come, so leave future cells blank"
}

pub fn expect_premium_needed(reply: Reply, year: Int) {
  expect refusal(reply) == (422, "premium_needed")
  expect reply.text_at("message")
    == "{year} is on a loss ratio, so give its premium, or first choose the chain ladder for it"
}
