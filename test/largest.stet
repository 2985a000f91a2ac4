// Takes the built server through three quarters of the largest table, in which every ratio is a
// question and every answer has the longest note, and kills it after the first. Every year is on a
// loss ratio, until the third quarter ends those and takes the premiums away. Then it tries to fill
// the server by signing that table again and again.
import exec
import json { Json }
import settings
import web

const years = 60
const ages = 240
const subjects = years * (ages - 1) + (ages - 1) + 1
const answers_at_once = 450  // As many as fit in a request.

data Joined is Json { token: Text }
pub data Book is Json { id: Text }
pub data Progress is Json { version: Text, estimate_cents: Int, open_questions: Int }
data Movement is Json { amount_cents: Int }

data Report is Json {
  previous_estimate_cents: Int,
  estimate_cents: Int,
  movements: List<Movement>,
  hidden_movements: Int?,
}

pub fn check(is_right: Bool, what: Literal) {
  if not is_right { panic("expected that {what}") }
}

pub fn start() -> exec.Child {
  program = settings.program("PROGRAM") else panic("PROGRAM isn't set")
  options = exec.Start { output: :pipe, error: :inherit, overrides: exec.any_environment() }
  :started(server) = exec.start(program, options) else panic("the server didn't start")
  check(Exec.stream(server, :output)?.next() is not none, "the server starts")
  server
}

// Every amount is less than the one before, so every ratio is unusual.
pub fn largest_table(cents: Int, shift: Int, has_premiums: Bool) -> Text {
  var text = if has_premiums { "year,premium" } else { "year" }
  for age in 1..=ages { text.add(",{3 * age + shift}") }
  for year in 1..=years {
    text.add("\n{1960 + year}")
    if has_premiums { text.add(",10000000000000") }
    for age in 1..=ages {
      text.add(",{9_999_999_999_999 - age * year * year * 1_000_000}.{cents}")
    }
  }

  text
}

// The first year's ratios are kept, so that each step has one to average.
fn all_answers(ratio_choice: Str, shift: Int, has_premiums: Bool) -> List<Text> {
  note = `,"note":"` + "n".repeat(2_000) + `"}`
  var answers: List<Text> = [`{"subject":{"kind":"tail"},"choice":{"factor":1.5}` + note]
  for age in 1..ages {
    span = "\"from\":{3 * age + shift},\"to\":{3 * age + shift + 3}"
    answers.push(`{"subject":{"kind":"average",` + span + `},"choice":{"average":"median"}` + note)
    for year in 1..=years {
      choice = if year == 1 { "keep" } else { ratio_choice }
      subject = "\{\"kind\":\"ratio\",\"year\":{1960 + year},{span}\}"
      answers.push("\{\"subject\":{subject},\"choice\":\"{choice}\"{note}")
    }
  }

  if has_premiums {
    for year in 1..=years {
      subject = "\{\"kind\":\"year\",\"year\":{1960 + year}\}"
      answers.push(`{"subject":` + subject + `,"choice":{"loss_ratio":10}` + note)
    }
  }

  answers
}

pub fn call(api: web.Client, method: Str, path: Url, body: web.Body = :empty) -> web.Response {
  began = Clock.monotonic()
  response = api.request(path, web.Request { method, body, max_body: 300 << 20 })
  Console.print("{method} {Str(path)}: {response.body.size} bytes in {Clock.monotonic() - began}")
  response
}

fn send_answers(api: web.Client, path: Url, seen: Progress, answers: [Text]) -> Progress {
  body = "\{\"version\":\"{seen.version}\",\"answers\":[{answers.join(",")}]\}"
  call(api, "POST", "{path}/answers", :bytes("application/json", body)).parse_json<Progress>()
}

// `shift` is added to every age.
fn review(
  api: web.Client,
  book: Str,
  quarter: Str,
  cents: Int,
  shift: Int,
  ratio_choice: Str,
  has_premiums: Bool,
) -> Report {
  table = largest_table(cents, shift, has_premiums)
  path: Url = "/books/{book}/quarters/{quarter}"
  var progress = call(api, "PUT", "{path}/table", :bytes("text/csv", table)).parse_json<Progress>()
  check(progress.open_questions == subjects, "every ratio, span and tail is a question")
  for page in ["table", "next", "questions", "worksheet", "report"] {
    _ = call(api, "GET", "{path}/{page}")
  }

  for answers in all_answers(ratio_choice, shift, has_premiums).chunks(answers_at_once) {
    progress = send_answers(api, path, progress, answers)
  }

  for page in ["worksheet", "report"] { _ = call(api, "GET", "{path}/{page}") }
  _ = call(api, "GET", "{path}/report?min_cents=1")
  seen = json.object().put("version", progress.version).finish()
  _ = call(api, "POST", "{path}/signature", :bytes("application/json", seen))

  report = call(api, "GET", "{path}/report").parse_json<Report>()
  change = report.estimate_cents - report.previous_estimate_cents
  check(report.estimate_cents == progress.estimate_cents, "the estimate is the one that was signed")
  check(report.movements.sum(movement => movement.amount_cents) == change, "the movements add up")
  for min_cents in [1, 1_000_000_000_000_000] {
    short = call(api, "GET", "{path}/report?min_cents={min_cents}").parse_json<Report>()
    small = report.movements.count(movement => movement.amount_cents.abs() < min_cents)
    check(short.hidden_movements == small, "just the small movements are left out")
    check(short.movements.sum(it => it.amount_cents) == change, "a shorter report adds up")
  }

  report
}

// Opens the quarter with the last table, and puts every year on the chain ladder.
fn end_loss_ratios(api: web.Client, book: Str, quarter: Str) {
  path: Url = "/books/{book}/quarters/{quarter}"
  request = web.Request {
    method: "PUT",
    body: :bytes("text/csv", largest_table(22, 0, has_premiums: false)),
  }

  :response(reply) = api.send("{path}/table", request) else panic("the server didn't reply")
  check(reply.status == 422 and reply.body.contains("premium_needed"), "the premiums are needed")

  table = largest_table(22, 0, has_premiums: true)
  progress = call(api, "PUT", "{path}/table", :bytes("text/csv", table)).parse_json<Progress>()
  answers = List.filled_by(years, i => {
    "\{\"subject\":\{\"kind\":\"year\",\"year\":{1961 + i}\},\"choice\":\"chain_ladder\"\}"
  })

  _ = send_answers(api, path, progress, answers)
}

pub fn join(url: Url, name: Str) -> web.Client {
  var api = web.Client { site: web.site(url), timeout: 2m }
  body = json.object().put("name", name).put("password", "a long password").finish()
  api.auth = web.bearer_from_secret(api.post_json<Joined>("/join", body).token, url)
  api
}

// Signs an unchanged table, which saves every carried note again. Returns false if that's refused.
fn signs_again(api: web.Client, book: Str, year: Int) -> Bool {
  path: Url = "/books/{book}/quarters/{year}Q4"
  table = largest_table(33, 1, has_premiums: false)
  progress = call(api, "PUT", "{path}/table", :bytes("text/csv", table)).parse_json<Progress>()
  seen = json.object().put("version", progress.version).finish()
  request = web.Request { method: "POST", body: :bytes("application/json", seen) }
  :response(reply) = api.send("{path}/signature", request) else panic("the server didn't reply")
  if reply.status == 201 { return true }
  check(reply.status == 409 and reply.body.contains("640 MiB"), "it's refused for the quota")
  false
}

fn main() {
  url = settings.url("URL") else panic("URL isn't set")
  var server = start()
  api = join(url, "ann")
  book = api.post_json<Book>("/books", `{"name":"Largest"}`).id

  first =
    review(api, book, "2000Q2", cents: 11, shift: 0, ratio_choice: "exclude", has_premiums: true)
  _ = exec.stop(server, :kill, 0s)
  server = start()
  second =
    review(api, book, "2000Q3", cents: 22, shift: 0, ratio_choice: "explain", has_premiums: true)
  check(second.previous_estimate_cents == first.estimate_cents, "a signed quarter outlasts a kill")
  end_loss_ratios(api, book, "2000Q4")
  third =
    review(api, book, "2000Q4", cents: 33, shift: 1, ratio_choice: "exclude", has_premiums: false)
  check(
    third.movements.size >= 2 * subjects - 2 + years,
    "every lost choice is listed, and every new one",
  )

  // Each of these quarters takes over 30 MB.
  var year = 2001
  while signs_again(api, book, year) {
    year += 1
    check(year < 2001 + 19, "one member can't go on storing quarters")
  }

  colleague = join(url, "bo")
  _ = api.post_json<Book>("/books/{book}/people", `{"name":"bo","role":"actuary"}`)
  check(signs_again(colleague, book, year), "another actuary can still sign")
  check(exec.stop(server, :term, 10s) is :exited(0), "the server stops cleanly")
}
