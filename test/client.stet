// Starts the built server and sends it requests, for largest.stet and slow/fullest.stet.
import exec
import json { Json }
import settings
import web

pub fn check(is_right: Bool, what: Literal) {
  if not is_right { panic("expected that {what}") }
}

pub fn start() -> exec.Child {
  program = settings.program("PROGRAM") else panic("PROGRAM isn't set")
  options = exec.Start { output: :pipe, error: :inherit, overrides: exec.any_environment() }
  :started(server) = exec.start(program, options) else panic("the server didn't start")
  check(Exec.stream(server, :output)?.next() is not none, "the server starts")
  server
}

pub fn stop(take server: exec.Child) {
  check(exec.stop(server, :term, 10s) is :exited(0), "the server stops cleanly")
}

data Joined is Json { token: Text }
data Book is Json { id: Text }
pub data Progress is Json { version: Text, estimate_cents: Int, open_questions: Int }

pub fn join(name: Str) -> web.Client {
  url = settings.url("URL") else panic("URL isn't set")
  var api = web.Client { site: web.site(url), timeout: 2m }
  body = json.object().put("name", name).put("password", "a long password").finish()
  api.auth = web.bearer_from_secret(api.post_json<Joined>("/join", body).token, url)
  api
}

// Returns the book's id.
pub fn create_book(api: web.Client, name: Str) -> Text {
  api.post_json<Book>("/books", json.object().put("name", name).finish()).id
}

pub fn add_actuary(api: web.Client, book: Str, name: Str) {
  body = json.object().put("name", name).put("role", "actuary").finish()
  _ = accepted(send(api, "POST", "/books/{book}/people", :bytes("application/json", body)))
}

// Prints how long the request took, and returns the reply even if it's a refusal.
fn send(api: web.Client, method: Str, path: Url, body: web.Body = :empty) -> web.Response {
  began = Clock.monotonic()
  request = web.Request { method, body, max_body: 300 << 20 }
  :response(reply) = api.send(path, request) else panic("the server didn't reply")
  Console.print("{method} {Str(path)}: {reply.body.size} bytes in {Clock.monotonic() - began}")
  reply
}

pub fn accepted(take reply: web.Response) -> web.Response {
  check(reply.status is 200 | 201, "the request is accepted")
  reply
}

pub fn progress_in(take reply: web.Response) -> Progress { accepted(reply).parse_json<Progress>() }

// One of a book's quarters, as the member behind `api` reaches it.
pub data Quarter { api: read web.Client, path: Url }

pub fn Quarter.new(api: web.Client, book: Str, name: Str) -> Quarter {
  Quarter { api, path: "/books/{book}/quarters/{name}" }
}

pub fn Quarter.load(self, table: Str) -> web.Response {
  send(@api, "PUT", "{@path}/table", :bytes("text/csv", table))
}

// Each answer is JSON.
pub fn Quarter.answer(self, seen: Progress, answers: [Text]) -> web.Response {
  body = "\{\"version\":\"{seen.version}\",\"answers\":[{answers.join(",")}]\}"
  send(@api, "POST", "{@path}/answers", :bytes("application/json", body))
}

pub fn Quarter.sign(self, seen: Progress) -> web.Response {
  body = json.object().put("version", seen.version).finish()
  send(@api, "POST", "{@path}/signature", :bytes("application/json", body))
}

pub fn Quarter.page(self, page: Str) -> web.Response {
  accepted(send(@api, "GET", "{@path}/{page}"))
}

pub fn Quarter.shorter_report(self, min_cents: Int) -> web.Response {
  accepted(send(@api, "GET", "{@path}/report?min_cents={min_cents}"))
}

pub fn Quarter.read_every_page(self) {
  for page in ["table", "next", "questions", "worksheet", "report"] { _ = @page(page) }
}
