// Fills a draft until the built server takes no more answers, and then reads it. A worksheet has
// every lapsed decision with its figures, and those on spans have the most.
//
// It takes about two minutes. After `stet build`, run it with:
//
//     PROGRAM=tmp/main DATA=$(mktemp -d) URL=http://127.0.0.1:8080 stet run slow/fullest.stet
import exec
import json
import random
import settings
import web
import ../test/largest { Book, call, check, join, largest_table, Progress, start }

fn main() {
  url = settings.url("URL") else panic("URL isn't set")
  server = start()
  api = join(url, "ann")
  book = api.post_json<Book>("/books", `{"name":"Fullest"}`).id
  path: Url = "/books/{book}/quarters/2000Q4"
  rows = largest_table(11, 0, has_premiums: false).cut('\n').1 else panic("it has rows")

  // No note grows more than this one in JSON.
  note = json.quote("\"".repeat(2_000))
  var rng = random.new(2027), all_ages = List.filled_by(1_200, i => i + 1)
  loop {
    rng.shuffle(edit all_ages)
    ages = all_ages[..240].sorted()
    table = "year," + ages.map(age => "{age}").join(",") + "\n" + rows
    seen = call(api, "PUT", "{path}/table", :bytes("text/csv", table)).parse_json<Progress>()
    answers = List.filled_by(ages.size - 1, i => {
      span = "\"from\":{ages[i]},\"to\":{ages[i + 1]}"
      `{"subject":{"kind":"average",` + span + `},"choice":{"factor":1},"note":` + note + "}"
    })

    body = "\{\"version\":\"{seen.version}\",\"answers\":[{answers.join(",")}]\}"
    request = web.Request { method: "POST", body: :bytes("application/json", body) }
    :response(reply) = api.send("{path}/answers", request) else panic("the server didn't reply")
    if reply.status != 200 {
      check(reply.status == 413 and reply.body.contains("over_memory"), "the draft is full")
      break
    }
  }

  for page in ["table", "next", "questions", "worksheet", "report"] {
    _ = call(api, "GET", "{path}/{page}")
  }

  check(exec.stop(server, :term, 10s) is :exited(0), "the server stops cleanly")
}
