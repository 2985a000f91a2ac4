// Takes the built server through three quarters of the largest table, in which every ratio is a
// question and every answer has the longest note, and kills it after the first. Every year is on a
// loss ratio, until the third quarter ends those and takes the premiums away. Then it tries to fill
// the server by signing that table again and again.
import exec
import json { Json }
import ./client { accepted, check, progress_in, Quarter }
import ./largest_table { ages, answer, average_subject, years }

const subjects = years * (ages - 1) + (ages - 1) + 1
const answers_at_once = 450  // As many as fit in a request.

data Movement is Json { amount_cents: Int }

data Report is Json {
  previous_estimate_cents: Int,
  estimate_cents: Int,
  movements: List<Movement>,
  hidden_movements: Int?,
}

// Every third month, with `shift` added.
fn header(shift: Int) -> List<Int> { List.filled_by(ages, i => 3 * (i + 1) + shift) }

fn ratio_subject(year: Int, from: Int, to: Int) -> Text {
  json.object().put("kind", "ratio").put("year", year).put("from", from).put("to", to).finish()
}

fn year_answers(choice: Str, note: Str? = none) -> List<Text> {
  List.filled_by(years, i => {
    answer(json.object().put("kind", "year").put("year", 1961 + i).finish(), choice, note)
  })
}

// The first year's ratios are kept, so that each step has one to average.
fn all_answers(ratio_choice: Str, shift: Int, has_premiums: Bool) -> List<Text> {
  note = json.quote("n".repeat(2_000))
  var answers: List<Text> = [answer(`{"kind":"tail"}`, `{"factor":1.5}`, note)]
  for from in header(shift)[..ages - 1] {
    answers.push(answer(average_subject(from, from + 3), `{"average":"median"}`, note))
    for year in 1..=years {
      choice = if year == 1 { "keep" } else { ratio_choice }
      answers.push(answer(ratio_subject(1960 + year, from, from + 3), json.quote(choice), note))
    }
  }

  if has_premiums { answers.append(year_answers(`{"loss_ratio":10}`, note)) }
  answers
}

fn review(
  quarter: Quarter,
  cents: Int,
  shift: Int,
  ratio_choice: Str,
  has_premiums: Bool,
) -> Report {
  var progress = progress_in(quarter.load(largest_table.csv(header(shift), cents, has_premiums)))
  check(progress.open_questions == subjects, "every ratio, span and tail is a question")
  quarter.read_every_page()

  for answers in all_answers(ratio_choice, shift, has_premiums).chunks(answers_at_once) {
    progress = progress_in(quarter.answer(progress, answers))
  }

  for page in ["worksheet", "report"] { _ = quarter.page(page) }
  _ = quarter.shorter_report(1)
  _ = accepted(quarter.sign(progress))

  report = quarter.page("report").parse_json<Report>()
  change = report.estimate_cents - report.previous_estimate_cents
  check(report.estimate_cents == progress.estimate_cents, "the estimate is the one that was signed")
  check(report.movements.sum(movement => movement.amount_cents) == change, "the movements add up")
  for min_cents in [1, 1_000_000_000_000_000] {
    short = quarter.shorter_report(min_cents).parse_json<Report>()
    small = report.movements.count(movement => movement.amount_cents.abs() < min_cents)
    check(short.hidden_movements == small, "just the small movements are left out")
    check(short.movements.sum(it => it.amount_cents) == change, "a shorter report adds up")
  }

  report
}

// Opens the quarter with the last table, and puts every year on the chain ladder.
fn end_loss_ratios(quarter: Quarter) {
  reply = quarter.load(largest_table.csv(header(0), 22, has_premiums: false))
  check(reply.status == 422 and reply.body.contains("premium_needed"), "the premiums are needed")

  progress = progress_in(quarter.load(largest_table.csv(header(0), 22, has_premiums: true)))
  _ = progress_in(quarter.answer(progress, year_answers(`"chain_ladder"`)))
}

// Signs an unchanged table, which saves every carried note again. Returns false if that's refused.
fn signs_again(quarter: Quarter) -> Bool {
  table = largest_table.csv(header(1), 33, has_premiums: false)
  reply = quarter.sign(progress_in(quarter.load(table)))
  if reply.status == 201 { return true }
  check(reply.status == 409 and reply.body.contains("640 MiB"), "it's refused for the quota")
  false
}

fn main() {
  var server = client.start()
  ann = client.join("ann")
  book = client.create_book(ann, "Largest")
  (q2, q3, q4) =
    (Quarter(ann, book, "2000Q2"), Quarter(ann, book, "2000Q3"), Quarter(ann, book, "2000Q4"))

  first = review(q2, cents: 11, shift: 0, ratio_choice: "exclude", has_premiums: true)
  _ = exec.stop(server, :kill, 0s)
  server = client.start()
  second = review(q3, cents: 22, shift: 0, ratio_choice: "explain", has_premiums: true)
  check(second.previous_estimate_cents == first.estimate_cents, "a signed quarter outlasts a kill")
  end_loss_ratios(q4)
  third = review(q4, cents: 33, shift: 1, ratio_choice: "exclude", has_premiums: false)
  check(
    third.movements.size >= 2 * subjects - 2 + years,
    "every lost choice is listed, and every new one",
  )

  // Each of these quarters takes over 30 MB.
  var year = 2001
  while signs_again(Quarter(ann, book, "{year}Q4")) {
    year += 1
    check(year < 2001 + 19, "one member can't go on storing quarters")
  }

  colleague = client.join("bo")
  client.add_actuary(ann, book, "bo")
  check(signs_again(Quarter(colleague, book, "{year}Q4")), "another actuary can still sign")
  client.stop(server)
}
