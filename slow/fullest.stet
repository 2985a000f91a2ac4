// Fills a draft until the built server takes no more answers, and then reads it. A worksheet has
// every lapsed decision with its figures, and those on spans have the most.
//
// It takes about two minutes. After `stet build`, run it with:
//
//     PROGRAM=tmp/main DATA=$(mktemp -d) URL=http://127.0.0.1:8080 stet run slow/fullest.stet
import json
import random
import ../test/client { check, progress_in, Quarter }
import ../test/largest_table { answer, average_subject }

fn main() {
  server = client.start()
  ann = client.join("ann")
  quarter = Quarter(ann, client.create_book(ann, "Fullest"), "2000Q4")

  // No note grows more than this one in JSON.
  note = json.quote("\"".repeat(2_000))
  var rng = random.new(2027), all_ages = List.filled_by(1_200, i => Int(i + 1))
  loop {
    rng.shuffle(edit all_ages)
    ages = all_ages[..largest_table.ages].sorted()
    seen = progress_in(quarter.load(largest_table.csv(ages, 11, has_premiums: false)))
    answers = List.filled_by(ages.size - 1, i => {
      answer(average_subject(ages[i], ages[i + 1]), `{"factor":1}`, note)
    })

    reply = quarter.answer(seen, answers)
    if reply.status != 200 {
      check(reply.status == 413 and reply.body.contains("over_memory"), "the draft is full")
      break
    }
  }

  quarter.read_every_page()
  client.stop(server)
}
