// Signing a quarter, and carrying its decisions into the next.
import tasks
import server/scenarios { kill, start }
import ../samples { csv_2025 }
import ./clients { with_server }
import ./team { first_average, new_team, odd_ratio, tail, Team }

test "a quarter is signed once its questions are answered, and is then final" with scenarios {
  with_server(() => {
    team = new_team()
    (path, loaded) = (team.path("2025Q4"), team.load("2025Q4", csv_2025))
    expect team.sign("2025Q4", loaded).text_at("error") == "open_questions"
    done = team.answer_all("2025Q4")
    expect team.sign("2025Q4", loaded).text_at("error") == "stale_version"
    expect Team { ..team, actuary: team.analyst }.sign("2025Q4", done).status() == 403
    expect team.reviewer.get("{path}/report").status() == 404
    expect team.sign("2025Q4", done).status() == 201

    report = team.reviewer.get("{path}/report")
    expect report.text_at("signature.by") == "ann" and report.text_at("loaded_by") == "ann-al"
    expect report.int_at("estimate_cents") == done.int_at("estimate_cents")
    expect team.reviewer.get(team.book).json_at("signed") == `["2025Q4"]`
    expect team.reviewer.get("{path}/table").int_at("years.size") == 6
    expect team.reviewer.get("{path}/worksheet").int_at("estimate_cents") == 114_628

    expect team.load("2025Q4", csv_2025).text_at("error") == "signed"
    expect team.load("2025Q3", csv_2025).text_at("error") == "signed"
    expect team.answer("2025Q4", done, odd_ratio, `"exclude"`).text_at("error") == "signed"
    expect team.actuary.delete(path).text_at("error") == "signed"
    expect team.load("2026Q1", csv_2025.replace("3000", "1500")).status() == 200
    kill()
    start([])
    expect team.reviewer.get("{path}/report").body == report.body
  })
}

test "a signed worksheet is the one that the actuary last saw" with scenarios {
  with_server(() => {
    team = new_team()
    path = "{team.path("2025Q4")}/worksheet"
    _ = team.answer("2025Q4", team.load("2025Q4", csv_2025), odd_ratio, `"exclude"`)
    (done, seen) = (team.answer_all("2025Q4"), team.actuary.get(path))
    expect team.sign("2025Q4", done).status() == 201
    expect team.load("2026Q1", csv_2025.replace("3000", "1500")).status() == 200

    kill()
    start([])
    expect team.reviewer.get(path).body == seen.body
  })
}

test "decisions carry from quarter to quarter while their figures are unchanged" with scenarios {
  with_server(() => {
    team = new_team()
    team.sign_first_quarter()
    unchanged = team.load("2026Q1", csv_2025)
    expect unchanged.int_at("open_questions") == 0
      and team.sign("2026Q1", unchanged).status() == 201
    quiet = team.reviewer.get("{team.path("2026Q1")}/report")
    expect quiet.int_at("movements.size") == 0
    expect quiet.text_at("decisions.0.decided_in") == "2025Q4"

    // Only the average that gains a ratio is asked about again.
    grown = team.load("2026Q4", csv_2025.replace("2025,1000", "2025,1000,1510\n2026,1200"))
    expect grown.int_at("open_questions") == 1 and grown.json_at("next.subject") == first_average
    expect grown.text_at("next.reason") == "figures_changed"
    expect team.sign("2026Q4", team.answer_all("2026Q4")).status() == 201

    report = team.reviewer.get("{team.path("2026Q4")}/report")
    expect report.text_at("since") == "2026Q1"
    expect report.int_at("previous_estimate_cents") == quiet.int_at("estimate_cents")
    amounts = List.filled_by(
      report.int_at("movements.size"),
      i => report.int_at("movements.{i}.amount_cents"),
    )
    expect amounts[0] == -51_000
    expect amounts.sum() == report.int_at("estimate_cents") - quiet.int_at("estimate_cents")
  })
}

test "a decision that lapsed doesn't come back in a later quarter" with scenarios {
  with_server(() => {
    team = new_team()
    team.sign_first_quarter()
    _ = team.load("2026Q1", csv_2025.replace("2023,1000,3000,3300\n", ""))
    expect team.sign("2026Q1", team.answer_all("2026Q1")).status() == 201
    expect team.load("2026Q2", csv_2025).json_at("next.subject") == odd_ratio
  })
}

test "when a signature races an answer, only one is saved" with scenarios {
  with_server(() => {
    team = new_team()
    _ = team.load("2025Q4", csv_2025)
    seen = team.answer_all("2025Q4")
    replies = simulate(only: [], () => tasks.map_index(2, i => match i {
      0 => team.sign("2025Q4", seen)
      else => team.answer("2025Q4", seen, tail, `{"factor":2}`)
    }))

    expect (replies[0].status(), replies[1].status()) is (201, 409) | (409, 200)
    if replies[0].status() == 201 {
      report = team.reviewer.get("{team.path("2025Q4")}/report")
      expect report.int_at("estimate_cents") == seen.int_at("estimate_cents")
    }
  })
}

test "whatever fails, a quarter is either signed or still a whole draft" with scenarios {
  with_server(() => {
    team = new_team()
    _ = team.answer("2025Q4", team.load("2025Q4", csv_2025), odd_ratio, `"exclude"`)
    seen = team.answer_all("2025Q4")
    reply = simulate(() => team.sign("2025Q4", seen))

    is_signed = team.actuary.get(team.book).int_at("signed.size") == 1
    if reply.end is :status(201) { expect is_signed }
    expect team.sign("2025Q4", seen).status() == if is_signed { 409 } else { 201 }
    expect team.reviewer.get("{team.path("2025Q4")}/report").int_at("estimate_cents") == 81_480
    expect team.load("2026Q1", csv_2025).int_at("open_questions") == 0
  })
}
