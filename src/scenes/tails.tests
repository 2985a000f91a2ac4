// How a report accounts for last quarter's tail, once the table has grown into it.
import server/scenarios { Reply }
import ./clients { with_server }
import ./team { answer_json, causes_and_amounts, new_team, tail, year_2025 }

// Signs a tail of 1.1, and returns the report of the next quarter's draft, with this table and
// tail.
fn report_after_a_tail(table: Str, factor: Str) -> Reply {
  team = new_team()
  loaded = team.load("2025Q4", "year,12,24\n2024,1000,2000\n2025,1000")
  signed = team.sign("2025Q4", team.answer("2025Q4", loaded, tail, `{"factor":1.1}`))
  expect signed.int_at("estimate_cents") == 140_000

  _ = team.answer("2026Q4", team.load("2026Q4", table), tail, `{"factor":` + factor + "}")
  team.actuary.get("{team.path("2026Q4")}/report")
}

const tail_came_true = "year,12,24,36\n2024,1000,2000,2200\n2025,1000,2000"

test "a tail that comes true is no surprise" with scenarios {
  with_server(() => {
    report = report_after_a_tail(tail_came_true, "1")
    expect report.int_at("estimate_cents") == 20_000
    expect causes_and_amounts(report) == [("payments", -120_000), ("judgment", 0)]
    expect report.json_at("movements.1.judgment.subject") == tail
  })
}

test "giving the same tail after it's used up is a judgment" with scenarios {
  with_server(() => {
    report = report_after_a_tail(tail_came_true, "1.1")
    expect report.int_at("estimate_cents") == 64_000
    expect causes_and_amounts(report) == [("payments", -120_000), ("judgment", 44_000)]
    expect report.json_at("movements.1.judgment")
      == `{"subject":{"kind":"tail"},"before":{"factor":1.100000},"after":{"factor":1.100000}}`
  })
}

test "a tail's judgment is measured from what was left, and says what that was" with scenarios {
  with_server(() => {
    report = report_after_a_tail(tail_came_true.replace("2200", "2100"), "1")
    expect causes_and_amounts(report) == [("payments", -110_000), ("judgment", -20_000)]
    expect report.text_at("movements.1.description").contains("1.047619")
  })
}

test "only growth beyond the tail is a surprise" with scenarios {
  with_server(() => {
    beyond = report_after_a_tail(tail_came_true.replace("2200", "2300"), "1")
    expect causes_and_amounts(beyond)
      == [("payments", -130_000), ("experience", 10_000), ("new_ratios", 10_000), ("judgment", 0)]
  })
}

test "a tail can be used up over several ages" with scenarios {
  with_server(() => {
    table = "year,12,24,36,48\n2024,1000,2000,2100,2200\n2025,1000,2000,2100"
    expect causes_and_amounts(report_after_a_tail(table, "1"))
      == [("payments", -130_000), ("judgment", 0)]
  })
}

test "when the ages shift, the tail isn't used up" with scenarios {
  with_server(() => {
    report = report_after_a_tail("year,15,27\n2024,1250,2050\n2025,1250", "1.1")
    expect causes_and_amounts(report)
      == [("payments", -30_000), ("experience", 5_500), ("new_ratios", 5_500)]
  })
}

test "a year on a loss ratio meets what's left of the tail, and then its new premium"
    with scenarios {
  with_server(() => {
    team = new_team()
    half = answer_json(year_2025, `{"loss_ratio":0.5}`)
    first = team.load("2025Q4", "year,premium,12,24\n2024,,1000,2000\n2025,4000,1000")
    done = team.send_answers("2025Q4", first, [answer_json(tail, `{"factor":1.25}`), half])
    expect team.sign("2025Q4", done).int_at("estimate_cents") == 170_000

    later = team.load("2026Q4", "year,premium,12,24,36\n2024,,1000,2000,2200\n2025,5000,1000,2000")
    _ = team.send_answers("2026Q4", later, [answer_json(tail, `{"factor":1.1}`), half])
    report = team.actuary.get("{team.path("2026Q4")}/report")
    expect report.int_at("estimate_cents") == 65_388
    expect causes_and_amounts(report) == [
      ("payments", -120_000),
      ("experience", 20_000),
      ("premiums", 10_000),
      ("judgment", -14_612),
    ]
    expect report.json_at("movements.3.judgment.subject") == tail
    expect report.text_at("movements.3.description")
      .ends_with("left of it was a factor of 1.136364.")
  })
}
