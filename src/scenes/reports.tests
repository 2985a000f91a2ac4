// Reports, full and shorter.
import tasks
import server/scenarios { anonymous, kill, start, stored_rows }
import ../samples { csv_2025, premium_csv }
import ./clients { refusal, sign_up, with_server }
import ./team {
  causes_and_amounts, first_average, later_premium_csv, new_team, odd_ratio, tail, Team, year_2025,
  year_2026,
}

test "a report lists each movement, with the estimate after it" with scenarios {
  with_server(() => {
    team = new_team()
    _ = team.answer("2025Q4", team.load("2025Q4", csv_2025), odd_ratio, `"exclude"`)
    report = team.actuary.get("{team.path("2025Q4")}/report")
    expect report.int_at("previous_estimate_cents") == 0
      and report.int_at("estimate_cents") == 81_480
    expect report.int_at("paid_cents") == 1_078_700
    expect report.int_at("movements.size") == 2
      and report.text_at("movements.0.cause") == "new_years"
    expect report.int_at("movements.1.amount_cents") == -33_148
    expect report.int_at("movements.1.estimate_cents") == 81_480
    expect report.text_at("movements.1.description")
      == "For 2023's ratio from 12 to 24 months, the actuary chose to exclude it."
    expect report.json_at("years.5")
      == `{"year":2025,"age":12,"paid_cents":100000,"to_ultimate":1.657400,"unpaid_cents":65740,"ultimate_cents":165740}`
  })
}

fn Team.shorter(self, quarter: Str, min_cents: Int) -> Text {
  "{@path(quarter)}/report?min_cents={min_cents}"
}

test "a shorter report leaves out what's under min_cents, after a restart too" with scenarios {
  with_server(() => {
    team = new_team()
    team.sign_a_loss_ratio()
    full = team.reviewer.get("{team.path("2025Q4")}/report")
    expect causes_and_amounts(full)
      == [("new_years", 185_000), ("judgment", 0), ("judgment", -43_333)]
    expect not full.contains("min_cents") and not full.contains("hidden_movements")

    for min_cents in [1, 43_333] {
      short = team.reviewer.get(team.shorter("2025Q4", min_cents))
      expect causes_and_amounts(short) == [("new_years", 185_000), ("judgment", -43_333)]
      expect short.json_at("movements.1") == full.json_at("movements.2")
      expect short.json_at("movements.1.judgment.subject") == year_2025
      expect short.int_at("min_cents") == min_cents and short.int_at("hidden_movements") == 1
      expect short.int_at("estimate_cents") == 141_667
      expect short.int_at("years.size") == 3 and short.int_at("decisions.size") == 2

      kill()
      start([])
      expect team.reviewer.get(team.shorter("2025Q4", min_cents)).body == short.body
    }

    expect team.reviewer.get(team.shorter("2025Q4", 0)).body
      == full.body[..full.body.size - 1] + `,"min_cents":0,"hidden_movements":0}`
  })
}

test "a shorter report still adds up when its small movements don't cancel out" with scenarios {
  with_server(() => {
    team = new_team()
    team.sign_a_loss_ratio()
    short = team.reviewer.get(team.shorter("2025Q4", 43_334))
    expect causes_and_amounts(short) == [("new_years", 185_000), ("small_movements", -43_333)]
    expect short.int_at("movements.1.estimate_cents") == 141_667
    expect short.int_at("hidden_movements") == 2
  })
}

test "min_cents is 0 to 1,000 trillion, in digits" with scenarios {
  with_server(() => {
    team = new_team()
    team.sign_a_loss_ratio()
    path = "{team.path("2025Q4")}/report?min_cents="
    odd: List<Text> = [
      "", "-0", "%2B5", "5%20", "1e3", "1,000", "99999999999999999999", "1&min_cents=2",
    ]
    for bad in ["-1", "1.5", "abc", "1000000000000001"] + odd {
      expect refusal(team.actuary.get("{path}{bad}")) == (400, "bad_request")
    }

    expect team.actuary.get("{path}007").int_at("min_cents") == 7
    expect sign_up("bo").get("{path}abc").status() == 400

    expect team.load("2026Q1", premium_csv).status() == 200
    quiet = team.actuary.get(team.shorter("2026Q1", 1_000_000_000_000_000))
    expect quiet.status() == 200 and quiet.int_at("estimate_cents") == 141_667
    expect quiet.int_at("movements.size") == 0 and quiet.int_at("hidden_movements") == 0
  })
}

test "a shorter report is for just those who may read the full one" with scenarios {
  with_server(() => {
    (team, bo) = (new_team(), sign_up("bo"))
    team.sign_a_loss_ratio()
    signed = team.actuary.get(team.shorter("2025Q4", 1))
    no_tail = team.answer("2026Q4", team.load("2026Q4", later_premium_csv), tail, `{"factor":1}`)
    _ = team.answer("2026Q4", no_tail, year_2026, `{"loss_ratio":0.65}`)

    draft = team.actuary.get(team.shorter("2026Q4", 32_500))
    expect causes_and_amounts(draft)
      == [("payments", -145_000), ("experience", 32_500), ("judgment", 130_000)]
    expect draft.int_at("movements.2.judgment.subject.year") == 2026
    expect draft.int_at("hidden_movements") == 0
    expect team.analyst.get(team.shorter("2026Q4", 32_500)).body == draft.body

    expect team.reviewer.get(team.shorter("2026Q4", 1)).status() == 404
    expect team.reviewer.get(team.shorter("2025Q4", 1)).body == signed.body
    for quarter in ["2025Q4", "2026Q4"] {
      expect bo.get(team.shorter(quarter, 1)).status() == 404
      expect anonymous().get(team.shorter(quarter, 1)).status() == 401
    }
  })
}

test "reading a shorter report changes nothing, even for others who read at once" with scenarios {
  with_server(() => {
    team = new_team()
    table =
      "year,12,24\n2021,1000,1500\n2022,1000,1520\n2023,1000,1480\n2024,1000,3000\n2025,1000.50"
    kept =
      team.answer("2025Q4", team.load("2025Q4", table), odd_ratio.replace("2023", "2024"), `"keep"`)
    averaged = team.answer("2025Q4", kept, first_average, `{"average":"weighted"}`)
    done = team.answer("2025Q4", averaged, tail, `{"factor":1.05}`)
    full_path = "{team.path("2025Q4")}/report"
    (full, rows) = (team.analyst.get(full_path), stored_rows())

    short = team.actuary.get(team.shorter("2025Q4", 10_000))
    expect causes_and_amounts(short) == [("new_years", 87_544), ("judgment", 46_879)]
    expect short.json_at("movements.1.judgment.subject") == tail
    expect short.int_at("hidden_movements") == 2 and short.int_at("estimate_cents") == 134_423
    expect short.int_at("decisions.size") == 3

    bodies = simulate(only: [], () => tasks.map_index(2, i => match i {
      0 => team.actuary.get(team.shorter("2025Q4", 10_000)).body
      else => team.analyst.get(full_path).body
    }))

    expect bodies == [short.body, full.body]
    expect not rows.is_empty() and stored_rows() == rows
    expect team.sign("2025Q4", done).status() == 201
    expect team.reviewer.get(full_path).json_at("movements") == full.json_at("movements")
  })
}
