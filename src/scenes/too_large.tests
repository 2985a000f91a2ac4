// Tables and answers whose forecast is too large to work out.
import server/scenarios
import ./clients { refusal, with_server }
import ./team {
  answer_json, causes_and_amounts, new_team, small_csv, tail, Team, too_large_csv, year_2025,
}

fn Team.sign_a_mistyped_tail(self) {
  loaded = @load("2026Q3", "year,12\n2025,1000000")
  signed = @sign("2026Q3", @answer("2026Q3", loaded, tail, `{"factor":999999999}`))
  expect signed.int_at("estimate_cents") == 99_999_999_800_000_000
}

test "a huge tail that was signed can be corrected in the next quarter" with scenarios {
  with_server(() => {
    team = new_team()
    team.sign_a_mistyped_tail()
    loaded = team.load("2026Q4", "year,12,24\n2025,1000000,1100000")
    expect loaded.status() == 200 and loaded.int_at("estimate_cents") == 0
    expect loaded.json_at("next.subject") == tail
    expect loaded.text_at("next.reason") == "figures_changed"
    expect team.sign("2026Q4", team.answer("2026Q4", loaded, tail, `{"factor":1.05}`)).status()
      == 201

    report = team.reviewer.get("{team.path("2026Q4")}/report")
    expect report.int_at("estimate_cents") == 5_500_000

    // The experience comes of rounding what's left of the tail to 909090908.181818.
    expect causes_and_amounts(report)
      == [("payments", -10_000_000), ("experience", -20), ("judgment", -99_999_999_784_499_980)]
    expect report.json_at("movements.2.judgment.subject") == tail
  })
}

test "only a quarter's own table and decisions can make it too large" with scenarios {
  with_server(() => {
    team = new_team()
    team.sign_a_mistyped_tail()
    loaded = team.load("2026Q4", "year,12\n2025,1100000")
    expect loaded.status() == 200 and loaded.int_at("estimate_cents") == 0
    report = team.actuary.get("{team.path("2026Q4")}/report")
    expect causes_and_amounts(report) == [("judgment", -99_999_999_800_000_000)]
    expect report.json_at("movements.0.judgment.subject") == tail

    expect refusal(team.answer("2026Q4", loaded, tail, `{"factor":999999999}`))
      == (422, "too_large")
    expect refusal(new_team("bo").load("2026Q4", too_large_csv)) == (422, "too_large")
  })
}

test "a huge tail that still stands can be corrected on the last table first" with scenarios {
  with_server(() => {
    team = new_team()
    loaded = team.load("2026Q3", small_csv)
    huge_tail = team.answer("2026Q3", loaded, tail, `{"factor":999999999}`)
    expect team.sign("2026Q3", huge_tail).status() == 201

    grown = "{small_csv}\n2026,1000000"
    expect refusal(team.load("2026Q4", grown)) == (422, "too_large")
    _ = team.answer("2026Q4", team.load("2026Q4", small_csv), tail, `{"factor":1.05}`)
    team.load_and_sign("2026Q4", grown)
  })
}

test "a year on a loss ratio isn't too large for what the chain ladder would give" with scenarios {
  with_server(() => {
    team = new_team()
    (path, loaded) =
      (team.path("2025Q4"), team.load("2025Q4", "year,Premium,12\n2025,1000,2000000"))
    answers = [
      answer_json(tail, `{"factor":999999999}`),
      answer_json(year_2025, `{"loss_ratio":0.5}`),
    ]
    done = team.send_answers("2025Q4", loaded, answers)
    expect done.status() == 200 and done.int_at("estimate_cents") == 50_000

    report = team.actuary.get("{path}/report")
    expect causes_and_amounts(report) == [("judgment", 0), ("judgment", 50_000)]
    expect report.json_at("movements.0.judgment.subject") == tail
    expect report.json_at("movements.1.judgment.subject") == year_2025
    expect refusal(team.answer("2025Q4", done, year_2025, `"chain_ladder"`)) == (422, "too_large")
  })
}
