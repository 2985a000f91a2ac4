// Premiums, and years on a loss ratio.
import tasks
import server/scenarios { kill, Reply, start, stored_rows }
import ../samples { premium_csv }
import ./clients { refusal, with_server }
import ./team {
  asked_next, causes_and_amounts, expect_premium_needed, first_average, later_premium_csv, new_team,
  no_premiums_csv, tail, year_2024, year_2025, year_2026,
}

const nothing_paid_csv =
  "year,premium,12,24,36\n2023,2000,400,1000,1200\n2024,2000,500,1250\n2025,2500,0"

test "the table and the report show a year's premium, if it has one" with scenarios {
  with_server(() => {
    team = new_team()
    for premium in ["0", "-5", "abc"] {
      expect refusal(team.load("2025Q4", premium_csv.replace("2500", premium)))
        == (400, "bad_table")
    }

    loaded = team.load("2025Q4", premium_csv.replace("2500", ""))
    expect loaded.int_at("open_questions") == 1 and loaded.json_at("next.subject") == tail
    table = team.actuary.get("{team.path("2025Q4")}/table")
    expect table.json_at("years.1")
      == `{"year":2024,"premium_cents":200000,"paid_cents":[50000,125000]}`
    expect table.json_at("years.2") == `{"year":2025,"paid_cents":[80000]}`

    report = team.actuary.get("{team.path("2025Q4")}/report")
    expect report.int_at("years.1.premium_cents") == 200_000
    expect not report.json_at("years.2").contains("premium")
  })
}

test "a year with a premium takes the chain ladder or a loss ratio of 0 to 10" with scenarios {
  with_server(() => {
    team = new_team()
    loaded = team.load("2025Q4", premium_csv.replace("2500", ""))
    refusals: List<(Text, Text, Text)> = [
      (year_2024, `{"loss_ratio":70}`, "wrong_choice"),
      (year_2024, `{"loss_ratio":10.000001}`, "wrong_choice"),
      (year_2024, `{"factor":2}`, "wrong_choice"),
      (tail, `{"loss_ratio":1}`, "wrong_choice"),
      (year_2025, `"chain_ladder"`, "no_such_subject"),
      (year_2026, `{"loss_ratio":1}`, "no_such_subject"),
    ]
    for (subject, choice, code) in refusals {
      expect refusal(team.answer("2025Q4", loaded, subject, choice)) == (422, code)
    }

    for choice in [`{"loss_ratio":-0.1}`, `{"loss_ratio":0.1234567}`] {
      expect team.answer("2025Q4", loaded, year_2024, choice).status() == 400
    }

    highest = team.answer("2025Q4", loaded, year_2024, `{"loss_ratio":10}`)
    expect highest.int_at("estimate_cents") == 160_000 + 333_333
    lowest = team.answer("2025Q4", highest, year_2024, `{"loss_ratio":0}`)
    expect lowest.status() == 200 and lowest.int_at("estimate_cents") == 160_000
  })
}

// Each option of the next question: its choice, its factor and its estimate.
fn options(progress: Reply) -> List<(Text, Text, Int)> {
  List.filled_by(progress.int_at("next.options.size"), i => {
    at = "next.options.{i}"
    (
      progress.json_at("{at}.choice"),
      progress.json_at("{at}.factor"),
      progress.int_at("{at}.estimate_cents"),
    )
  })
}

test "a young year with a premium is asked about after the tail" with scenarios {
  with_server(() => {
    team = new_team()
    loaded = team.load("2025Q4", premium_csv)
    expect loaded.int_at("estimate_cents") == 185_000 and loaded.int_at("open_questions") == 2
    expect loaded.json_at("next.subject") == tail

    young = team.answer("2025Q4", loaded, tail, `{"factor":1}`)
    expect asked_next(young) == (year_2025, "immature")
    expect options(young)
      == [(`"chain_ladder"`, "3.000000", 185_000), (`{"loss_ratio":0.722222}`, "3.000000", 145_371)]
    expect young.int_at("next.swing_cents") == 39_629
    expect young.json_at("next.figures") == `[{"year":2025,"premium_cents":250000}]`
    expect refusal(team.sign("2025Q4", young)) == (409, "open_questions")
  })
}

test "the book's loss ratio is offered even if it's 0" with scenarios {
  with_server(() => {
    team = new_team()
    loaded = team.load("2025Q4", "year,premium,12,24\n2024,,1000,2000\n2025,5000,0")
    young = team.answer("2025Q4", loaded, tail, `{"factor":1}`)
    expect asked_next(young) == (year_2025, "nothing_paid")
      and young.int_at("next.swing_cents") == 0
    expect options(young)
      == [(`"chain_ladder"`, "2.000000", 0), (`{"loss_ratio":0.000000}`, "2.000000", 0)]
    expect team.answer("2025Q4", young, year_2025, `{"loss_ratio":0.7}`).int_at("estimate_cents")
      == 175_000
  })
}

test "a year's method outlasts a correction that leaves it with nothing paid" with scenarios {
  with_server(() => {
    team = new_team()
    no_tail = team.answer("2025Q4", team.load("2025Q4", premium_csv), tail, `{"factor":1}`)
    done = team.answer("2025Q4", no_tail, year_2025, `"chain_ladder"`)
    expect team.sign("2025Q4", done).int_at("estimate_cents") == 185_000

    loaded = team.load("2026Q1", nothing_paid_csv)
    expect loaded.int_at("open_questions") == 0 and loaded.int_at("estimate_cents") == 25_000
    expect causes_and_amounts(team.actuary.get("{team.path("2026Q1")}/report"))
      == [("corrections", -160_000)]
  })
}

test "a loss ratio outlasts payments, and a year that has paid nothing is asked about"
    with scenarios {
  with_server(() => {
    team = new_team()
    team.sign_a_loss_ratio()
    loaded = team.load("2026Q4", later_premium_csv)
    expect loaded.int_at("estimate_cents") == 29_167 and loaded.int_at("open_questions") == 2
    expect asked_next(loaded) == (tail, "figures_changed")

    young = team.answer("2026Q4", loaded, tail, `{"factor":1}`)
    expect asked_next(young) == (year_2026, "nothing_paid")
    expect options(young)
      == [(`"chain_ladder"`, "3.000000", 29_167), (`{"loss_ratio":0.663530}`, "3.000000", 161_873)]

    done = team.answer("2026Q4", young, year_2026, `{"loss_ratio":0.65}`)
    expect done.int_at("estimate_cents") == 159_167
    report = team.actuary.get("{team.path("2026Q4")}/report")
    expect causes_and_amounts(report)
      == [("payments", -145_000), ("experience", 32_500), ("judgment", 130_000)]
    expect report.json_at("movements.2.judgment.subject") == year_2026
  })
}

test "a changed premium is a movement, and its year is asked about again" with scenarios {
  with_server(() => {
    team = new_team()
    team.sign_a_loss_ratio()
    (path, loaded) = (team.path("2026Q1"), team.load("2026Q1", premium_csv.replace("2500", "2800")))
    expect loaded.int_at("estimate_cents") == 185_000 and loaded.int_at("open_questions") == 1
    lapsed = team.actuary.get("{path}/report")
    expect causes_and_amounts(lapsed) == [("premiums", 14_000), ("judgment", 29_333)]
    expect lapsed.json_at("movements.1.judgment.subject") == year_2025

    expect asked_next(loaded) == (year_2025, "figures_changed")
    expect options(loaded) == [
      (`"chain_ladder"`, "3.000000", 185_000),
      (`{"loss_ratio":0.706522}`, "3.000000", 156_884),
      (`{"loss_ratio":0.700000}`, "3.000000", 155_667),
    ]

    _ = team.answer("2026Q1", loaded, year_2025, `{"loss_ratio":0.7}`)
    expect causes_and_amounts(team.actuary.get("{path}/report")) == [("premiums", 14_000)]
  })
}

test "a report shows a year's loss ratio and what it moved, after a restart too" with scenarios {
  with_server(() => {
    team = new_team()
    team.sign_a_loss_ratio()
    report = team.reviewer.get("{team.path("2025Q4")}/report")
    expect report.json_at("years.1")
      == `{"year":2024,"age":24,"premium_cents":200000,"paid_cents":125000,"to_ultimate":1.200000,"unpaid_cents":25000,"ultimate_cents":150000}`
    expect report.json_at("years.2")
      == `{"year":2025,"age":12,"premium_cents":250000,"paid_cents":80000,"to_ultimate":3.000000,"loss_ratio":0.700000,"expected_cents":175000,"unpaid_cents":116667,"ultimate_cents":196667}`
    expect causes_and_amounts(report)
      == [("new_years", 185_000), ("judgment", 0), ("judgment", -43_333)]
    expect report.json_at("movements.1.judgment.subject") == tail
    expect report.json_at("movements.2.judgment.subject") == year_2025
    expect report.text_at("movements.2.description")
      == "For 2025's forecast, the actuary chose a loss ratio of 0.7."
    expect report.json_at("decisions.0.figures.0") == `{"year":2023,"age":24,"paid_cents":100000}`
    expect report.json_at("decisions.1.figures") == `[{"year":2025,"premium_cents":250000}]`

    kill()
    start([])
    expect team.reviewer.get("{team.path("2025Q4")}/report").body == report.body
  })
}

test "a year on a loss ratio keeps what it has paid, even past its expected cost" with scenarios {
  with_server(() => {
    team = new_team()
    team.sign_a_loss_ratio()
    (path, loaded) = (team.path("2026Q1"), team.load("2026Q1", premium_csv.replace("800", "9000")))
    report = team.actuary.get("{path}/report")
    expect loaded.int_at("open_questions") == 0 and report.int_at("movements.size") == 0
    expect report.int_at("years.2.paid_cents") == 900_000
    expect report.int_at("years.2.unpaid_cents") == 116_667
    expect report.int_at("years.2.ultimate_cents") == 1_016_667

    _ = team.answer("2026Q1", loaded, first_average, `{"factor":0.5}`)
    shrunk = team.actuary.get("{path}/report")
    expect shrunk.int_at("years.2.unpaid_cents") == 0
    expect shrunk.int_at("years.2.ultimate_cents") == 900_000
    expect shrunk.int_at("estimate_cents") == 25_000
  })
}

test "a table that takes the premium from a year on a loss ratio is refused" with scenarios {
  with_server(() => {
    team = new_team()
    team.sign_a_loss_ratio(nothing_paid_csv)
    (book, rows) = (team.actuary.get(team.book), stored_rows())
    expect_premium_needed(team.load("2026Q1", no_premiums_csv), 2025)
    expect_premium_needed(team.load("2026Q1", nothing_paid_csv.replace("2500", "")), 2025)
    expect team.actuary.get(team.book).body == book.body and stored_rows() == rows

    expect team.load("2026Q1", nothing_paid_csv.replace("2023,2000", "2023,")).status() == 200
    expect team.load("2026Q1", nothing_paid_csv.replace("\n2025,2500,0", "")).status() == 200
    expect_premium_needed(team.load("2026Q1", no_premiums_csv), 2025)
  })
}

test "a lapsed loss ratio needs its premium too, until the chain ladder is chosen" with scenarios {
  with_server(() => {
    team = new_team()
    team.sign_a_loss_ratio(nothing_paid_csv)
    (path, lapsed) =
      (team.path("2026Q1"), team.load("2026Q1", nothing_paid_csv.replace("2500", "2800")))
    expect_premium_needed(team.load("2026Q1", no_premiums_csv), 2025)
    expect team.actuary.get("{path}/next").body == lapsed.body

    _ = team.answer("2026Q1", lapsed, year_2025, `"chain_ladder"`)
    expect team.load("2026Q1", no_premiums_csv).int_at("estimate_cents") == 25_000
    report = team.actuary.get("{path}/report")
    expect causes_and_amounts(report) == [("judgment", -116_667)]
    expect report.json_at("movements.0.judgment.subject") == year_2025
  })
}

test "a year that goes back to the chain ladder can lose its premium" with scenarios {
  with_server(() => {
    team = new_team()
    team.sign_a_loss_ratio()
    _ = team.answer("2026Q4", team.load("2026Q4", premium_csv), year_2025, `"chain_ladder"`)
    loaded =
      team.load("2026Q4", "year,12,24,36\n2023,400,1000,1200\n2024,500,1250,1500\n2025,800,2000")
    done = team.answer("2026Q4", loaded, tail, `{"factor":1}`)
    expect done.int_at("open_questions") == 0 and done.int_at("estimate_cents") == 40_000

    report = team.actuary.get("{team.path("2026Q4")}/report")
    expect causes_and_amounts(report)
      == [("payments", -145_000), ("experience", 32_500), ("judgment", 10_833)]
    expect report.json_at("movements.2.judgment.subject") == year_2025
    expect refusal(team.answer("2026Q4", done, year_2025, `"chain_ladder"`))
      == (422, "no_such_subject")
  })
}

test "a year that's dropped and signed can come back with no premium" with scenarios {
  with_server(() => {
    team = new_team()
    team.sign_a_loss_ratio()
    dropped = team.load("2026Q1", premium_csv.replace("\n2025,2500,800", ""))
    expect team.sign("2026Q1", dropped).int_at("estimate_cents") == 25_000

    back = team.load("2026Q2", premium_csv.replace("2500", ""))
    expect back.status() == 200
    expect back.int_at("open_questions") == 0 and back.int_at("estimate_cents") == 185_000
    expect causes_and_amounts(team.actuary.get("{team.path("2026Q2")}/report"))
      == [("new_years", 160_000)]
  })
}

test "premium_needed names the oldest year, and comes just before too_large" with scenarios {
  with_server(() => {
    team = new_team()
    team.sign_a_loss_ratio(nothing_paid_csv)
    huge = "year,12,24\n2025,1\n2024,0.01,10000000000000"
    expect refusal(team.load("2025Q4", huge)) == (409, "signed")
    expect_premium_needed(team.load("2062Q4", huge), 2025)

    _ = team.answer("2026Q1", team.load("2026Q1", nothing_paid_csv), year_2024, `{"loss_ratio":1}`)
    expect refusal(team.load("2026Q2", huge)) == (409, "other_draft")
    expect_premium_needed(team.load("2026Q1", huge), 2024)
  })
}

test "when a loss ratio races a table with no premiums, only one is saved" with scenarios {
  with_server(() => {
    team = new_team()
    seen = team.load("2025Q4", nothing_paid_csv)
    statuses = simulate(only: [], () => tasks.map_index(2, i => match i {
      0 => team.answer("2025Q4", seen, year_2025, `{"loss_ratio":0.7}`).status()
      else => team.load("2025Q4", no_premiums_csv).status()
    }))

    expect statuses is [200, 422] | [409, 200]
  })
}
