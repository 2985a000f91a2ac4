// The next question, and which ratios are asked about. premiums.tests has the questions on years.
import server/scenarios
import ../samples { csv_2025 }
import ./clients { refusal, with_server }
import ./team { asked_next, new_team, odd_ratio, oldest_ratio, tail }

test "each reply has the next question, and what each answer would do" with scenarios {
  with_server(() => {
    team = new_team()
    loaded = team.load("2025Q4", csv_2025)
    expect loaded.int_at("open_questions") == 5 and loaded.json_at("next.subject") == odd_ratio
    expect loaded.text_at("next.prompt").starts_with("2023's ratio from 12 to 24 months is far")
    expect loaded.int_at("next.swing_cents") == 33_148
    expect loaded.json_at("next.options.1")
      == `{"choice":"exclude","factor":1.500000,"estimate_cents":81480,"change_cents":-33148}`

    listed = team.analyst.get("{team.path("2025Q4")}/questions")
    expect listed.int_at("questions.size") == 5
    expect listed.json_at("questions.0") == loaded.json_at("next")

    excluded = team.answer("2025Q4", loaded, odd_ratio, `"exclude"`)
    expect excluded.int_at("next.subject.year") == 2022
    expect team.answer_all("2025Q4").json_at("next") == "null"
  })
}

const sped_up_csv = "year,12,24,36\n2023,1000,1500,16500\n2024,1000,1500\n2025,1000"

test "a ratio that's alone in its span is asked about if growth sped up" with scenarios {
  with_server(() => {
    team = new_team()
    loaded = team.load("2025Q4", sped_up_csv)
    expect loaded.int_at("estimate_cents") == 3_050_000 and loaded.int_at("open_questions") == 2
    expect asked_next(loaded) == (oldest_ratio, "growth_sped_up")
    expect loaded.int_at("next.swing_cents") == 3_000_000
    sheet = team.actuary.get("{team.path("2025Q4")}/worksheet")
    expect sheet.text_at("steps.1.ratios.0.unusual") == "growth_sped_up"

    no_tail = team.answer("2025Q4", loaded, tail, `{"factor":1}`)
    expect refusal(team.sign("2025Q4", no_tail)) == (409, "open_questions")
    excluded = team.answer("2025Q4", no_tail, oldest_ratio, `"exclude"`)
    expect excluded.int_at("estimate_cents") == 50_000
    expect asked_next(excluded) == (`{"kind":"average","from":24,"to":36}`, "nothing_to_average")

    expect team.sign("2025Q4", team.answer_all("2025Q4")).status() == 201
    signed = team.reviewer.get("{team.path("2025Q4")}/worksheet")
    expect signed.text_at("steps.1.ratios.0.unusual") == "growth_sped_up"
  })
}

test "growth has sped up if it's over 0.001 above the previous span's median" with scenarios {
  with_server(() => {
    team = new_team()
    for amount in ["1650", "2251.50"] {
      loaded = team.load("2025Q4", sped_up_csv.replace("16500", amount))
      expect loaded.int_at("open_questions") == 1 and loaded.json_at("next.subject") == tail
    }

    over = team.load("2025Q4", sped_up_csv.replace("16500", "2251.51"))
    expect over.int_at("open_questions") == 2 and over.json_at("next.subject") == oldest_ratio

    two = team.load(
      "2025Q4",
      "year,12,24,36\n2022,1000,1500,1650\n2023,1000,1500,3000\n2024,1000,1500",
    )
    expect asked_next(two) == (oldest_ratio, "growth_sped_up")
    expect team.answer("2025Q4", two, oldest_ratio, `"keep"`).text_at("next.subject.kind")
      != "ratio"
  })
}
