// Answers and their notes.
import tasks
import server/scenarios
import ../samples { csv_2025 }
import ./clients { with_server }
import ./team { answer_json, first_average, new_team, odd_ratio, tail, Team }

test "an exclusion moves the estimate, and lapses while its figures differ" with scenarios {
  with_server(() => {
    team = new_team()
    loaded = team.load("2025Q4", csv_2025)
    expect loaded.int_at("estimate_cents") == 114_628
    expect team.answer("2025Q4", loaded, odd_ratio, `"exclude"`).int_at("estimate_cents") == 81_480

    sheet = team.analyst.get("{team.path("2025Q4")}/worksheet")
    expect sheet.json_at("steps.0.ratios.3")
      == `{"year":2023,"ratio":3.000000,"unusual":"far_from_others","choice":"exclude"}`
    expect sheet.text_at("decisions.0.by") == "ann"

    _ = team.load("2025Q4", csv_2025.replace("3000", "3000.01"))
    restated = team.analyst.get("{team.path("2025Q4")}/worksheet")
    expect restated.int_at("decisions.size") == 0 and restated.int_at("lapsed.size") == 1
    expect team.load("2025Q4", csv_2025).int_at("estimate_cents") == 81_480

    expect team.actuary.delete(team.path("2025Q4")).status() == 204
    expect team.load("2025Q4", csv_2025).int_at("estimate_cents") == 114_628
  })
}

test "a bad answer is refused, along with the others in its request" with scenarios {
  with_server(() => {
    team = new_team()
    (path, loaded) = (team.path("2025Q4"), team.load("2025Q4", csv_2025))
    good = answer_json(odd_ratio, `"exclude"`)
    expect Team { ..team, actuary: team.analyst }.send_answers("2025Q4", loaded, [good]).status()
      == 403

    refusals: List<(Text, Text)> = [
      (answer_json(odd_ratio.replace("2023", "2025"), `"keep"`), "no_such_subject"),
      (answer_json(odd_ratio, `"explain"`), "needs_note"),
      (answer_json(odd_ratio, `{"factor":2}`), "wrong_choice"),
      (answer_json(first_average, `"exclude"`), "wrong_choice"),
      (answer_json(first_average, `{"factor":0}`), "wrong_choice"),
      (answer_json(tail, `{"factor":0.05}`), "wrong_choice"),
      (answer_json(tail, `{"factor":1000000000000}`), "too_large"),
    ]
    for (bad, code) in refusals {
      reply = team.send_answers("2025Q4", loaded, [good, bad])
      expect reply.status() == 422 and reply.text_at("error") == code
    }

    expect team.actuary.get("{path}/worksheet").int_at("decisions.size") == 0
  })
}

test "an answer that races a new table is never tied to figures that weren't seen" with scenarios {
  with_server(() => {
    team = new_team()
    seen = team.load("2025Q4", csv_2025)
    statuses = simulate(only: [], () => tasks.map_index(2, i => match i {
      0 => team.answer("2025Q4", seen, odd_ratio, `"exclude"`).status()
      else => team.load("2025Q4", csv_2025.replace("3000", "1500")).status()
    }))

    sheet = team.actuary.get("{team.path("2025Q4")}/worksheet")
    expect sheet.int_at("decisions.size") == 0
    expect (statuses, sheet.int_at("lapsed.size")) is ([200, 200], 1) | ([409, 200], 0)
  })
}

test "a note can't have a control character, other than a tab or a line's end" with scenarios {
  with_server(() => {
    team = new_team()
    (path, loaded) = (team.path("2025Q4"), team.load("2025Q4", csv_2025))
    answers = [
      answer_json(odd_ratio, `"exclude"`),
      answer_json(tail, `{"factor":1}`, note: "a\u{1}b"),
    ]
    refused = team.send_answers("2025Q4", loaded, answers)
    expect refused.status() == 400
    expect team.actuary.get("{path}/next").body == loaded.body
    expect team.actuary.get("{path}/worksheet").int_at("decisions.size") == 0

    expect team.answer("2025Q4", loaded, tail, `{"factor":1}`, note: "a\tb\r\nc").status() == 200
    expect team.actuary.get("{path}/worksheet").text_at("decisions.0.note") == "a\tb\r\nc"
  })
}

test "any note that's taken reads back the same, in at most twice its size" with scenarios {
  with_server(() => {
    team = new_team()
    var seen = team.load("2025Q4", "year,12\n2025,1")
    for code in List.filled_by(256, i => Int(i)) + [0x2028, 0xfeff, 0x1f600] {
      note = "a" + "{Char.of(u32(code)) else panic("that's a character")}".repeat(100)
      reply = team.answer("2025Q4", seen, tail, `{"factor":1}`, note)
      if reply.status() != 200 {
        expect reply.status() == 400 and code < 32 and code is not 9 | 10 | 13
        continue
      }

      sheet = team.actuary.get("{team.path("2025Q4")}/worksheet")
      expect sheet.text_at("decisions.0.note") == note
      expect sheet.json_at("decisions.0.note").size <= 2 * note.size + 2
      expect code >= 32 or code is 9 | 10 | 13
      seen = reply
    }
  })
}
