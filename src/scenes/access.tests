// Who may see and do what, on every route.
import server/access_test { Customer }
import server/request_search
import server/scenarios { anonymous }
import server/two_worlds
import ../samples { csv_2025 }
import ./clients { sign_up, with_server }
import ./team {
  answer_json, first_average, give_role, new_team, odd_ratio, tail, Team, year_2024, year_2025,
}

// This is `csv_2025`, with a premium for each year.
fn csv_with_premiums() -> Text {
  csv_2025.replace("year,", "year,premium,").replace(",1000", ",2500,1000")
}

// This tries each word of the scene in each route's inputs, so the scene is kept small.
test "neither a reviewer nor an outsider can tell that there's a draft" with scenarios {
  set_time_limit(5m)
  two_worlds.run(with_server, worlds => {
    (team, bo) = (new_team(), sign_up("bo"))
    _ = worlds.secretly(
      owner: team.analyst,
      outsiders: [team.reviewer, bo, anonymous()],
      () => team.load("2026Q1", "year,12\n2025,100"),
    )
  })
}

fn set_up_customer(name: Str) -> Customer {
  (team, spare) = (new_team(name), sign_up("{name}-spare"))
  spare_id = give_role(team.actuary, team.book, spare.name, "actuary").text_at("id")
  team.sign_first_quarter()

  // The next quarter is left as a draft, with an answer of each kind.
  loaded = team.load("2026Q1", csv_with_premiums())
  answers = [
    answer_json(odd_ratio, `"explain"`, note: "{name} had one large claim"),
    answer_json(first_average, `{"average":"simple"}`),
    answer_json(tail, `{"factor":1.1}`),
    answer_json(year_2024, `"chain_ladder"`),
    answer_json(year_2025, `{"loss_ratio":0.7}`),
  ]
  expect team.send_answers("2026Q1", loaded, answers).status() == 200
  Customer {
    people: [team.actuary, team.analyst, team.reviewer],
    refused: [
      (team.reviewer, "POST PUT DELETE /books/:book/*"),
      (team.analyst, "POST DELETE /books/:book/*"),
    ],
    leavers: [(spare, team.actuary.new_request("DELETE", "{team.book}/people/{spare_id}", ""))],
  }
}

test "no sequence of requests breaks a rule" (seed: request_search.Seed) with scenarios {
  set_time_limit(5m)
  request_search.run(with_server, seed, set_up_customer)
}

// This notes that some cases of an answer's `subject` and `choice` never worked. It makes those
// requests up itself, and they're rightly refused: a version works once, and a choice has to suit a
// subject that the table has. Either check alone causes the note, so the next test sends each case.
test "each route keeps customers apart" with scenarios {
  set_time_limit(5m)

  // A member's name is how colleagues add them to a book, so it works for whoever knows it.
  access_test.run(with_server, set_up_customer, [:shared_input("POST /books/:book/people", "name")])
}

// Each choice, with the subjects that take it.
const choice_cases: List<(Text, List<Text>)> = [
  (`"keep"`, [odd_ratio]),
  (`"exclude"`, [odd_ratio]),
  (`"explain"`, [odd_ratio]),
  (`{"average":"weighted"}`, [first_average]),
  (`{"average":"simple"}`, [first_average]),
  (`{"average":"median"}`, [first_average]),
  (`{"average":"last_3"}`, [first_average]),
  (`{"average":"last_5"}`, [first_average]),
  (`{"factor":1.250000}`, [first_average, tail]),
  (`"chain_ladder"`, [year_2025]),
  (`{"loss_ratio":0.700000}`, [year_2025]),
]

test "every kind of answer is taken from the book's own actuary, and nobody else" with scenarios {
  with_server(() => {
    (team, rivals) = (new_team(), new_team("bo"))
    (path, _) = (team.path("2025Q4"), team.load("2025Q4", csv_with_premiums()))
    rivals_draft = rivals.load("2025Q4", csv_2025)
    others = [(team.analyst, 403), (team.reviewer, 403), (rivals.actuary, 404), (anonymous(), 401)]
    for (choice, takers) in choice_cases {
      for subject in [Text(odd_ratio), first_average, tail, year_2025] {
        seen = team.actuary.get("{path}/next")
        for (client, status) in others {
          refused =
            Team { ..team, actuary: client }.answer("2025Q4", seen, subject, choice, note: "Why")
          expect refused.status() == status
        }

        expect team.actuary.get("{path}/next").body == seen.body
        reply = team.answer("2025Q4", seen, subject, choice, note: "Why")
        if takers.has(subject) {
          expect reply.status() == 200
          sheet = team.actuary.get("{path}/worksheet")
          expect sheet.body.contains(
            `"subject":` + subject + `,"choice":` + choice + `,"note":"Why"`
          )
        } else {
          expect reply.status() == 422 and reply.text_at("error") == "wrong_choice"
        }
      }
    }

    expect rivals.actuary.get("{rivals.path("2025Q4")}/next").body == rivals_draft.body
  })
}
