// Quarters that haven't begun.
import server/scenarios
import ../samples { csv_2025 }
import ./clients { client_of, log_in, now, refusal, set_clock, sign_up, with_server }
import ./team { new_team, small_csv, Team, too_large_csv }

test "a mistyped quarter is refused, and the book goes on" with scenarios {
  with_server(() => {
    set_clock("2027-01-09T12:00:00Z")
    (team, bo) = (new_team(), sign_up("bo"))
    team.load_and_sign("2026Q3", small_csv)
    before = team.actuary.get(team.book)
    for quarter in ["2062Q4", "2027Q4", "2027Q2"] {
      expect refusal(team.load(quarter, small_csv)) == (422, "future_quarter")
      expect team.actuary.get(team.book).body == before.body
      expect Team { ..team, analyst: team.reviewer }.load(quarter, small_csv).status() == 403
      expect Team { ..team, analyst: bo }.load(quarter, small_csv).status() == 404
    }

    team.load_and_sign("2026Q4", small_csv)
    team.load_and_sign("2027Q1", small_csv)
  })
}

test "a quarter begins at midnight in UTC" with scenarios {
  with_server(() => {
    set_clock("2027-03-31T23:00:00Z")
    team = new_team()
    set_clock("2027-03-31T23:59:59.999Z")
    expect refusal(team.load("2027Q2", small_csv)) == (422, "future_quarter")
    set_clock("2027-04-01T00:00:00.000Z")
    team.load_and_sign("2027Q2", small_csv)
  })
}

// Earlier releases stored drafts of any quarter. A clock that's set back leaves the same rows.
fn Team.store_draft_of_2062(edit self) {
  today = now()
  set_clock("2062-10-01T00:00:00Z")
  @analyst = client_of(log_in(@analyst.name))
  expect @load("2062Q4", small_csv).status() == 200
  set_clock("{today}")
  (@actuary, @analyst) = (client_of(log_in(@actuary.name)), client_of(log_in(@analyst.name)))
}

test "a stored draft of a future quarter can be answered and discarded, but not signed"
    with scenarios {
  with_server(() => {
    set_clock("2027-01-09T12:00:00Z")
    var team = new_team()
    team.store_draft_of_2062()
    (path, done) = (team.path("2062Q4"), team.answer_all("2062Q4"))
    report = team.actuary.get("{path}/report")
    expect report.status() == 200 and report.int_at("decisions.size") == 1

    expect refusal(team.sign("2062Q4", done)) == (422, "future_quarter")
    expect refusal(team.load("2062Q4", csv_2025)) == (422, "future_quarter")
    expect team.actuary.get("{path}/next").body == done.body
    expect team.actuary.get("{path}/report").body == report.body

    expect team.actuary.delete(path).status() == 204
    expect team.load("2026Q4", small_csv).status() == 200
  })
}

test "any other refusal comes before that of a future quarter" with scenarios {
  with_server(() => {
    var team = new_team()
    expect refusal(team.load("2062Q4", "year,12\n2025,x")) == (400, "bad_table")
    expect refusal(team.load("2062Q4", too_large_csv)) == (422, "too_large")

    for i in 0..400 {
      team.load_and_sign("{1900 + i / 4}Q{i % 4 + 1}", "year,12\n1900,1")
    }

    team.store_draft_of_2062()
    expect refusal(team.load("2063Q1", small_csv)) == (409, "other_draft")
    open = team.actuary.get("{team.path("2062Q4")}/next")
    expect refusal(team.sign("2062Q4", open)) == (409, "open_questions")
    done = team.answer_all("2062Q4")
    expect refusal(team.sign("2062Q4", open)) == (409, "stale_version")
    over_quota = team.sign("2062Q4", done)
    expect over_quota.status() == 409 and over_quota.contains("400 quarters")
  })
}
