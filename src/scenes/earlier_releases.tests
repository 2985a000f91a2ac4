// Data that earlier releases really saved.
import json
import server/scenarios { as_user, kill, start, TestClient }
import ../main
import ./clients { set_clock }
import ./team { no_premiums_csv, small_csv, tail, Team }

// The first release (485eec3) saved the book "First release" here, and a later one (ca5ca8f) saved
// ann's other books. Each line of the pages is a signed quarter's path, and what they sent for it.
const earlier_data = embed "../earlier/data/"
const earlier_pages: Str = embed "../earlier/pages.txt"
const earlier_session = "s_884f3748d2f1451d9180ac12f869726d"

// A scene can't check a real password's hash, so it uses the session that ann had on that day.
fn with_earlier_data(scenario: fn(TestClient)) {
  paths = earlier_data.map(((name, _)) => "data/{name}")
  files = List.filled_by(paths.size, i => (paths[i][..], earlier_data[i].1))
  scenarios.run(main.main, autostart: false, files: files, () => {
    set_clock("2027-01-10T00:00:00Z")
    start([])
    scenario(as_user("ann").with_header("authorization", "Bearer {earlier_session}"))
  })
}

fn earlier_book(ann: TestClient, name: Str) -> Team {
  books = json.parse(ann.get("/books").body)
  for book in books.at("books").items() {
    if book.at("name").text() == name {
      return Team {
        book: "/books/{book.at("id").text()}",
        actuary: ann,
        analyst: ann,
        reviewer: ann,
      }
    }
  }

  panic("ann has that book")
}

test "quarters that earlier releases signed read exactly as they did" with scenarios {
  with_earlier_data(ann => {
    expect earlier_pages.lines().size == 18
    for line in earlier_pages.lines() {
      (path, body) = line.cut(' ')
      expect body == ann.get(path).body
    }
  })
}

test "a stored draft that has already lost a premium can be answered and signed" with scenarios {
  with_earlier_data(ann => {
    team = earlier_book(ann, "No premium")
    done = team.answer("2026Q1", ann.get("{team.path("2026Q1")}/next"), tail, `{"factor":1}`)
    expect team.sign("2026Q1", done).int_at("estimate_cents") == 25_000
    expect team.load("2026Q2", no_premiums_csv).status() == 200
  })
}

test "a stored draft with a zero in a future cell can be answered and signed" with scenarios {
  with_earlier_data(ann => {
    team = earlier_book(ann, "Future zero")
    expect ann.get("{team.path("2025Q4")}/table").json_at("years.1.paid_cents")
      == "[100000,150000,0]"
    expect team.sign("2025Q4", team.answer_all("2025Q4")).status() == 201
  })
}

test "a stored note with a control character stays, and carries" with scenarios {
  with_earlier_data(ann => {
    (signed, draft) = (earlier_book(ann, "Note"), earlier_book(ann, "Future zero"))
    signed.load_and_sign("2026Q1", small_csv)
    kill()
    start([])
    for path in [signed.path("2025Q4"), signed.path("2026Q1"), draft.path("2025Q4")] {
      expect ann.get("{path}/report").text_at("decisions.0.note") == "a\u{1}b"
    }
  })
}
