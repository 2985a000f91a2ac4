// Books and their people.
import server/scenarios { kill, start }
import ./clients { sign_up, with_server }
import ./team { give_role, new_team, tail, Team }

test "a book survives a crash" with scenarios {
  with_server(() => {
    ann = sign_up("ann")
    expect ann.post("/books", `{"name":" "}`).status() == 400
    expect ann.post("/books", `{"name":"Motor"}`).status() == 201

    kill()
    start([])
    expect ann.get("/books").text_at("books.0.name") == "Motor"
  })
}

test "an actuary chooses a book's people, and outsiders can't see it" with scenarios {
  with_server(() => {
    (team, bo) = (new_team(), sign_up("bo"))
    expect bo.get(team.book).status() == 404
    expect give_role(team.analyst, team.book, "bo", "analyst").status() == 403
    expect give_role(team.actuary, team.book, "nobody", "analyst").status() == 422
    expect give_role(team.actuary, team.book, "ann", "reviewer").status() == 409

    bo_id = give_role(team.actuary, team.book, "bo", "reviewer").text_at("id")
    expect bo.get("/books").text_at("books.0.role") == "reviewer"
    expect bo.get(team.book).int_at("people.size") == 4
    expect team.analyst.delete("{team.book}/people/{bo_id}").status() == 403
    expect bo.delete("{team.book}/people/{bo_id}").status() == 204
    expect bo.get(team.book).status() == 404
  })
}

test "a member's books are listed 100 at a time" with scenarios {
  with_server(() => {
    ann = sign_up("ann")
    created = List.filled_by(101, _ => ann.post("/books", `{"name":"Motor"}`).text_at("id"))
    first = ann.get("/books")
    rest = ann.get("/books?from={first.text_at("next").percent_encode()}")
    expect first.int_at("books.size") == 100 and rest.int_at("books.size") == 1
    expect not rest.body.contains(`"next"`)

    listed = List.filled_by(100, i => first.text_at("books.{i}.id")) + [rest.text_at("books.0.id")]
    expect listed.sorted() == created.sorted()
  })
}

test "a removed actuary sees nothing more, but their answers still count" with scenarios {
  with_server(() => {
    (team, bo) = (new_team(), sign_up("bo"))
    bo_id = give_role(team.actuary, team.book, "bo", "actuary").text_at("id")
    (path, loaded) = (team.path("2025Q4"), team.load("2025Q4", "year,12\n2025,1000"))
    done = Team { ..team, actuary: bo }.answer("2025Q4", loaded, tail, `{"factor":3}`)
    expect team.actuary.delete("{team.book}/people/{bo_id}").status() == 204
    expect bo.get("{path}/report").status() == 404

    expect team.sign("2025Q4", done).int_at("estimate_cents") == 200_000
    report = team.actuary.get("{path}/report")
    expect report.text_at("decisions.0.by") == "bo" and report.text_at("signature.by") == "ann"
  })
}
