// Books and their people.
import server/scenarios { kill, start }
import ./clients { sign_up, with_server }
import ./team { give_role, new_team }

test "a book survives a crash" with scenarios {
  with_server(() => {
    ann = sign_up("ann")
    expect ann.post("/books", `{"name":" "}`).status() == 400
    expect ann.post("/books", `{"name":"Motor"}`).status() == 201

    kill()
    start([])
    expect ann.get("/books").text_at("books.0.name") == "Motor"
  })
}

test "an actuary chooses a book's people, and outsiders can't see it" with scenarios {
  with_server(() => {
    (team, bo) = (new_team(), sign_up("bo"))
    expect bo.get(team.book).status() == 404
    expect give_role(team.analyst, team.book, "bo", "analyst").status() == 403
    expect give_role(team.actuary, team.book, "nobody", "analyst").status() == 422
    expect give_role(team.actuary, team.book, "ann", "reviewer").status() == 409

    bo_id = give_role(team.actuary, team.book, "bo", "reviewer").text_at("id")
    expect bo.get("/books").text_at("books.0.role") == "reviewer"
    expect bo.get(team.book).int_at("people.size") == 4
    expect team.analyst.delete("{team.book}/people/{bo_id}").status() == 403
    expect bo.delete("{team.book}/people/{bo_id}").status() == 204
    expect bo.get(team.book).status() == 404
  })
}
