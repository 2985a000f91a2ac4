// These tests run the real server on a simulated network, disk and clock.
import json
import server/access_test { Customer }
import server/request_search
import server/scenarios { Reply, TestClient, anonymous, as_user, kill, start }

fn with_server(scenario: fn()) { scenarios.run(main, scenario) }

fn sign_up(name: Str) -> TestClient {
  as_user(name).with_login(anonymous().post("/join", "name={name}&password={name}+password", :form))
}

// A book, by its path, with one person in each role.
data Team { book: Text, actuary: TestClient, analyst: TestClient, reviewer: TestClient }

fn give_role(by: TestClient, book: Str, name: Str, role: Str) -> Reply {
  by.post("{book}/people", json.object().put("name", name).put("role", role).finish())
}

fn new_team(name: Str = "ann") -> Team {
  (actuary, analyst, reviewer) = (sign_up(name), sign_up("{name}-al"), sign_up("{name}-rae"))
  id = actuary.post("/books", json.object().put("name", "Motor {name}").finish()).text_at("id")
  book = "/books/{id}"
  expect give_role(actuary, book, analyst.name, "analyst").status() == 200
  expect give_role(actuary, book, reviewer.name, "reviewer").status() == 200
  Team { book, actuary, analyst, reviewer }
}

test "a book survives a crash" with scenarios {
  with_server(() => {
    ann = sign_up("ann")
    expect ann.post("/books", `{"name":" "}`).status() == 400
    expect ann.post("/books", `{"name":"Motor"}`).status() == 201

    kill()
    start([])
    expect ann.get("/books").text_at("books.0.name") == "Motor"
  })
}

test "an actuary chooses a book's people, and outsiders can't see it" with scenarios {
  with_server(() => {
    (team, bo) = (new_team(), sign_up("bo"))
    expect bo.get(team.book).status() == 404
    expect give_role(team.analyst, team.book, "bo", "analyst").status() == 403
    expect give_role(team.actuary, team.book, "nobody", "analyst").status() == 422
    expect give_role(team.actuary, team.book, "ann", "reviewer").status() == 409

    bo_id = give_role(team.actuary, team.book, "bo", "reviewer").text_at("id")
    expect bo.get("/books").text_at("books.0.role") == "reviewer"
    expect bo.get(team.book).int_at("people.size") == 4
    expect team.analyst.delete("{team.book}/people/{bo_id}").status() == 403
    expect bo.delete("{team.book}/people/{bo_id}").status() == 204
    expect bo.get(team.book).status() == 404
  })
}

fn set_up_customer(name: Str) -> Customer {
  (team, spare) = (new_team(name), sign_up("{name}-spare"))
  spare_id = give_role(team.actuary, team.book, spare.name, "actuary").text_at("id")
  Customer {
    people: [team.actuary, team.analyst, team.reviewer],
    leavers: [(spare, team.actuary.new_request("DELETE", "{team.book}/people/{spare_id}", ""))],
  }
}

test "each route keeps customers apart" with scenarios {
  set_time_limit(5m)

  // A member's name is how colleagues add them to a book, so it works for whoever knows it.
  access_test.run(with_server, set_up_customer, [:shared_input("POST /books/:book/people", "name")])
}

test "no sequence of requests breaks a rule" (seed: request_search.Seed) with scenarios {
  request_search.run(with_server, seed, set_up_customer)
}
