// The tests in this folder run the real server, on a simulated network, disk and clock. This file
// starts it and signs its clients in, and team.tests has the steps of a book's review.
import time
import server/scenarios { Reply, TestClient, anonymous, as_user, checkpoint, move_clock }
import ../main

pub fn with_server(scenario: fn()) { scenarios.run(main.main, scenario) }

pub fn now() -> Moment { Moment.from_ms(checkpoint().at) }

pub fn set_clock(to: Str) {
  move_clock((time.parse(to) else panic("that's a time")) - now())
}

pub fn login_form(name: Str) -> Text { "name={name}&password={name}+password" }

pub fn log_in(name: Str) -> Reply { anonymous().post("/login", login_form(name), :form) }

// `login` is the reply to joining or logging in.
pub fn client_of(login: Reply) -> TestClient { as_user(login.text_at("name")).with_login(login) }

pub fn sign_up(name: Str) -> TestClient {
  client_of(anonymous().post("/join", login_form(name), :form))
}

pub fn refusal(reply: Reply) -> (Int, Text) { (reply.status(), reply.text_at("error")) }
