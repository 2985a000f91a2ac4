// These tests run the real server, with and without a join code.
import json
import server/scenarios { Reply, anonymous, as_user, kill, start }
import ./main

const join_code = "plum-orchard-2027"

fn with_code(code: Str, scenario: fn()) {
  scenarios.run(main.main, settings: ["JOIN_CODE={code}"], scenario)
}

fn join_as(name: Str, code: Str?) -> Reply {
  var body = json.object().put("name", name).put("password", "{name} password")
  if code is some(text) { body = body.put("code", text) }
  anonymous().post("/join", body.finish())
}

fn log_in_as(name: Str) -> Reply {
  anonymous().post("/login", "name={name}&password={name}+password", :form)
}

fn is_signed_in(reply: Reply) -> Bool {
  as_user(reply.text_at("name")).with_login(reply).get("/books").status() == 200
}

fn refusal(reply: Reply) -> (Int, Text) { (reply.status(), reply.text_at("error")) }

test "a stranger can't join, or learn which names are taken" with scenarios {
  with_code(join_code, () => {
    for code in [none, some("plum-orchard-202"), some("Plum-Orchard-2027")] {
      expect refusal(join_as("bob", code)) == (403, "wrong_code")
      expect log_in_as("bob").status() == 401
    }

    expect is_signed_in(join_as("bob", join_code))
    expect refusal(join_as("bob", "plum-orchard-202")) == (403, "wrong_code")
    expect refusal(join_as("bob", join_code)) == (409, "taken")
  })
}

test "members keep their sessions and log in, whatever the code is set to" with scenarios {
  scenarios.run(main.main, () => {
    joined = join_as("ann", "anything")
    expect anonymous().post("/join", `{"name":"bo","password":"bo password","code":5}`).status()
      == 200
    for code in [join_code, "another-code-of-2027"] {
      kill()
      start(["JOIN_CODE={code}"])
      expect is_signed_in(joined) and is_signed_in(log_in_as("ann"))
      expect refusal(join_as("cy", "anything")) == (403, "wrong_code")
    }
  })
}

test "a code of under 16 bytes stops the service before it touches its data" with scenarios {
  code = each("", "short", "fifteen-bytes-x")
  scenarios.run(main.main, autostart: false, settings: ["JOIN_CODE={code}"], () => {
    server = scenarios.start_command("")
    expect server.wait_for_exit(5s) == 2
    expect server.stderr().contains("JOIN_CODE") and server.stderr().contains("16 bytes")
    expect code.is_empty() or not server.stderr().contains(code)
    expect scenarios.count_writes_containing("") == 0
  })
}
