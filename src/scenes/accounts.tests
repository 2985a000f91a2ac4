// Joining, with and without a join code, and logging in and out.
import json
import tasks
import server/scenarios { Reply, anonymous, checkpoint, kill, start }
import ../main
import ./clients { client_of, log_in, login_form, refusal, sign_up, with_server }

const right_code = "plum-orchard-2027"

fn with_code(code: Str, scenario: fn()) {
  scenarios.run(main.main, settings: ["JOIN_CODE={code}"], scenario)
}

fn join_as(name: Str, code: Str?) -> Reply {
  var body = json.object().put("name", name).put("password", "{name} password")
  if code is some(text) { body = body.put("code", text) }
  anonymous().post("/join", body.finish())
}

fn is_signed_in(login: Reply) -> Bool { client_of(login).get("/books").status() == 200 }

test "a stranger can't join, or learn which names are taken" with scenarios {
  with_code(right_code, () => {
    for code in [none, some("plum-orchard-202"), some("Plum-Orchard-2027")] {
      expect refusal(join_as("bob", code)) == (403, "wrong_code")
      expect log_in("bob").status() == 401
    }

    expect is_signed_in(join_as("bob", right_code))
    expect refusal(join_as("bob", "plum-orchard-202")) == (403, "wrong_code")
    expect refusal(join_as("bob", right_code)) == (409, "taken")
  })
}

test "members keep their sessions and log in, whatever the code is set to" with scenarios {
  with_server(() => {
    joined = join_as("ann", "anything")
    expect anonymous().post("/join", `{"name":"bo","password":"bo password","code":5}`).status()
      == 200
    for code in [right_code, "another-code-of-2027"] {
      kill()
      start(["JOIN_CODE={code}"])
      expect is_signed_in(joined) and is_signed_in(log_in("ann"))
      expect refusal(join_as("cy", "anything")) == (403, "wrong_code")
    }
  })
}

test "logging out ends that token, and not the member's others" with scenarios {
  with_server(() => {
    (first, second) = (sign_up("ann"), client_of(log_in("ann")))
    expect first.post("/logout", "").status() == 204
    expect first.get("/books").status() == 401 and second.get("/books").status() == 200
  })
}

// A scene unsets an empty variable, so test/short_code.sh has that case.
test "a code of under 16 bytes stops the service before it touches its data" with scenarios {
  code = each("short", "fifteen-bytes-x")
  scenarios.run(main.main, autostart: false, settings: ["JOIN_CODE={code}"], () => {
    server = scenarios.start_command("")
    expect server.wait_for_exit(5s) == 2
    expect server.stderr().contains("JOIN_CODE") and server.stderr().contains("16 bytes")
    expect not server.stderr().contains(code)
    expect scenarios.count_writes_containing("") == 0
  })
}

// `extra` is any text at all.
fn guesses_at(code: Str, extra: Str) -> List<Text> {
  all_but_last = code.first_bytes(code.size - 1)
  near: List<Text> = [code.upper_ascii(), code.trim(), all_but_last, "{code} ", "{code}\u{0}"]
  near + ["", extra, "{code}{extra}", "{extra}{code}", code]
}

test "whatever the code is, only a guess that equals it makes an account" (
  ending: Text,
  extra: Text,
  is_form: Bool,
) with scenarios {
  // It's 16 bytes or more, in fewer characters. No setting can hold a NUL.
  code = " påskeægs+tør{ending.replace("\u{0}", "")}"
  with_code(code, () => {
    for i, guess in guesses_at(code, extra) {
      name = "user{i}"
      form = "{login_form(name)}&code={guess.percent_encode()}"
      reply = if is_form { anonymous().post("/join", form, :form) } else { join_as(name, guess) }
      if guess == code {
        expect is_signed_in(reply)
      } else {
        expect refusal(reply) == (403, "wrong_code") and log_in(name).status() == 401
      }
    }
  })
}

test "nothing else in a request stands in for the code" with scenarios {
  with_code(right_code, () => {
    for value in ["null", "true", "0", "[]", "\{\}", "[\"{right_code}\"]"] {
      body = `{"name":"bob","password":"bob password","code":` + value + "}"
      expect refusal(anonymous().post("/join?code={right_code}", body)) == (403, "wrong_code")
    }

    // A malformed request is refused as before, and doesn't tell a right code from a wrong one.
    for code in [right_code, "wrong"] {
      reply = anonymous().post("/join", "name=bob&code={code}", :form)
      expect refusal(reply) == (400, "bad_password")
    }

    expect log_in("bob").status() == 401
  })
}

test "an address gets 600 wrong guesses at once, and as many back in an hour" with scenarios {
  with_code(right_code, () => {
    expect join_as("ann", right_code).status() == 200
    statuses = tasks.map_index(10, i => List.filled_by(61, j => join_as("bob", "{i} {j}").status()))
    expect statuses.sum(it => it.count(status => status == 403)) == 600
    expect statuses.sum(it => it.count(status => status == 429)) == 10

    // If the right code still worked, guessing could go on.
    expect refusal(join_as("bob", right_code)) == (429, "too_many")
    expect is_signed_in(log_in("ann"))
    scenarios.wait(6s)
    expect is_signed_in(join_as("bob", right_code))
  })
}

test "the code is never in a reply, the log or the stored data" with scenarios {
  scenarios.run(main.main, autostart: false, () => {
    since = checkpoint()
    start(["JOIN_CODE={right_code}"])
    body = "{login_form("cy")}&code={right_code}"
    replies = [
      join_as("roberta", right_code),
      join_as("roberta", right_code),
      join_as("ann", "{right_code}8"),
      join_as("", right_code),
      anonymous().with_header("idempotency-key", "one").post("/join", body, :form),
    ]

    scenarios.send_sigterm()
    expect replies.map(reply => reply.status()) == [200, 409, 403, 400, 200]
    expect not replies.any(reply => reply.contains(right_code))
    expect since.places_reached(right_code).is_empty() and not since.output().contains(right_code)
    expect scenarios.count_writes_containing(right_code) == 0
    expect scenarios.count_writes_containing("roberta") > 0
  })
}
