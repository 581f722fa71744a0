import json
import server/scenarios { Reply, anonymous, checkpoint, count_files_containing, kill, start }
import ./main
import ./scenes { sign_up, with_server }

with scenarios

const code = "correct horse battery"

fn login_of(name: Str) -> json.Writer {
  json.object().put("name", name).put("password", "{name} password")
}

fn join_with(name: Str, sent_code: Str?) -> Reply {
  body = if sent_code is some(text) { login_of(name).put("code", text) } else { login_of(name) }
  anonymous().post("/join", body.finish())
}

fn can_log_in(name: Str) -> Bool {
  anonymous().post("/login", login_of(name).finish()).status() == 200
}

fn is_turned_away(reply: Reply) -> Bool {
  reply.status() == 403 and reply.text_at("error") == "bad_join_code"
}

test "with a join code set, only those who know it can join" {
  with_server(() => {
    _ = sign_up("bo")
    kill()
    start(["JOIN_CODE={code}"])
    expect is_turned_away(join_with("ann", none))
    expect is_turned_away(join_with("ann", "correct horse batter"))
    expect not can_log_in("ann")

    expect join_with("ann", code).status() == 200 and can_log_in("ann")
    expect is_turned_away(join_with("ann", none))
    expect can_log_in("bo")
  })
}

// A scene takes an empty variable for an unset one, so test/publish.sh tries that.
test "a join code of under 16 characters stops the server from starting" {
  short = each("short", "a".repeat(15), "é".repeat(15))
  scenarios.run(main.main, autostart: false, settings: ["JOIN_CODE={short}"], () => {
    since = checkpoint()
    start([])
    expect since.exit_codes() == [2] and since.was_logged("JOIN_CODE")
  })
}

test "nothing but the code admits anyone, or shows whether a name is taken" (guess: Text) {
  scenarios.run(main.main, settings: ["JOIN_CODE={code}"], () => {
    _ = join_with("bo", code)
    for name in ["ann", "bo"] {
      for wrong in [guess, code + guess, guess + code].filter(text => text != code) {
        expect is_turned_away(join_with(name, wrong))
      }
    }

    expect not can_log_in("ann")
  })
}

test "a body with no code that can be read is turned away like any other" {
  scenarios.run(main.main, settings: ["JOIN_CODE={code}"], () => {
    for sent in ["null", "5", `""`, `"\u0000"`, `["correct horse battery"]`, "\{"] {
      body = "\{\"name\": \"ann\", \"password\": \"ann password\", \"code\": {sent}}"
      expect is_turned_away(anonymous().post("/join", body))
    }

    for wrong in [" {code}", "{code}\n", code.upper_ascii()] {
      expect is_turned_away(join_with("ann", wrong))
    }

    expect is_turned_away(anonymous().post("/join", ""))
    form = "name=ann&password=ann+password&code=correct+horse+battery"
    expect anonymous().post("/join", form, :form).status() == 200
  })
}

test "a code of 16 characters will do, and with none set, a code that's sent is ignored" {
  with_server(() => {
    expect join_with("ann", "anything").status() == 200
    start(["JOIN_CODE={"é".repeat(16)}"])
    expect join_with("bo", "é".repeat(16)).status() == 200
  })
}

test "the join code is in no reply, log line or file" {
  scenarios.run(main.main, autostart: false, () => {
    since = checkpoint()
    start(["JOIN_CODE=correct horse"])
    expect since.exit_codes() == [2]
    start(["JOIN_CODE={code}"])
    replies = [
      join_with("ann", code),
      join_with("ann", code),
      join_with("", code),
      join_with("bo", "{code}!"),
      anonymous().post("/join", "\{\"code\": \"{code}\", "),
    ]

    expect replies[..].map(reply => reply.status()) == [200, 409, 400, 403, 403]
    expect not replies.any(reply => reply.contains("horse"))
    expect since.places_reached("horse") == [] and count_files_containing("horse") == 0
  })
}
