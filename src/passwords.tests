// Changing a password, to take back one that has leaked.
import json
import sim
import tasks
import server/scenarios { Reply, TestClient, anonymous, as_user, kill, power_loss, start }
import ./samples { numbered }
import ./scenes { form_for, new_publisher, post_form, sign_up, with_server }

with scenarios

const first_password = "ann password"

fn log_in(password: Str) -> Reply {
  anonymous().post("/login", json.object().put("name", "ann").put("password", password).finish())
}

fn change(client: TestClient, password: Str, new_password: Str) -> Reply {
  body = json.object().put("password", password).put("new_password", new_password)
  client.put("/password", body.finish())
}

fn session_in(reply: Reply) -> TestClient { as_user("ann").with_login(reply) }

fn status_of_keys(client: TestClient) -> Int { client.get("/logs/audit/keys").status() }

test "a new password ends every earlier session, and leaves API keys and other members alone" {
  with_server(() => {
    (ann, bo) = (sign_up("ann"), sign_up("bo"))
    (script, _) = (new_publisher(ann, "audit"), new_publisher(bo, "other"))
    expect post_form(script, form_for(numbered(3), from: 0)).status() == 201
    thief = session_in(log_in(first_password))
    expect thief.get("/logs/audit/uploads/1/segment").status() == 200

    changed = change(ann, first_password, "a new password")
    expect changed.status() == 200 and not changed.text_at("token").is_empty()
    for _ in 0..2 {
      for earlier in [ann, thief] {
        expect status_of_keys(earlier) == 401
        expect earlier.get("/logs/audit/uploads/1/segment").status() == 403
      }

      expect status_of_keys(session_in(changed)) == 200
      expect log_in(first_password).status() == 401 and log_in("a new password").status() == 200
      kill()
      start([])
    }

    expect post_form(script, form_for(numbered(5), from: 3)).status() == 201
    expect bo.get("/logs/other/keys").status() == 200
  })
}

test "a refused change leaves the password and the session as they were" {
  with_server(() => {
    ann = sign_up("ann")
    for client in [anonymous(), new_publisher(ann, "audit")] {
      expect change(client, first_password, "a new password").status() == 401
    }

    wrong = change(ann, "not ann's password", "a new password")
    expect wrong.status() == 403 and wrong.text_at("error") == "bad_password"
    for weak in ["short", "password", "x".repeat(4097)] {
      refused = change(ann, first_password, weak)
      expect refused.status() == 400 and refused.text_at("error") == "bad_password"
    }

    for body in [`{"password":"ann password"}`, `{"new_password":"a new password"}`] {
      expect ann.put("/password", body).status() == 400
    }

    expect status_of_keys(ann) == 200 and log_in(first_password).status() == 200
  })
}

test "the new password is checked first, and may be the same as the present one" {
  with_server(() => {
    ann = sign_up("ann")
    _ = new_publisher(ann, "audit")
    refused = change(ann, "not ann's password", "short")
    expect refused.status() == 400 and refused.text_at("error") == "bad_password"

    same = change(ann, first_password, first_password)
    expect same.status() == 200
    expect status_of_keys(ann) == 401 and status_of_keys(session_in(same)) == 200
  })
}

test "a login that's repeated under its idempotency key doesn't bring a session back" {
  with_server(() => {
    ann = sign_up("ann")
    _ = new_publisher(ann, "audit")
    thief = anonymous().with_header("idempotency-key", "0123456789abcdef")
    body = json.object().put("name", "ann").put("password", first_password).finish()
    expect thief.post("/login", body).status() == 200
    expect change(ann, first_password, "a new password").status() == 200
    expect thief.post("/login", body).status() == 401
  })
}

test "of a thief's and an owner's requests at once, one change wins, and only its session lasts" {
  set_time_limit(3m)
  with_server(() => {
    clients = [sign_up("ann"), session_in(log_in(first_password))]
    _ = new_publisher(clients[0], "audit")
    sim.set_max_delay(500ms)  // One request may be held up for as long as another takes.
    replies = simulate(only: [], () => tasks.map_index(4, at => {
      if at < 2 {
        change(clients[at], first_password, "new password {at}")
      } else {
        log_in(first_password)
      }
    }))

    expect replies[..2].count(reply => reply.status() == 200) == 1
    for at, reply in replies {
      if reply.status() == 200 {
        expect status_of_keys(session_in(reply)) == if at < 2 { 200 } else { 401 }
      }

      if at < 2 {
        expect status_of_keys(clients[at]) == 401
        expect (log_in("new password {at}").status() == 200) == (reply.status() == 200)
      }
    }
  })
}

test "whatever fails, the password and the sessions change together, and for good" {
  set_time_limit(5m)
  with_server(() => {
    (ann, thief) = (sign_up("ann"), session_in(log_in(first_password)))
    _ = new_publisher(ann, "audit")
    reply = simulate(() => change(ann, first_password, "a new password"))
    power_loss()
    start([])
    is_changed = log_in("a new password").status() == 200
    if reply.end is :status(200) {
      expect is_changed and status_of_keys(session_in(reply)) == 200
    }

    for status in [status_of_keys(ann), status_of_keys(thief), log_in(first_password).status()] {
      expect status == if is_changed { 401 } else { 200 }
    }
  })
}
