// Changing a password, to take back one that has leaked.
import json
import server/scenarios { Reply, TestClient, anonymous, as_user, kill, start }
import ./scenes { form_for, new_publisher, post_form, short_records, sign_up, with_server }

with scenarios

const first_password = "ann password"

fn log_in(password: Str) -> Reply {
  anonymous().post("/login", json.object().put("name", "ann").put("password", password).finish())
}

fn change(client: TestClient, password: Str, new_password: Str) -> Reply {
  body = json.object().put("password", password).put("new_password", new_password)
  client.put("/password", body.finish())
}

fn session_in(reply: Reply) -> TestClient { as_user("ann").with_login(reply) }

fn status_of_keys(client: TestClient) -> Int { client.get("/logs/audit/keys").status() }

test "a new password ends every earlier session, and leaves API keys and other members alone" {
  with_server(() => {
    (ann, bo) = (sign_up("ann"), sign_up("bo"))
    (script, _) = (new_publisher(ann, "audit"), new_publisher(bo, "other"))
    expect post_form(script, form_for(short_records(3), from: 0)).status() == 201
    thief = session_in(log_in(first_password))
    expect thief.get("/logs/audit/uploads/1/segment").status() == 200

    changed = change(ann, first_password, "a new password")
    expect changed.status() == 200 and not changed.text_at("token").is_empty()
    for _ in 0..2 {
      for earlier in [ann, thief] {
        expect status_of_keys(earlier) == 401
        expect earlier.get("/logs/audit/uploads/1/segment").status() == 401
      }

      expect status_of_keys(session_in(changed)) == 200
      expect log_in(first_password).status() == 401 and log_in("a new password").status() == 200
      kill()
      start([])
    }

    expect post_form(script, form_for(short_records(5), from: 3)).status() == 201
    expect bo.get("/logs/other/keys").status() == 200
  })
}

test "a refused change leaves the password and the session as they were" {
  with_server(() => {
    ann = sign_up("ann")
    for client in [anonymous(), new_publisher(ann, "audit")] {
      expect change(client, first_password, "a new password").status() == 401
    }

    wrong = change(ann, "not ann's password", "a new password")
    expect wrong.status() == 403 and wrong.text_at("error") == "bad_password"
    for weak in ["short", "password", "x".repeat(4097)] {
      refused = change(ann, first_password, weak)
      expect refused.status() == 400 and refused.text_at("error") == "bad_password"
    }

    for body in [`{"password":"ann password"}`, `{"new_password":"a new password"}`] {
      expect ann.put("/password", body).status() == 400
    }

    expect status_of_keys(ann) == 200 and log_in(first_password).status() == 200
  })
}
