// Replacing a log's public key. Each log here is registered with key A.
import sim
import tasks
import server/scenarios { Reply, anonymous, kill, start }
import ./main
import ./samples { altered, numbered }
import ./scenes {
  Form, check_head, counts_of, forks_of, form_for, is_pinned_at, new_publisher, pinned_publisher,
  post_form, set_key, sign_up, standings_of, with_server,
}
import ./signer { KeyPair }

with scenarios

const key_a: Str = KeyPair.a.point
const key_b: Str = KeyPair.b.point

fn three_records(by: KeyPair, log: Str = "audit") -> Form {
  form_for(numbered(3), from: 0, log, by)
}

fn key_of(log: Str) -> Text { anonymous().get("/logs/{log}").text_at("public_key") }

fn is_refusal(reply: Reply, status: Int, code: Str) -> Bool {
  reply.status() == status and reply.text_at("error") == code
}

test "once the key is corrected, a refused upload can be sent again" {
  with_server(() => {
    ann = sign_up("ann")
    script = new_publisher(ann, "audit")
    refused = post_form(script, three_records(by: :b))
    expect is_refusal(refused, 422, "bad_signature") and refused.int_at("upload.number") == 1

    log = set_key(ann, key_b)
    expect log.status() == 200 and log.body == anonymous().get("/logs/audit").body
    expect log.text_at("public_key") == key_b
    expect log.json_at("head") == "null" and log.int_at("uploads") == 1

    accepted = post_form(script, three_records(by: :b))
    expect accepted.status() == 201 and accepted.int_at("number") == 2
    expect standings_of("audit") == ["null", "consistent"]
    expect anonymous().get("/logs/audit/uploads/1").text_at("reason") == "bad_signature"
    expect counts_of("audit") == (2, 0) and forks_of("audit") == []
  })
}

test "the new key outlasts a crash, and judges checks and uploads" {
  with_server(() => {
    ann = sign_up("ann")
    script = new_publisher(ann, "audit")
    expect set_key(ann, key_b).status() == 200
    kill()
    start([])
    expect anonymous().get("/logs").text_at("logs.0.public_key") == key_b
    expect key_of("audit") == key_b
    expect is_refusal(check_head(three_records(by: :a)), 422, "bad_signature")
    expect check_head(three_records(by: :b)).text_at("standing") == "pending"
    expect is_refusal(post_form(script, three_records(by: :a)), 422, "bad_signature")
  })
}

test "a key can be replaced again and again until a head is pinned, even the empty tree's" {
  with_server(() => {
    ann = sign_up("ann")
    (script, records) = (new_publisher(ann, "audit"), numbered(each(3, 0)))
    if each(true, false) {
      for key in [key_b, key_b, key_a] { expect set_key(ann, key).status() == 200 }
    }

    expect post_form(script, form_for(records, from: 0)).status() == 201
    for key in [key_b, key_a] { expect is_refusal(set_key(ann, key), 409, "key_in_use") }
    expect key_of("audit") == key_a and is_pinned_at(records)
  })
}

test "replacing a key takes the owner's session and password, and a usable key" {
  with_server(() => {
    (ann, bo) = (sign_up("ann"), sign_up("bo"))
    script = new_publisher(ann, "audit")
    path = "/logs/audit/public_key"
    body = "\{\"public_key\":\"{key_b}\",\"password\":\"ann password\"}"
    for client in [anonymous(), script] { expect client.put(path, body).status() == 401 }
    expect is_refusal(set_key(bo, key_b), 403, "forbidden")
    expect is_refusal(bo.put(path, body), 403, "forbidden")
    expect is_refusal(ann.put(path, body.replace("ann password", "a guess")), 403, "bad_password")
    expect ann.put(path, "\{\"public_key\":\"{key_b}\"}").status() == 400
    expect set_key(ann, key_b, "missing").status() == 404
    for bad_key in ["zz", "00".repeat(32)] {
      reply = set_key(ann, bad_key)
      expect reply.status() == 400 and reply.text_at("field") == "public_key"
    }

    expect ann.post("/logout", "").status() == 204 and set_key(ann, key_b).status() == 401
    expect key_of("audit") == key_a
  })
}

test "a request is refused for its caller, then its password, then its key, then a key in use" {
  with_server(() => {
    (ann, bo) = (sign_up("ann"), sign_up("bo"))
    _ = pinned_publisher(ann)
    (path, body) = ("/logs/audit/public_key", `{"public_key":"zz","password":"a wrong guess"}`)
    expect is_refusal(bo.put(path, body), 403, "forbidden")
    expect is_refusal(ann.put(path, body), 403, "bad_password")
    expect set_key(ann, "zz").status() == 400
    expect is_refusal(set_key(ann, key_b), 409, "key_in_use")
  })
}

test "a new key renews no allowance" {
  set_time_limit(2m)
  with_server(() => {
    ann = sign_up("ann")
    (script, form) = (new_publisher(ann, "audit"), three_records(by: :b))
    for _ in 0..100 { expect post_form(script, form).status() == 422 }
    last = post_form(script, form)
    expect last.status() == 422 and last.json_at("upload") == "null"

    expect set_key(ann, key_b).status() == 200
    refused = post_form(script, three_records(by: :a))
    expect refused.status() == 422 and refused.json_at("upload") == "null"
    accepted = post_form(script, form)
    expect accepted.status() == 201 and accepted.int_at("number") == 101
  })
}

// With key B, a tree of numbered records would make a fork of A's head.
test "a key that signed a refused record is in use, though nothing is pinned" {
  with_server(() => {
    ann = sign_up("ann")
    (script, other) = (new_publisher(ann, "audit"), new_publisher(ann, "audit-2"))
    refused = post_form(script, Form { ..form_for(altered(2, at: 0), from: 0), segment: "" })
    expect is_refusal(refused, 422, "bad_segment") and standings_of("audit") == ["pending"]
    for key in [key_b, key_a] { expect is_refusal(set_key(ann, key), 409, "key_in_use") }
    expect is_refusal(post_form(script, three_records(by: :b)), 422, "bad_signature")
    expect key_of("audit") == key_a and forks_of("audit") == []

    expect set_key(ann, key_b, "audit-2").status() == 200
    expect post_form(other, three_records(by: :b, log: "audit-2")).status() == 201
  })
}

test "neither a check nor an upload that a quota stopped puts a key in use" {
  scenarios.run(main.main, settings: ["MAX_BYTES_PER_OWNER=1"], () => {
    ann = sign_up("ann")
    script = new_publisher(ann, "audit")
    expect check_head(three_records(by: :a)).text_at("standing") == "pending"
    expect is_refusal(post_form(script, three_records(by: :a)), 403, "over_quota")
    expect set_key(ann, key_b).status() == 200
  })
}

test "of a new key and a first upload that race, only one gets through" {
  set_time_limit(2m)
  with_server(() => {
    ann = sign_up("ann")
    (script, form) = (new_publisher(ann, "audit"), three_records(by: :a))
    (upload, request) =
      simulate(only: [], () => tasks.all(() => post_form(script, form), () => set_key(ann, key_b)))

    if upload.status() == 201 {
      expect is_refusal(request, 409, "key_in_use")
      expect key_of("audit") == key_a and is_pinned_at(numbered(3))
    } else {
      expect is_refusal(upload, 422, "bad_signature") and request.status() == 200
      expect key_of("audit") == key_b and anonymous().get("/logs/audit/head").status() == 404
    }
  })
}

test "whatever fails, an answered request keeps its key, and the old key pins nothing under it" {
  set_time_limit(5m)
  with_server(() => {
    ann = sign_up("ann")
    (script, form) = (new_publisher(ann, "audit"), three_records(by: :a))
    (upload, request) =
      simulate(() => tasks.all(() => post_form(script, form), () => set_key(ann, key_b)))
    kill()
    start([])
    is_pinned = anonymous().get("/logs/audit/head").status() == 200
    if upload.end is :status(201) { expect is_pinned }
    if request.end is :status(200) { expect key_of("audit") == key_b }
    if is_pinned { expect key_of("audit") == key_a }
  })
}

// Few orders hit this race, so search with `--for 90s` after a change to checks.
test "a check under the old key lists no fork against the new key's tree" {
  set_time_limit(3m)
  with_server(() => {
    ann = sign_up("ann")
    (script, first) = (new_publisher(ann, "audit"), three_records(by: :b))
    by_old_key = form_for(altered(3, at: 0), from: 0, by: :a)
    sim.set_max_delay(500ms)  // A check may be held up for as long as the other two requests take.
    (checks, _) = simulate(
      only: [],
      () => tasks.all(
        () => tasks.map_index(8, _ => check_head(by_old_key)),
        () => {
          expect set_key(ann, key_b).status() == 200
          expect post_form(script, first).status() == 201
        },
      ),
    )

    expect forks_of("audit") == []
    for check in checks {
      expect is_refusal(check, 422, "bad_signature") or check.text_at("standing") == "pending"
    }
  })
}
