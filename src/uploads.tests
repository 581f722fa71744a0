import tasks
import server/scenarios { anonymous, count_files_containing, kill, set_disk_fault, start }
import ./samples { altered, numbered }
import ./scenes {
  Form, add_key, form_for, is_pinned_at, new_publisher, post_form, script_with, sign_up,
  with_server,
}

with scenarios

test "the first upload is pinned, and a later one extends it after a crash" {
  with_server(() => {
    script = new_publisher(sign_up("ann"), "audit")
    expect anonymous().get("/logs/audit/head").text_at("error") == "not_pinned"
    expect post_form(script, form_for(numbered(3), from: 0)).status() == 201
    kill()
    start([])
    expect is_pinned_at(numbered(3))

    reply = post_form(script, form_for(numbered(7), from: 3))
    expect reply.status() == 201 and reply.int_at("pinned_before.size") == 3
    expect is_pinned_at(numbered(7))
    expect anonymous().get("/logs/audit").int_at("head.upload") == 2
  })
}

test "each refusal is recorded with its reason, and leaves the pin as it was" {
  with_server(() => {
    script = new_publisher(sign_up("ann"), "audit")
    _ = post_form(script, form_for(numbered(5), from: 0))
    pinned = anonymous().get("/logs/audit/head").body
    honest = form_for(numbered(7), from: 5)
    cases = [
      (form_for(numbered(4), from: 0), 409, "rewind", "shrunk"),
      (form_for([], from: 0), 409, "rewind", "shrunk"),
      (form_for(altered(5, at: 4), from: 5), 409, "rewind", "rewritten"),
      (form_for(altered(7, at: 0), from: 5), 409, "rewind", "rewritten"),
      (form_for(altered(7, at: 0), from: 0), 409, "rewind", "rewritten"),
      (Form { ..honest, size: "2" }, 422, "bad_signature", "bad_signature"),
      (
        Form { ..form_for(numbered(7), 5, "other"), log: "audit" },
        422,
        "bad_signature",
        "bad_signature",
      ),
      (Form { ..honest, proof: "" }, 422, "bad_proof", "bad_proof"),
      (Form { ..honest, segment: "x\ny\n" }, 422, "bad_segment", "bad_segment"),
    ]

    for at, (form, status, code, reason) in cases {
      reply = post_form(script, form)
      expect reply.status() == status and reply.text_at("error") == code
      expect reply.text_at("upload.reason") == reason and reply.int_at("upload.number") == at + 2
      expect anonymous().get("/logs/audit/head").body == pinned
    }

    expect post_form(script, honest).status() == 201
  })
}

test "segments with the same bytes are kept apart, across logs and restarts" {
  with_server(() => {
    ann = sign_up("ann")
    scripts = ["audit", "other"].map(log => (log, new_publisher(ann, log)))
    records = each(numbered(0), numbered(3))
    for number in 1..=3 {
      for (log, script) in scripts {
        form = form_for(records, from: 0, log)
        expect post_form(script, form).int_at("number") == number
        expect ann.get("/logs/{log}/uploads/{number}/segment").body == form.segment
      }

      if number == 2 {
        kill()
        start([])
      }
    }

    // Each log's first segment has a copy too.
    if not records.is_empty() { expect count_files_containing("r0\nr1\nr2") == 6 + 2 }
  })
}

test "a malformed form is rejected without a record" {
  with_server(() => {
    script = new_publisher(sign_up("ann"), "audit")
    form = form_for(numbered(3), from: 0)
    expect post_form(script, Form { ..form, size: "-3" }).text_at("field") == "size"
    expect post_form(script, Form { ..form, root: "" }).text_at("field") == "root"
    expect post_form(script, Form { ..form, signature: "ab" }).text_at("field") == "signature"
    expect post_form(script, Form { ..form, proof: "xyz" }).text_at("field") == "proof"
    expect script.post("/logs/audit/uploads", "\{}").status() == 415
    expect post_form(script, form).int_at("number") == 1
  })
}

test "only a live key of this log can upload to it" {
  with_server(() => {
    ann = sign_up("ann")
    (script, other) = (new_publisher(ann, "audit"), new_publisher(ann, "other"))
    revoked = add_key(ann, "audit")
    _ = ann.delete("/logs/audit/keys/{revoked.text_at("id")}")
    form = form_for(numbered(3), from: 0)
    for (client, status) in [
      (anonymous(), 401),
      (ann, 401),
      (script_with(revoked), 401),
      (other, 403),
    ] {
      expect post_form(client, form).status() == status
    }

    expect post_form(script, form).int_at("number") == 1
  })
}

test "an owner's logs share a quota, past which nothing is pinned until it's raised" {
  with_server(() => {
    ann = sign_up("ann")
    (script, other) = (new_publisher(ann, "audit"), new_publisher(ann, "other"))
    _ = post_form(script, form_for(numbered(3), from: 0))
    _ = post_form(other, form_for(numbered(3), from: 0, log: "other"))
    next = form_for(numbered(5), from: 3)
    for (max_bytes, max_uploads, status) in [(20, 9, 403), (999, 2, 507)] {
      kill()
      start(["MAX_BYTES_PER_OWNER={max_bytes}", "MAX_UPLOADS_PER_OWNER={max_uploads}"])
      expect post_form(script, next).status() == status and is_pinned_at(numbered(3))
    }

    kill()
    start(["MAX_UPLOADS_PER_OWNER=3"])
    expect post_form(script, next).int_at("number") == 2 and is_pinned_at(numbered(5))
  })
}

test "an upload that waits too long for its turn is told to try again, and leaves nothing" {
  with_server(() => {
    script = new_publisher(sign_up("ann"), "audit")
    form = form_for(numbered(3), from: 0)
    set_disk_fault(:slow(2s))
    replies = tasks.map_index(60, _ => post_form(script, form))
    set_disk_fault(:ok)
    turned_away = replies.filter(reply => reply.status() != 201)
    expect not turned_away.is_empty()
    for reply in turned_away {
      expect reply.status() == 503 and reply.text_at("error") == "busy"
      expect reply.header("retry-after").to_int() is not none
    }

    saved = replies.size - turned_away.size
    expect count_files_containing("r0\nr1\nr2") == saved + 1  // The first has a copy.
    expect post_form(script, form).int_at("number") == saved + 1
  })
}
