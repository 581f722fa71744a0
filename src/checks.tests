import codec
import tasks
import server/scenarios { Reply, anonymous, kill, set_disk_fault, start, wait }
import ./main
import ./plain_tree { root_of }
import ./samples { altered, numbered }
import ./signer
import ./scenes {
  Form, check_body, check_head, counts_of, fork_form, forks_of, form_for, new_publisher,
  pinned_publisher, post_form, sign_up, unsigned, with_server,
}

with scenarios

// The standing and the fork that a check of these records' signed head gives.
fn finding_for(records: [Text]) -> Text { finding_in(check_head(form_for(records, from: 0))) }

fn finding_in(reply: Reply) -> Text {
  expect reply.status() == 200
  "{reply.text_at("standing")} {reply.json_at("fork")}"
}

test "anyone can check a head, and only a forked one is kept" {
  with_server(() => {
    script = pinned_publisher(sign_up("ann"))
    for size in [0, 3, 5] { expect finding_for(numbered(size)) == "consistent null" }
    expect finding_for(numbered(6)) == "pending null"
    expect finding_for(altered(7, at: 0)) == "pending null"

    honest = check_head(unsigned(form_for(numbered(3), from: 0)))
    expect honest.status() == 422 and honest.text_at("error") == "bad_signature"
    forked = check_head(unsigned(form_for(altered(3, at: 0), from: 0)))
    expect forked.status() == 422 and forked.body == honest.body

    for _ in 0..2 { expect finding_for(altered(3, at: 0)) == "forked 1" }
    expect counts_of("audit") == (1, 0) and forks_of("audit") == ["size 3, upload null"]

    expect post_form(script, form_for(numbered(10), from: 5)).status() == 201
    expect forks_of("audit").size == 1 and finding_for(altered(7, at: 0)) == "forked 2"
    reply = post_form(script, form_for(altered(3, at: 0), from: 0))
    expect reply.status() == 409 and reply.int_at("upload.number") == 3
    expect reply.text_at("upload.standing") == "forked"
    expect forks_of("audit") == ["size 3, upload null", "size 7, upload null"]
  })
}

test "a check finds a fork that an upload's proof showed, though the pin hasn't reached it" {
  with_server(() => {
    script = pinned_publisher(sign_up("ann"))
    _ = post_form(script, form_for(altered(9, at: 0), from: 1))
    expect finding_for(altered(9, at: 0)) == "pending null"
    _ = post_form(script, form_for(altered(9, at: 0), from: 5))
    expect finding_for(altered(9, at: 0)) == "forked 1"
  })
}

test "every head is pending until something is pinned, even if that's the empty tree" {
  with_server(() => {
    script = new_publisher(sign_up("ann"), "audit")
    root = root_of(["x"])
    not_empty = Form {
      ..form_for([], from: 0),
      root: codec.hex(root),
      signature: codec.hex(signer.sign_head("audit", 0, root)),
    }

    expect finding_for([]) == "pending null" and finding_in(check_head(not_empty)) == "pending null"
    _ = post_form(script, form_for(numbered(each(0, 5)), from: 0))
    expect finding_for([]) == "consistent null" and finding_in(check_head(not_empty)) == "forked 1"
  })
}

test "checks list 100 forks, whatever the quotas, and an upload can still list more" {
  set_time_limit(2m)
  scenarios.run(main.main, settings: ["MAX_UPLOADS_PER_OWNER=1"], () => {
    script = pinned_publisher(sign_up("ann"))
    forms = List.filled_by(101, n => fork_form("fork {n}"))
    var findings = List<Text>()
    for batch in forms.chunks(16) {
      findings.append(tasks.map_index(batch.size, at => finding_in(check_head(batch[at]))))
    }

    listed = List.filled_by(100, at => "forked {at + 1}")
    expect findings.sorted() == (listed + ["forked null"]).sorted()
    unlisted = forms[findings.find("forked null") else panic("it's there")]

    kill()
    start([])
    expect finding_in(check_head(unlisted)) == "forked null" and forks_of("audit").size == 100
    expect post_form(script, unlisted).status() == 409
    expect forks_of("audit")[100..] == ["size 5, upload 2"]
    expect finding_in(check_head(unlisted)) == "forked 101"
  })
}

test "a malformed check, or one of another log's head, is refused" {
  with_server(() => {
    ann = sign_up("ann")
    (script, _) = (pinned_publisher(ann), pinned_publisher(ann, "other"))
    form = fork_form("x")
    for malformed in [
      check_body(Form { ..form, size: "-1" }),
      check_body(Form { ..form, size: "1.5" }),
      check_body(Form { ..form, size: "9223372036854775807" }),
      check_body(Form { ..form, root: form.root[2..] }),
      check_body(Form { ..form, signature: "zz".repeat(64) }),
      `{"size":5}`,
      "not JSON",
    ] {
      expect anonymous().post("/logs/audit/checks", malformed).status() == 400
    }

    expect check_head(Form { ..form, log: "missing" }).status() == 404
    expect check_head(Form { ..form, log: "other" }).status() == 422
    expect forks_of("audit") == [] and forks_of("other") == []

    // It doesn't matter who's signed in.
    for client in [ann, script] {
      expect finding_in(client.post("/logs/audit/checks", check_body(form))) == "forked 1"
    }
  })
}

test "a check wakes a watcher, and doesn't make its head old news" {
  scenarios.run(main.main, settings: ["MAX_UPLOADS_PER_OWNER=1"], () => {
    (script, form) = (pinned_publisher(sign_up("ann")), fork_form("x"))
    began = Clock.now()
    (news, _) = tasks.all(
      () => anonymous().get("/logs/audit/watch?after=5&forks_after=0"),
      () => {
        wait(1s)
        check_head(form)
      },
    )

    expect Clock.now() - began < 1.5s and news.text_at("forks.0.signature") == form.signature

    // Old news wouldn't be recorded past the quota.
    expect post_form(script, form).int_at("upload.number") == 2
  })
}

test "on a full disk, only a check that would list a fork fails" {
  with_server(() => {
    _ = pinned_publisher(sign_up("ann"))
    expect finding_for(altered(2, at: 0)) == "forked 1"
    set_disk_fault(:full)
    expect check_head(form_for(altered(3, at: 0), from: 0)).status() == 507
    expect finding_for(altered(2, at: 0)) == "forked 1"
    expect finding_for(numbered(3)) == "consistent null"
    set_disk_fault(:ok)
    expect finding_for(altered(3, at: 0)) == "forked 2"
  })
}

test "whatever fails, checks and an upload of one head at once list it once, and for good" {
  set_time_limit(5m)
  with_server(() => {
    (script, form) = (pinned_publisher(sign_up("ann")), form_for(altered(3, at: 0), from: 0))
    replies = simulate(() => tasks.map_index(3, at => {
      if at == 0 { post_form(script, form) } else { check_head(form) }
    }))

    kill()
    start([])
    for reply in replies[1..] {
      if reply.end is :status(200) {
        expect finding_in(reply) == "forked 1" and forks_of("audit").size == 1
      }
    }

    expect finding_for(altered(3, at: 0)) == "forked 1" and forks_of("audit").size == 1
  })
}

test "records are read back as they were sent, wherever a line ends in the file" {
  with_server(() => {
    script = new_publisher(sign_up("ann"), "audit")
    records: List<Text> = ["a".repeat(65_535), "", "b".repeat(65_534) + "\r", "", "c"]
    reply = post_form(script, Form { ..form_for(records, from: 0), segment: records.join("\n") })
    expect reply.status() == 201
    expect reply.int_at("segment.records") == 5 and reply.int_at("segment.bytes") == 131_075
    for _ in 0..2 {
      for size in 1..=4 { expect finding_for(records[..size]) == "consistent null" }
      expect finding_for(records[..2] + ["b".repeat(65_534)]) == "forked 1"
      kill()
      start([])
    }
  })
}

test "a fork that a quota kept out is only listed by a check, once the pin has reached it" {
  scenarios.run(main.main, settings: ["MAX_UPLOADS_PER_OWNER=1"], () => {
    script = pinned_publisher(sign_up("ann"))
    for n in 1..=10 {
      expect post_form(script, fork_form("fork {n}")).status() == 409
    }

    stopped = post_form(script, form_for(altered(9, at: 0), from: 0))
    expect stopped.status() == 507 and stopped.text_at("error") == "too_many_files"
    expect finding_for(altered(9, at: 0)) == "pending null"
    expect counts_of("audit") == (11, 10) and forks_of("audit").size == 10

    kill()
    start(["MAX_UPLOADS_PER_OWNER=100"])
    expect post_form(script, form_for(numbered(9), from: 5)).status() == 201
    expect forks_of("audit").size == 10
    expect finding_for(altered(9, at: 0)) == "forked 11"
    expect forks_of("audit")[10..] == ["size 9, upload null"]
  })
}
