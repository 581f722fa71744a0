import tasks
import server/scenarios {
  Reply, TestClient, anonymous, count_files_containing, kill, power_loss, set_disk_fault, start,
  wait,
}
import ./main
import ./samples { numbered }
import ./scenes {
  Form, counts_of, fork_form, form_for, pinned_publisher, post_form, sign_up, unsigned, with_server,
}

with scenarios

fn has_record(refusal: Reply) -> Bool { refusal.json_at("upload") != "null" }

test "unsigned uploads to one log don't use up its owner's quota" {
  set_time_limit(2m)
  scenarios.run(main.main, settings: ["MAX_UPLOADS_PER_OWNER=200"], () => {
    ann = sign_up("ann")
    (a, b) = (pinned_publisher(ann, "a"), pinned_publisher(ann, "b"))
    junk = unsigned(form_for(["junk"], from: 0, log: "a"))
    var replies = List<Reply>()
    while replies.size < 300 {
      replies.append(tasks.map_index(min(16, 300 - replies.size), _ => post_form(a, junk)))
    }

    for reply in replies {
      expect reply.status() == 422 and reply.text_at("error") == "bad_signature"
      expect reply.text_at("message") == "the log's key didn't sign this size and root"
    }

    expect replies.count(reply => has_record(reply)) == 100 and counts_of("a") == (101, 0)
    expect count_files_containing("junk\n") == 100
    expect count_files_containing("r0\nr1\n") == 4  // Each log's first segment, and its copy.

    kill()
    start([])
    expect not has_record(post_form(a, junk))
    for (script, log) in [(a, "a"), (b, "b")] {
      expect post_form(script, form_for(numbered(10), from: 5, log)).status() == 201
    }
  })
}

test "old news stops being recorded once its segments total 16 MiB" {
  set_time_limit(2m)
  with_server(() => {
    script = pinned_publisher(sign_up("ann"))
    short = unsigned(form_for(["junk"], from: 0))
    large = Form { ..short, segment: "x".repeat(10 << 20) }
    for number in [2, 3] {
      expect post_form(script, large).int_at("upload.number") == number
    }

    third = post_form(script, short)
    expect third.status() == 422 and not has_record(third) and counts_of("audit") == (3, 0)
  })
}

test "past its allowance, an idle publisher is sent the record that pinned its head" {
  set_time_limit(2m)
  with_server(() => {
    script = pinned_publisher(sign_up("ann"))
    repeat = form_for(numbered(5), from: 5)
    for number in 2..=101 {
      reply = post_form(script, repeat)
      expect reply.status() == 201 and reply.int_at("number") == number
    }

    last = post_form(script, repeat)
    expect last.status() == 200 and last.body == anonymous().get("/logs/audit/uploads/1").body

    next = post_form(script, form_for(numbered(10), from: 5))
    expect next.status() == 201 and next.int_at("number") == 102
    late = post_form(script, repeat)
    expect late.status() == 409 and late.text_at("upload.reason") == "shrunk"
    expect late.int_at("upload.number") == 103
    expect post_form(script, form_for(numbered(10), from: 10)).int_at("number") == 102
  })
}

test "a fork is news the first time that it's signed, whatever was sent before" {
  set_time_limit(2m)
  with_server(() => {
    script = pinned_publisher(sign_up("ann"))
    (first, other) = (fork_form("first"), fork_form("other"))
    expect post_form(script, unsigned(first)).int_at("upload.number") == 2
    for times in 1..=102 {
      reply = post_form(script, other)
      expect reply.status() == 409 and reply.text_at("error") == "rewind"
      expect has_record(reply) == (times < 102)
    }

    expect post_form(script, first).text_at("upload.reason") == "rewritten"
    expect counts_of("audit") == (104, 102)
  })
}

test "a head that was refused past its allowance is pinned once it has its proof" {
  set_time_limit(2m)
  with_server(() => {
    script = pinned_publisher(sign_up("ann"))
    honest = form_for(numbered(10), from: 5)
    for times in 1..=102 {
      reply = post_form(script, Form { ..honest, proof: "" })
      expect reply.status() == 422 and reply.text_at("error") == "bad_proof"
      expect has_record(reply) == (times < 102)
    }

    (news, reply) = tasks.all(
      () => anonymous().get("/logs/audit/watch?after=5"),
      () => {
        wait(1s)
        post_form(script, honest)
      },
    )

    expect reply.status() == 201 and reply.int_at("number") == 103
    expect news.int_at("heads.0.size") == 10 and news.int_at("heads.0.upload") == 103
  })
}

// Returns a script whose log has room for one more unsigned upload.
fn nearly_spent_publisher() -> TestClient {
  script = pinned_publisher(sign_up("ann"))
  junk = unsigned(form_for(["early"], from: 0))
  for _ in 0..99 { expect has_record(post_form(script, junk)) }
  script
}

test "past its allowance, old news gets its verdict whatever the quotas are" {
  with_server(() => {
    (script, junk) = (nearly_spent_publisher(), unsigned(form_for(["junk"], from: 0)))
    repeat = form_for(numbered(5), from: 0)
    for _ in 0..100 { _ = post_form(script, repeat) }
    start(["MAX_UPLOADS_PER_OWNER=1", "MAX_BYTES_PER_OWNER=1"])
    expect post_form(script, repeat).status() == 200 and post_form(script, junk).status() == 403

    start(["MAX_UPLOADS_PER_OWNER=999", "MAX_BYTES_PER_OWNER=9999"])
    expect has_record(post_form(script, junk))
    start(["MAX_UPLOADS_PER_OWNER=1", "MAX_BYTES_PER_OWNER=1"])
    expect post_form(script, junk).status() == 422 and counts_of("audit") == (201, 0)
  })
}

test "an upload that couldn't be saved uses none of the allowance" {
  with_server(() => {
    (script, junk) = (nearly_spent_publisher(), unsigned(form_for(["junk"], from: 0)))
    set_disk_fault(:full)
    expect post_form(script, junk).status() == 507
    set_disk_fault(:ok)
    expect has_record(post_form(script, junk)) and not has_record(post_form(script, junk))
  })
}

test "after a restart, uploads that arrive at once share what's left of an allowance" {
  with_server(() => {
    (script, junk) = (nearly_spent_publisher(), unsigned(form_for(["junk"], from: 0)))
    kill()
    start([])
    replies = simulate(only: [], () => tasks.map_index(4, _ => post_form(script, junk)))
    expect replies.count(reply => has_record(reply)) == 1 and counts_of("audit") == (101, 0)
  })
}

test "a start on a full disk still counts the old news" {
  with_server(() => {
    (script, junk) = (nearly_spent_publisher(), unsigned(form_for(["junk"], from: 0)))
    kill()
    set_disk_fault(:full)
    start([])
    expect counts_of("audit") == (100, 0)
    set_disk_fault(:ok)
    expect has_record(post_form(script, junk)) and not has_record(post_form(script, junk))
  })
}

test "whatever fails, the last place in an allowance goes to one upload, and no segment strays" {
  set_time_limit(5m)
  with_server(() => {
    (script, junk) = (nearly_spent_publisher(), unsigned(form_for(["junk"], from: 0)))
    _ = simulate(() => tasks.map_index(2, _ => post_form(script, junk)))
    expect post_form(script, junk).status() == 422 and counts_of("audit") == (101, 0)
    power_loss()
    start([])
    wait(1m)
    expect not has_record(post_form(script, junk))
    kill()
    start([])
    expect counts_of("audit") == (101, 0) and count_files_containing("junk\n") == 1
  })
}
