import server/scenarios { Reply, kill, start }
import ./main
import ./scenes {
  counts_of, fork_form, form_for, is_pinned_at, pinned_publisher, post_form, short_records, sign_up,
}

with scenarios

fn is_too_many(reply: Reply) -> Bool {
  reply.status() == 507
    and reply.text_at("error") == "too_many_files"
    and reply.text_at("message") == "the log's owner has reached their quota of uploads"
}

fn is_too_large(reply: Reply) -> Bool {
  reply.status() == 403
    and reply.text_at("error") == "over_quota"
    and reply.text_at("message") == "the log's owner has no room for this in their quota of bytes"
}

test "past the quota of uploads, a log's next 10 forks are still recorded" {
  scenarios.run(main.main, settings: ["MAX_UPLOADS_PER_OWNER=1"], () => {
    ann = sign_up("ann")
    script = pinned_publisher(ann)
    expect is_too_many(post_form(script, form_for(short_records(10), from: 5)))

    fork = fork_form("fork 1")
    reply = post_form(script, fork)
    expect reply.status() == 409 and reply.int_at("upload.number") == 2
    expect ann.get("/logs/audit/uploads/2/segment").body == fork.segment
    expect is_too_many(post_form(script, fork))
    for n in 2..=10 {
      expect post_form(script, fork_form("fork {n}")).status() == 409
    }

    kill()
    start([])
    expect is_too_many(post_form(script, fork_form("fork 11")))
    expect counts_of("audit") == (11, 10) and is_pinned_at(short_records(5))
  })
}

test "past the quota of bytes, a fork that's larger than all of it is still recorded" {
  scenarios.run(main.main, settings: ["MAX_BYTES_PER_OWNER=20"], () => {
    script = pinned_publisher(sign_up("ann"))
    expect is_too_large(post_form(script, form_for(short_records(10), from: 5)))
    reply = post_form(script, fork_form("x".repeat(1000)))
    expect reply.status() == 409 and reply.text_at("upload.reason") == "rewritten"
    expect counts_of("audit") == (2, 1)
  })
}
