import tasks
import server/scenarios { Reply, TestClient, count_files_containing, kill, start, wait }
import ./main
import ./samples { numbered }
import ./scenes {
  Form, counts_of, fork_form, form_for, is_pinned_at, pinned_publisher, post_form, sign_up,
  unsigned, with_server,
}

with scenarios

fn is_too_many(reply: Reply) -> Bool {
  reply.status() == 507
    and reply.text_at("error") == "too_many_files"
    and reply.text_at("message") == "the log's owner has reached their quota of uploads"
}

fn is_too_large(reply: Reply) -> Bool {
  reply.status() == 403
    and reply.text_at("error") == "over_quota"
    and reply.text_at("message") == "the log's owner has no room for this in their quota of bytes"
}

test "past the quota of uploads, a log's next 10 forks are still recorded" {
  scenarios.run(main.main, settings: ["MAX_UPLOADS_PER_OWNER=1"], () => {
    ann = sign_up("ann")
    script = pinned_publisher(ann)
    expect is_too_many(post_form(script, form_for(numbered(10), from: 5)))

    fork = fork_form("fork 1")
    reply = post_form(script, fork)
    expect reply.status() == 409 and reply.int_at("upload.number") == 2
    expect ann.get("/logs/audit/uploads/2/segment").body == fork.segment
    expect is_too_many(post_form(script, fork))
    for n in 2..=10 {
      expect post_form(script, fork_form("fork {n}")).status() == 409
    }

    kill()
    start([])
    expect is_too_many(post_form(script, fork_form("fork 11")))
    expect counts_of("audit") == (11, 10) and is_pinned_at(numbered(5))
  })
}

test "past the quota of bytes, a fork that's larger than all of it is still recorded" {
  scenarios.run(main.main, settings: ["MAX_BYTES_PER_OWNER=20"], () => {
    script = pinned_publisher(sign_up("ann"))
    expect is_too_large(post_form(script, form_for(numbered(10), from: 5)))
    reply = post_form(script, fork_form("x".repeat(1000)))
    expect reply.status() == 409 and reply.text_at("upload.reason") == "rewritten"
    expect counts_of("audit") == (2, 1)
  })
}

test "of 16 forks at once past a quota, 10 are recorded" {
  scenarios.run(
    main.main,
    settings: [each("MAX_UPLOADS_PER_OWNER=1", "MAX_BYTES_PER_OWNER=15")],
    () => {
      script = pinned_publisher(sign_up("ann"))
      replies = tasks.map_index(16, n => post_form(script, fork_form("fork {n}")))
      expect replies.count(reply => reply.status() == 409) == 10
      expect replies.count(reply => is_too_many(reply) or is_too_large(reply)) == 6
      expect counts_of("audit") == (11, 10) and count_files_containing("fork ") == 10
    },
  )
}

test "whatever fails past a quota, no pin moves, and only a recorded fork keeps its segment" {
  set_time_limit(5m)
  scenarios.run(main.main, settings: ["MAX_UPLOADS_PER_OWNER=1"], () => {
    script = pinned_publisher(sign_up("ann"))
    forms = [fork_form("forked"), fork_form("forked"), form_for(numbered(10), from: 5)]
    _ = simulate(() => tasks.map_index(3, at => post_form(script, forms[at])))
    _ = post_form(script, forms[0])
    kill()
    start([])
    wait(1m)
    expect counts_of("audit") == (2, 1) and is_pinned_at(numbered(5))
    expect count_files_containing("forked\n") == 1 and count_files_containing("r5\nr6\n") == 0
  })
}

type Few = Int where 0 <= it <= 3
type Side = a | b

// `forks` sends up to 7 that differ, starting from one of four, so that some are sent twice.
type Step =
  | append(Side)
  | repeat(Side)
  | junk(Side, Few)
  | forks(Side, Few, Few)
  | restart(uploads: Few, bytes: Few)

// A plain account of one log. None of these runs gets near an allowance of old news.
data PlainLog {
  size: Int = 5,
  uploads: Int = 1,
  signed_forks: Set<Text> = Set(),
  rewinds: Int = 0,
  rewinds_past_quota: Int = 0,
}

data PlainAccount {
  logs: List<PlainLog> = [PlainLog {}, PlainLog {}],
  bytes: Int = 30,
  max_uploads: Int = 200_000,
  max_bytes: Int = 10 << 30,
}

// Sends the form, and returns whether it was recorded. `status` is what it gets if there's room.
fn PlainAccount.send(edit self, script: TestClient, side: Side, form: Form, status: Int) -> Bool {
  passes_bytes = form.segment.size > 0 and @bytes + form.segment.size > @max_bytes
  passes_uploads = @logs.sum(log => log.uploads) + 1 > @max_uploads
  edit log = @logs[Int(side)]
  is_new_rewind = status == 409 and not log.signed_forks.has(form.root)
  reply = post_form(script, form)
  if passes_bytes or passes_uploads {
    if not is_new_rewind or log.rewinds_past_quota == 10 {
      expect if passes_bytes { is_too_large(reply) } else { is_too_many(reply) }
      return false
    }

    log.rewinds_past_quota += 1
  }

  expect reply.status() == status
  log.uploads += 1
  if status == 409 {
    log.rewinds += 1
    log.signed_forks.add(form.root)
  }

  @bytes += form.segment.size
  true
}

fn expect_plain_results(steps: [Step]) {
  with_server(() => {
    ann = sign_up("ann")
    scripts = Side.all.map(side => pinned_publisher(ann, side.name))
    var account = PlainAccount {}
    for step in steps {
      match step {
        :append(side) => {
          size = account.logs[Int(side)].size
          form = form_for(numbered(size + 1), size, side.name)
          if account.send(scripts[Int(side)], side, form, 201) { account.logs[Int(side)].size += 1 }
        }
        :repeat(side) => {
          size = account.logs[Int(side)].size
          _ = account.send(scripts[Int(side)], side, form_for(numbered(size), size, side.name), 201)
        }
        :junk(side, fork) => {
          _ = account.send(
            scripts[Int(side)],
            side,
            unsigned(fork_form("fork {fork}", side.name)),
            422,
          )
        }
        :forks(side, first, more) => for fork in first * 3..=first * 3 + more * 2 {
          _ = account.send(scripts[Int(side)], side, fork_form("fork {fork}", side.name), 409)
        }
        :restart(uploads, bytes) => {
          // Each quota is left just short of what's used, at it, a little over it, or far off.
          account.max_uploads = account.logs.sum(log => log.uploads) + [-1, 0, 2, 999][uploads]
          account.max_bytes = account.bytes + [-1, 0, 3, 9999][bytes]
          kill()
          start([
            "MAX_UPLOADS_PER_OWNER={account.max_uploads}",
            "MAX_BYTES_PER_OWNER={account.max_bytes}",
          ])
        }
      }

      for side in Side.all {
        log = account.logs[Int(side)]
        expect counts_of(side.name) == (log.uploads, log.rewinds)
      }
    }
  })
}

type FewSteps = List<Step> where it.size <= 12

test "whatever the quotas are, just the right uploads are recorded" (
  uploads: Few,
  bytes: Few,
  steps: FewSteps,
) {
  set_time_limit(2m)
  expect_plain_results([:restart(uploads, bytes)] + steps)
}
