import tasks
import server/scenarios { Reply, anonymous, count_files_containing, kill, start, wait }
import ./samples { altered, numbered }
import ./scenes {
  Form, counts_of, fork_form, forks_of, form_for, new_publisher, pinned_publisher, post_form,
  sign_up, standings_of, unsigned, with_server,
}

with scenarios

// A refusal's status, its record's number, its reason and its standing.
fn refusal_in(reply: Reply) -> Text {
  (number, standing) = (reply.int_at("upload.number"), reply.text_at("upload.standing"))
  "{reply.status()} {number} {reply.text_at("upload.reason")} {standing}"
}

test "an honest log's late and lost uploads are rewinds, but end up consistent" {
  with_server(() => {
    script = pinned_publisher(sign_up("ann"))
    late = post_form(script, form_for(numbered(3), from: 0))
    expect refusal_in(late) == "409 2 shrunk consistent"
    early = post_form(script, form_for(numbered(15), from: 10))
    expect refusal_in(early) == "409 3 rewritten pending"

    next = post_form(script, form_for(numbered(12), from: 5))
    expect next.status() == 201 and next.text_at("standing") == "consistent"
    expect standings_of("audit") == ["consistent", "consistent", "pending", "consistent"]
    expect post_form(script, form_for(numbered(20), from: 12)).status() == 201
    settled = anonymous().get("/logs/audit/uploads/3")
    expect settled.body == early.json_at("upload").replace("pending", "consistent")
    expect settled.body
      == anonymous().get("/logs/audit/uploads?only_rewinds=true").json_at("uploads.1")
    expect counts_of("audit") == (5, 2) and forks_of("audit") == []
  })
}

test "a rewritten log's heads are forked, in every record of them" {
  with_server(() => {
    script = pinned_publisher(sign_up("ann"))
    expect refusal_in(post_form(script, form_for(altered(9, at: 0), from: 1)))
      == "409 2 rewritten pending"
    expect refusal_in(post_form(script, form_for(altered(9, at: 0), from: 5)))
      == "409 3 rewritten forked"
    expect refusal_in(post_form(script, form_for(altered(3, at: 0), from: 0)))
      == "409 4 shrunk forked"
    expect post_form(script, unsigned(fork_form("x"))).json_at("upload.standing") == "null"
    expect standings_of("audit") == ["consistent", "forked", "forked", "forked", "null"]
    expect forks_of("audit") == ["size 9, upload 2", "size 3, upload 4"]
    expect counts_of("audit") == (5, 3)
    expect count_files_containing("x\nr1\nr2\n") == 2 and count_files_containing("r8\n") == 2
  })
}

test "a smaller head is settled from the segment that has its size, however that was written" {
  with_server(() => {
    script = new_publisher(sign_up("ann"), "audit")
    records: List<Text> = ["a", "", "b\r", "c".repeat(300_000), "", "", "d", "e", "f", ""]
    _ = post_form(script, form_for([], from: 0))
    _ = post_form(script, form_for(records[..3], from: 0))
    repeating = Form { ..form_for(records[..8], from: 3), segment: records[..8].join("\n") }
    expect post_form(script, repeating).status() == 201
    expect post_form(script, form_for(records, from: 8)).status() == 201
    for size in 0..records.size {
      honest = post_form(script, form_for(records[..size], from: size))
      expect honest.text_at("upload.standing") == "consistent"
      forked = post_form(script, form_for(records[..size] + ["z"], from: size))
      expect forked.text_at("upload.standing") == "forked"
    }

    expect forks_of("audit").size == records.size
  })
}

test "a head that races with the upload that passes it is settled, whichever comes first" {
  with_server(() => {
    script = pinned_publisher(sign_up("ann"))
    forms =
      [numbered(12), altered(8, at: 7), numbered(9)].map(records => form_for(records, from: 5))
    _ = simulate(only: [], () => tasks.map_index(3, at => {
      post_form(script, if at == 0 { forms[0] } else { Form { ..forms[at], segment: "" } })
    }))

    expect standings_of("audit").sorted() == ["consistent", "consistent", "consistent", "forked"]
    expect forks_of("audit").size == 1 and forks_of("audit")[0].starts_with("size 8,")
  })
}

test "whatever fails, a record is settled together with the pin that reaches it" {
  set_time_limit(5m)
  with_server(() => {
    script = pinned_publisher(sign_up("ann"))
    _ = post_form(script, Form { ..form_for(altered(8, at: 7), from: 5), segment: "" })
    (growing, shrunk) = (form_for(numbered(12), from: 5), form_for(altered(3, at: 0), from: 0))
    _ = simulate(() => (post_form(script, growing), post_form(script, shrunk)))
    kill()
    start([])
    (standings, (uploads, rewinds)) = (standings_of("audit"), counts_of("audit"))
    has_grown = anonymous().get("/logs/audit/head").int_at("size") == 12
    expect standings[1] == if has_grown { "forked" } else { "pending" }
    expect standings[2..].count(standing => standing == "forked") == rewinds
    expect standings[2..].count(standing => standing == "consistent") == uploads - 2 - rewinds
    expect forks_of("audit").size == min(rewinds, 1) + if has_grown { 1 } else { 0 }
  })
}

test "a larger head is a fork once a proof shows another root of the pinned size" {
  with_server(() => {
    script = pinned_publisher(sign_up("ann"))
    proved = form_for(altered(9, at: 0), from: 5)
    expect post_form(script, unsigned(proved)).status() == 422
    expect post_form(script, form_for(altered(9, at: 0), from: 1)).status() == 409
    expect forks_of("audit") == []

    shown = post_form(script, proved)
    expect post_form(script, proved).status() == 409
    expect post_form(script, form_for(numbered(10), from: 5)).status() == 201
    expect forks_of("audit") == ["size 9, upload 3"]
    page = anonymous().get("/logs/audit/forks")
    expect page.text_at("forks.0.root") == proved.root
    expect page.text_at("forks.0.signature") == proved.signature
    expect page.text_at("forks.0.found_at") == shown.text_at("upload.received_at")
  })
}

test "a fork whose proof is from a power of two is found when the pin reaches it" {
  with_server(() => {
    script = pinned_publisher(sign_up("ann"))
    expect post_form(script, form_for(numbered(8), from: 5)).status() == 201
    reply = post_form(script, form_for(altered(12, at: 0), from: 8))
    expect reply.status() == 409 and reply.text_at("upload.reason") == "rewritten"
    expect forks_of("audit") == [] and standings_of("audit")[2] == "pending"

    kill()
    start([])
    expect post_form(script, form_for(numbered(12), from: 8)).status() == 201
    expect forks_of("audit") == ["size 12, upload 3"] and standings_of("audit")[2] == "forked"
  })
}

test "a larger head is a fork once its segment shows that a pinned record changed" {
  with_server(() => {
    script = new_publisher(sign_up("ann"), "audit")
    expect post_form(script, form_for(numbered(2), from: 0)).status() == 201
    expect post_form(script, form_for(numbered(4), from: 2)).status() == 201
    whole = Form {
      ..form_for(altered(9, at: 0), from: 0),
      proof: form_for(altered(9, at: 0), 4).proof,
    }

    (news, reply) = tasks.all(
      () => anonymous().get("/logs/audit/watch?after=4&forks_after=0"),
      () => {
        wait(1s)
        post_form(script, whole)
      },
    )

    expect refusal_in(reply) == "409 3 rewritten forked"
    expect news.int_at("forks.0.number") == 1 and news.int_at("forks.0.upload") == 3

    unproved = Form { ..form_for(altered(7, at: 3), from: 2), proof: "" }
    expect refusal_in(post_form(script, unproved)) == "409 4 rewritten forked"
    expect post_form(script, form_for(numbered(9), from: 4)).status() == 201
    expect forks_of("audit") == ["size 9, upload 3", "size 7, upload 4"]
  })
}

test "a segment shows no fork unless it leads to the signed root, and changes a pinned record" {
  with_server(() => {
    script = new_publisher(sign_up("ann"), "audit")
    expect post_form(script, form_for(numbered(4), from: 0)).status() == 201
    planted = Form { ..form_for(numbered(10), 0), segment: form_for(altered(10, at: 0), 0).segment }

    forms = [form_for(altered(9, at: 0), from: 4), planted, form_for(numbered(11), from: 0)]
    expect forms[..].map(form => refusal_in(post_form(script, form)))
      == ["409 2 rewritten pending", "409 3 rewritten pending", "422 4 bad_proof pending"]
    expect forks_of("audit") == []

    expect refusal_in(post_form(script, form_for(altered(9, at: 0), from: 0)))
      == "409 5 rewritten forked"
    for _ in 0..2 {
      expect standings_of("audit") == ["consistent", "forked", "pending", "pending", "forked"]
      expect forks_of("audit") == ["size 9, upload 2"]
      kill()
      start([])
    }
  })
}

test "the first pin settles the heads that were refused before it, by size and then root" {
  with_server(() => {
    script = new_publisher(sign_up("ann"), "audit")
    forms = [altered(6, at: 0), altered(5, at: 0), ["b"], ["a"], ["r0"]].map(records => Form {
      ..form_for(records, from: 0),
      segment: "",
    })

    for form in forms { expect post_form(script, form).status() == 422 }
    expect forks_of("audit") == []

    _ = post_form(script, form_for(numbered(5), from: 0))
    (lower, higher) = if forms[2].root < forms[3].root { (3, 4) } else { (4, 3) }
    expect forks_of("audit")
      == ["size 1, upload {lower}", "size 1, upload {higher}", "size 5, upload 2"]
  })
}

test "copies of one fork that arrive at once are listed once" {
  with_server(() => {
    script = pinned_publisher(sign_up("ann"))
    form = fork_form("x")
    _ = simulate(only: [], () => tasks.map_index(3, _ => post_form(script, form)))
    expect forks_of("audit") == ["size 5, upload 2"] and counts_of("audit") == (4, 3)
  })
}

test "an auditor pages through one log's forks" {
  with_server(() => {
    ann = sign_up("ann")
    (script, other) = (pinned_publisher(ann), pinned_publisher(ann, "audit2"))
    _ = post_form(other, fork_form("x", "audit2"))
    for first in ["x", "y", "z"] { _ = post_form(script, fork_form(first)) }
    first_page = anonymous().get("/logs/audit/forks?limit=2")
    expect first_page.int_at("forks.size") == 2
    last_page = anonymous().get("/logs/audit/forks?from={first_page.text_at("next")}")
    expect last_page.int_at("forks.0.number") == 3 and last_page.int_at("forks.size") == 1
    expect last_page.json_at("next") == "null"
    for list in ["forks", "uploads"] {
      expect anonymous().get("/logs/audit/{list}?limit=201").status() == 400
      expect anonymous().get("/logs/audit/{list}?from=junk").int_at("{list}.0.number") == 1
    }

    expect anonymous().get("/logs/audit/forks?from=&limit=3").json_at("next") == "null"
    expect anonymous().get("/logs/missing/forks").status() == 404
  })
}
