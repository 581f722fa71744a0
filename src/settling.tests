import tasks
import server/scenarios { anonymous, kill, start }
import ./scenes {
  Form, counts_of, early_fork, fork_form, forks_of, form_for, late_fork, new_publisher,
  pinned_publisher, post_form, short_records, sign_up, unsigned, with_server,
}

with scenarios

test "a larger head is a fork once a proof shows another root of the pinned size" {
  with_server(() => {
    script = pinned_publisher(sign_up("ann"))
    proved = form_for(early_fork(9), from: 5)
    expect post_form(script, unsigned(proved)).status() == 422
    expect post_form(script, form_for(early_fork(9), from: 0)).status() == 409
    expect forks_of("audit") == []

    shown = post_form(script, proved)
    expect post_form(script, proved).status() == 409
    expect post_form(script, form_for(short_records(10), from: 5)).status() == 201
    expect forks_of("audit") == ["size 9, upload 3"]
    page = anonymous().get("/logs/audit/forks")
    expect page.text_at("forks.0.root") == proved.root
    expect page.text_at("forks.0.signature") == proved.signature
    expect page.text_at("forks.0.found_at") == shown.text_at("upload.received_at")
  })
}

test "a fork whose proof is from a power of two is found when the pin reaches it" {
  with_server(() => {
    script = pinned_publisher(sign_up("ann"))
    expect post_form(script, form_for(short_records(8), from: 5)).status() == 201
    reply = post_form(script, form_for(early_fork(12), from: 8))
    expect reply.status() == 409 and reply.text_at("upload.reason") == "rewritten"
    expect forks_of("audit") == []

    kill()
    start([])
    expect post_form(script, form_for(short_records(12), from: 8)).status() == 201
    expect forks_of("audit") == ["size 12, upload 3"]
  })
}

test "the first pin settles the heads that were refused before it, by size and then root" {
  with_server(() => {
    script = new_publisher(sign_up("ann"), "audit")
    forms = [early_fork(6), early_fork(5), ["b"], ["a"], ["r0"]].map(records => Form {
      ..form_for(records, from: 0),
      segment: "",
    })

    for form in forms { expect post_form(script, form).status() == 422 }
    expect forks_of("audit") == []

    _ = post_form(script, form_for(short_records(5), from: 0))
    (lower, higher) = if forms[2].root < forms[3].root { (3, 4) } else { (4, 3) }
    expect forks_of("audit")
      == ["size 1, upload {lower}", "size 1, upload {higher}", "size 5, upload 2"]
  })
}

test "copies of one fork that arrive at once are listed once" {
  with_server(() => {
    script = pinned_publisher(sign_up("ann"))
    form = fork_form("x")
    _ = simulate(only: [], () => tasks.map_index(3, _ => post_form(script, form)))
    expect forks_of("audit") == ["size 5, upload 2"] and counts_of("audit") == (4, 3)
  })
}

test "an auditor pages through one log's forks" {
  with_server(() => {
    ann = sign_up("ann")
    (script, other) = (pinned_publisher(ann), pinned_publisher(ann, "audit2"))
    _ = post_form(other, fork_form("x", "audit2"))
    for first in ["x", "y", "z"] { _ = post_form(script, fork_form(first)) }
    first_page = anonymous().get("/logs/audit/forks?limit=2")
    expect first_page.int_at("forks.size") == 2
    last_page = anonymous().get("/logs/audit/forks?from={first_page.text_at("next")}")
    expect last_page.int_at("forks.0.number") == 3 and last_page.int_at("forks.size") == 1
    expect last_page.json_at("next") == "null"
    expect anonymous().get("/logs/audit/forks?limit=201").status() == 400
    expect anonymous().get("/logs/missing/forks").status() == 404
  })
}
