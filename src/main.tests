// The whole server, under races, faults and generated requests.
import tasks
import server/access_test { Customer }
import server/request_search
import server/scenarios { anonymous, count_files_containing, kill, start, wait }
import ./samples { altered, numbered }
import ./scenes {
  add_key, add_log, check_body, form_for, is_pinned_at, new_publisher, post_form, public_key,
  script_with, set_key, sign_up, with_server,
}
import ./signer { KeyPair }

with scenarios

test "of two forks that race to extend a pin, one is accepted and the other is a rewind" {
  with_server(() => {
    script = new_publisher(sign_up("ann"), "audit")
    _ = post_form(script, form_for(numbered(3), from: 0))
    forks = [numbered(5), altered(5, at: 4)]
    forms = forks.map(records => form_for(records, from: 3))
    statuses =
      simulate(only: [], () => tasks.map_index(2, i => post_form(script, forms[i]).status()))
    expect statuses.sorted() == [201, 409]
    expect is_pinned_at(forks[if statuses[0] == 201 { 0 } else { 1 }])
    expect anonymous().get("/logs/audit").int_at("rewinds") == 1
  })
}

test "two copies of one upload that race are both accepted, and pin it once" {
  with_server(() => {
    script = new_publisher(sign_up("ann"), "audit")
    _ = post_form(script, form_for(numbered(3), from: 0))
    form = form_for(numbered(5), from: 3)
    statuses = simulate(only: [], () => tasks.map_index(2, _ => post_form(script, form).status()))
    expect statuses == [201, 201]
    expect anonymous().get("/logs/audit/head").int_at("upload") == 2
  })
}

test "whatever fails, an answered upload is kept with its segment, and a retry is no rewind" {
  set_time_limit(5m)
  with_server(() => {
    ann = sign_up("ann")
    script = new_publisher(ann, "audit")
    _ = post_form(script, form_for(numbered(3), from: 0))
    (honest, forked) = (form_for(numbered(5), from: 3), form_for(altered(6, at: 0), from: 0))
    (accepted, refused) = simulate(() => (post_form(script, honest), post_form(script, forked)))
    if accepted.end is :status(201) { expect is_pinned_at(numbered(5)) }
    if refused.end is :status(409) { expect anonymous().get("/logs/audit").int_at("rewinds") == 1 }

    expect post_form(script, honest).status() == 201 and is_pinned_at(numbered(5))
    history = anonymous().get("/logs/audit/uploads")
    for at in 1..history.int_at("uploads.size") {
      is_rewind = history.json_at("uploads.{at}.rewind") == "true"
      sent = if is_rewind { forked } else { honest }
      expect history.text_at("uploads.{at}.root") == sent.root
      expect ann.get("/logs/audit/uploads/{at + 1}/segment").body == sent.segment
    }

    expect_no_stray_segment()
  })
}

// Without `sync_unfinished_marks`, this power cut leaves the second segment with no record.
test "a power cut during two slow uploads leaves no stray segment" {
  with_server(() => {
    script = new_publisher(sign_up("ann"), "audit")
    _ = post_form(script, form_for(numbered(3), from: 0))
    (honest, forked) = (form_for(numbered(5), from: 3), form_for(altered(6, at: 0), from: 0))
    _ = simulate(
      replay: "random_fault(step, 1), random_fault(step, 2), random_fault(step, 9), random_fault(step, 10), order(3325060000), dice(831265)",
      () => (post_form(script, honest), post_form(script, forked)),
    )

    _ = post_form(script, honest)
    expect_no_stray_segment()
  })
}

// Each altered segment on the disk is a recorded rewind's. Those are counted after a restart, since
// an upload whose client was cut off may still be saving.
fn expect_no_stray_segment() {
  kill()
  start([])
  wait(1m)
  expect count_files_containing("x\nr1\nr2") == anonymous().get("/logs/audit").int_at("rewinds")
}

fn set_up_customer(name: Str) -> Customer {
  owner = sign_up(name)
  script = new_publisher(owner, name)

  // Nothing is pinned yet, so the search can list this head by checking it again later.
  hidden = form_for(["{name} hid this"], from: 0, log: name)
  _ = owner.post("/logs/{name}/checks", check_body(hidden))
  _ = post_form(script, form_for(["{name} wrote this"], from: 0, log: name))
  _ = post_form(script, form_for(["{name} rewrote this"], from: 0, log: name))

  // Only a log with no pin can have its key replaced.
  _ = add_log(owner, "{name}-new", public_key())
  _ = set_key(owner, KeyPair.b.point, "{name}-new")

  key = add_key(owner, name)
  revocation = owner.new_request("DELETE", "/logs/{name}/keys/{key.text_at("id")}", "")
  Customer { people: [owner, script], leavers: [(script_with(key), revocation)] }
}

test "each route keeps publishers apart, except in what auditors may see" {
  set_time_limit(5m)
  access_test.run(with_server, set_up_customer, [
    :shared("GET /logs"),
    :shared("GET /logs/:name"),
    :shared("GET /logs/:name/head"),
    :shared("GET /logs/:name/watch"),
    :shared("GET /logs/:name/uploads"),
    :shared("GET /logs/:name/uploads/:number"),
    :shared("GET /logs/:name/forks"),
    :shared("POST /logs/:name/checks"),
    :untested("POST /logs"),  // A name only works once, so logs.tests covers this.
  ])
}

test "no sequence of requests breaks a rule" (seed: request_search.Seed) {
  request_search.run(with_server, seed, set_up_customer)
}
