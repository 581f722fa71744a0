import server/scenarios { OpenStream, anonymous, kill, start }
import ./plain_tree { altered, numbered }
import ./scenes { form_for, new_publisher, post_form, sign_up, with_server }

with scenarios

// This listens for less than a heartbeat, so it only hears what a save has set off.
fn sizes_heard(stream: OpenStream) -> List<Int> {
  stream.read_for(2s).map(event => event.int_at("size"))
}

test "a watcher hears each new head of its log, and nothing else" {
  with_server(() => {
    ann = sign_up("ann")
    (script, other) = (new_publisher(ann, "audit"), new_publisher(ann, "other"))
    stream = anonymous().stream("/logs/audit/watch")
    expect sizes_heard(stream) == []
    _ = post_form(script, form_for(numbered(3), from: 0))
    expect stream.next(2s).body == anonymous().get("/logs/audit/head").body

    // A repeat of the pinned head is accepted, but isn't news.
    expect post_form(script, form_for(numbered(3), from: 0)).status() == 201
    expect post_form(script, form_for(altered(9, at: 0), from: 3)).status() == 409
    for size in 1..20 {
      _ = post_form(other, form_for(numbered(size), size - 1, log: "other"))
    }

    expect sizes_heard(stream) == []

    _ = post_form(script, form_for(numbered(4), from: 3))
    _ = post_form(script, form_for(numbered(8), from: 4))
    expect sizes_heard(stream) == [4, 8]
  })
}

test "a new watcher starts at the pinned head, and one who resumes misses none" {
  with_server(() => {
    script = new_publisher(sign_up("ann"), "audit")
    last_size = batch_size + 5
    for size in 1..=last_size {
      _ = post_form(script, form_for(numbered(size), from: size - 1))
    }

    kill()
    start([])
    expect sizes_heard(anonymous().stream("/logs/audit/watch")) == [last_size]
    resumed = anonymous().with_header("last-event-id", "2").stream("/logs/audit/watch")
    expect sizes_heard(resumed) == List.filled_by(last_size - 2, i => i + 3)
  })
}

test "an unknown log or a bad position can't be watched" {
  with_server(() => {
    _ = new_publisher(sign_up("ann"), "audit")
    expect anonymous().get("/logs/missing/watch").status() == 404
    for id in ["x", "-1", "9223372036854775807"] {
      expect anonymous().with_header("last-event-id", id).get("/logs/audit/watch").status() == 400
    }
  })
}
