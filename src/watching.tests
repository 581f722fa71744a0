import tasks
import server/scenarios { Reply, anonymous, kill, start, wait }
import ./samples { altered, numbered }
import ./scenes {
  Form, counts_of, fork_form, forks_of, form_for, new_publisher, pinned_publisher, post_form,
  sign_up, standings_of, with_server,
}

with scenarios

fn poll(query: Str) -> Reply { anonymous().get("/logs/audit/watch?{query}") }

fn sizes_in(news: Reply) -> List<Int> {
  List.filled_by(news.int_at("heads.size"), at => news.int_at("heads.{at}.size"))
}

test "a watcher hears of the first head as soon as it's pinned" {
  with_server(() => {
    script = new_publisher(sign_up("ann"), "audit")
    began = Clock.now()
    (news, _) = tasks.all(
      () => poll(""),
      () => {
        wait(5s)
        post_form(script, form_for(numbered(3), from: 0))
      },
    )

    expect Clock.now() - began < 5.5s and sizes_in(news) == [3]
    expect news.json_at("heads.0") == anonymous().get("/logs/audit/head").body
  })
}

test "a repeated head, a refusal and another log's head aren't news" {
  with_server(() => {
    ann = sign_up("ann")
    (script, other) = (new_publisher(ann, "audit"), new_publisher(ann, "other"))
    _ = post_form(script, form_for(numbered(3), from: 0))
    expect sizes_in(poll("after=3")) == []
    (news, _) = tasks.all(
      () => poll("after=3"),
      () => {
        expect post_form(script, form_for(numbered(3), from: 0)).status() == 201
        expect post_form(script, form_for(altered(9, at: 0), from: 3)).status() == 409
        for size in 1..20 {
          _ = post_form(other, form_for(numbered(size), size - 1, log: "other"))
        }

        wait(2s)
        post_form(script, form_for(numbered(4), from: 3))
      },
    )

    expect sizes_in(news) == [4]
  })
}

test "a new watcher starts at the pinned head, and one who's behind misses none" {
  with_server(() => {
    script = new_publisher(sign_up("ann"), "audit")
    for size in 1..=105 {
      _ = post_form(script, form_for(numbered(size), from: size - 1))
    }

    kill()
    start([])
    expect sizes_in(poll("")) == [105]
    expect sizes_in(poll("after=2")) == List.filled_by(100, i => i + 3)
    expect sizes_in(poll("after=102")) == [103, 104, 105]
  })
}

test "an unknown log or a bad position can't be watched" {
  with_server(() => {
    _ = new_publisher(sign_up("ann"), "audit")
    expect anonymous().get("/logs/missing/watch").status() == 404
    for size in ["x", "-1", "9223372036854775807"] {
      expect poll("after={size}").status() == 400 and poll("forks_after={size}").status() == 400
    }
  })
}

test "a watcher hears of the forks that a new pin shows, even if it knows that head" {
  with_server(() => {
    script = pinned_publisher(sign_up("ann"))
    for at, size in [10, 8, 7] {
      reply = post_form(script, Form { ..form_for(altered(size, at: 7), from: 5), segment: "" })
      expect reply.status() == 422 and reply.text_at("error") == "bad_segment"
      expect reply.int_at("upload.number") == at + 2
        and reply.text_at("upload.standing") == "pending"
    }

    began = Clock.now()
    (news, reply) = tasks.all(
      () => poll("after=12&forks_after=0"),
      () => {
        wait(5s)
        post_form(script, form_for(numbered(12), from: 5))
      },
    )

    expect reply.status() == 201 and Clock.now() - began < 5.5s and sizes_in(news) == []
    expect news.json_at("forks") == anonymous().get("/logs/audit/forks").json_at("forks")
    expect forks_of("audit") == ["size 8, upload 3", "size 10, upload 2"]
    expect standings_of("audit")[3] == "consistent" and counts_of("audit") == (5, 0)
  })
}

test "only a watcher who asks is told of forks, 100 at a time" {
  with_server(() => {
    ann = sign_up("ann")
    (script, other) = (pinned_publisher(ann), pinned_publisher(ann, "audit2"))
    _ = post_form(other, fork_form("x", "audit2"))
    for n in 1..=102 { _ = post_form(script, fork_form("fork {n}")) }
    first = poll("after=5&forks_after=1")
    expect first.int_at("forks.size") == 100 and first.int_at("forks.0.number") == 2
    rest = poll("forks_after=101")
    expect rest.int_at("forks.size") == 1 and sizes_in(rest) == [5]

    for (query, body) in [("", `{"heads":[]}`), ("&forks_after=102", `{"heads":[],"forks":[]}`)] {
      began = Clock.now()
      expect poll("after=5{query}").body == body and Clock.now() - began >= 25s
    }
  })
}
