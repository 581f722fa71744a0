import tasks
import server/scenarios { Reply, anonymous, kill, start, wait }
import ./plain_tree { altered, numbered }
import ./scenes { form_for, new_publisher, post_form, sign_up, with_server }

with scenarios

fn poll(query: Str) -> Reply { anonymous().get("/logs/audit/watch?{query}") }

fn sizes_in(news: Reply) -> List<Int> {
  List.filled_by(news.int_at("heads.size"), at => news.int_at("heads.{at}.size"))
}

test "a watcher hears of the first head as soon as it's pinned" {
  with_server(() => {
    script = new_publisher(sign_up("ann"), "audit")
    began = Clock.now()
    (news, _) = tasks.all(
      () => poll(""),
      () => {
        wait(5s)
        post_form(script, form_for(numbered(3), from: 0))
      },
    )

    expect Clock.now() - began < 5.5s and sizes_in(news) == [3]
    expect news.json_at("heads.0") == anonymous().get("/logs/audit/head").body
  })
}

test "a repeated head, a refusal and another log's head aren't news" {
  with_server(() => {
    ann = sign_up("ann")
    (script, other) = (new_publisher(ann, "audit"), new_publisher(ann, "other"))
    _ = post_form(script, form_for(numbered(3), from: 0))
    expect sizes_in(poll("after=3")) == []
    (news, _) = tasks.all(
      () => poll("after=3"),
      () => {
        expect post_form(script, form_for(numbered(3), from: 0)).status() == 201
        expect post_form(script, form_for(altered(9, at: 0), from: 3)).status() == 409
        for size in 1..20 {
          _ = post_form(other, form_for(numbered(size), size - 1, log: "other"))
        }

        wait(2s)
        post_form(script, form_for(numbered(4), from: 3))
      },
    )

    expect sizes_in(news) == [4]
  })
}

test "a new watcher starts at the pinned head, and one who's behind misses none" {
  with_server(() => {
    script = new_publisher(sign_up("ann"), "audit")
    for size in 1..=105 {
      _ = post_form(script, form_for(numbered(size), from: size - 1))
    }

    kill()
    start([])
    expect sizes_in(poll("")) == [105]
    expect sizes_in(poll("after=2")) == List.filled_by(100, i => i + 3)
    expect sizes_in(poll("after=102")) == [103, 104, 105]
  })
}

test "an unknown log or a bad position can't be watched" {
  with_server(() => {
    _ = new_publisher(sign_up("ann"), "audit")
    expect anonymous().get("/logs/missing/watch").status() == 404
    for size in ["x", "-1", "9223372036854775807"] { expect poll("after={size}").status() == 400 }
  })
}
