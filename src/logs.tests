import tasks
import server/scenarios { anonymous, kill, start }
import ./scenes { add_log, sign_up, with_server }

with scenarios

const key = "3d4017c3e843895a92b70aa74d1b7ebc9c982ccf2ec4968cc0cd55f12af4660c"

test "anyone can look up a registered log, even after a crash" {
  with_server(() => {
    expect add_log(anonymous(), "audit", key).status() == 401
    expect anonymous().get("/logs/audit").status() == 404
    expect add_log(sign_up("ann"), "audit", key).status() == 201
    kill()
    start([])
    expect anonymous().get("/logs/audit").text_at("public_key") == key
  })
}

test "a bad name or key is refused" {
  with_server(() => {
    ann = sign_up("ann")
    for name in ["", "Audit", "a/b", "a\n1", "..", "é", "a".repeat(101)] {
      expect add_log(ann, name, key).text_at("field") == "name"
    }

    for bad_key in [key[2..], "00".repeat(32)] {
      expect add_log(ann, "audit", bad_key).text_at("field") == "public_key"
    }

    expect add_log(ann, "example.com_log-1".pad_end(100, 'a'), key).status() == 201
  })
}

test "when two members want one name, only one gets it" {
  with_server(() => {
    owners = [sign_up("ann"), sign_up("bo")]
    statuses = simulate(only: [], () => {
      tasks.map_index(2, i => add_log(owners[i], "audit", key).status())
    })

    expect statuses.sorted() == [201, 409]
  })
}

test "a member has at most 100 logs" {
  with_server(() => {
    ann = sign_up("ann")
    for i in 0..100 { expect add_log(ann, "log-{i}", key).status() == 201 }
    expect add_log(ann, "more", key).text_at("error") == "too_many_logs"
    expect add_log(sign_up("bo"), "more", key).status() == 201
  })
}

test "logs are listed by name, a page at a time" {
  with_server(() => {
    ann = sign_up("ann")
    for name in ["c", "a", "b"] { _ = add_log(ann, name, key) }
    first = anonymous().get("/logs?limit=2")
    expect first.text_at("logs.0.name") == "a" and first.text_at("logs.1.name") == "b"
    second = anonymous().get("/logs?limit=2&from={first.text_at("next")}")
    expect second.text_at("logs.0.name") == "c" and second.json_at("next") == "null"
  })
}
