import server/scenarios { TestClient, anonymous, count_writes_containing }
import ./scenes { add_key, add_log, public_key, script_with, sign_up, with_server }

with scenarios

fn owner_of(log_name: Str, name: Str) -> TestClient {
  owner = sign_up(name)
  expect add_log(owner, log_name, public_key()).status() == 201
  owner
}

test "an owner creates, lists and revokes a key, whose text is only shown once" {
  with_server(() => {
    ann = owner_of("audit", "ann")
    key = add_key(ann, "audit")
    listed = ann.get("/logs/audit/keys")
    expect listed.text_at("keys.0.id") == key.text_at("id")
    expect not listed.contains(key.text_at("key"))
    expect count_writes_containing(key.text_at("key")) == 0

    expect ann.delete("/logs/audit/keys/{key.text_at("id")}").status() == 204
    expect ann.get("/logs/audit/keys").int_at("keys.size") == 0
  })
}

test "creating a key takes the owner's password" {
  with_server(() => {
    ann = owner_of("audit", "ann")
    expect ann.post("/logs/audit/keys", `{"label":"a","password":"a wrong guess"}`).status() == 403
    expect add_key(ann, "missing").status() == 404
  })
}

test "nobody else manages a log's keys, not even its script" {
  with_server(() => {
    (ann, bo) = (owner_of("audit", "ann"), owner_of("other", "bo"))
    key = add_key(ann, "audit")
    id = key.text_at("id")
    for (client, status) in [(bo, 403), (script_with(key), 401), (anonymous(), 401)] {
      expect add_key(client, "audit").status() == status
      expect client.get("/logs/audit/keys").status() == status
      expect client.delete("/logs/audit/keys/{id}").status() == status
    }

    expect bo.delete("/logs/other/keys/{id}").status() == 404
    expect ann.get("/logs/audit/keys").int_at("keys.size") == 1
  })
}
