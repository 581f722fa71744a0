// What the scenario tests share: the real server, and the people who call it.
import json
import server/scenarios { Reply, TestClient, anonymous, as_user }
import ./main

pub fn with_server(scene: fn()) { scenarios.run(main.main, scene) }

pub fn sign_up(name: Str) -> TestClient {
  as_user(name).with_login(anonymous().post("/join", "name={name}&password={name}+password", :form))
}

pub fn add_log(owner: TestClient, name: Str, public_key: Str) -> Reply {
  owner.post("/logs", json.object().put("name", name).put("public_key", public_key).finish())
}

pub fn add_key(owner: TestClient, log_name: Str) -> Reply {
  body = json.object().put("label", "script").put("password", "{owner.name} password").finish()
  owner.post("/logs/{log_name}/keys", body)
}

// A script that signs in with the key in this reply.
pub fn script_with(key: Reply) -> TestClient {
  as_user("script").with_header("authorization", "Bearer {key.text_at("key")}")
}
