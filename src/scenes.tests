// What the scenario tests share: the real server, and the people who call it.
import codec
import json
import multipart
import server/scenarios { Reply, TestClient, anonymous, as_user }
import ./main
import ./plain_tree { path_from, root_of }
import ./samples { altered, numbered }
import ./signer { KeyPair }

pub fn with_server(scene: fn()) { scenarios.run(main.main, scene) }

pub fn sign_up(name: Str) -> TestClient {
  as_user(name).with_login(anonymous().post("/join", "name={name}&password={name}+password", :form))
}

fn new_log(name: Str, public_key: Str) -> json.Writer {
  json.object().put("name", name).put("public_key", public_key)
}

pub fn add_log(owner: TestClient, name: Str, public_key: Str) -> Reply {
  owner.post("/logs", new_log(name, public_key).finish())
}

pub fn add_key(owner: TestClient, log_name: Str) -> Reply {
  body = json.object().put("label", "script").put("password", "{owner.name} password").finish()
  owner.post("/logs/{log_name}/keys", body)
}

// Asks to replace a log's public key, with the client's own password.
pub fn set_key(client: TestClient, public_key: Str, log: Str = "audit") -> Reply {
  body = json.object().put("public_key", public_key).put("password", "{client.name} password")
  client.put("/logs/{log}/public_key", body.finish())
}

// A script that signs in with the key in this reply.
pub fn script_with(key: Reply) -> TestClient {
  as_user("script").with_header("authorization", "Bearer {key.text_at("key")}")
}

pub fn public_key() -> Text { codec.hex(signer.public_key()) }

// Registers a log, and returns a script that has its key.
pub fn new_publisher(owner: TestClient, log_name: Str) -> TestClient {
  expect add_log(owner, log_name, public_key()).status() == 201
  script_with(add_key(owner, log_name))
}

// The same, for a log with public segments.
pub fn open_publisher(owner: TestClient, log_name: Str) -> TestClient {
  body = new_log(log_name, public_key()).put("public_segments", true)
  expect owner.post("/logs", body.finish()).status() == 201
  script_with(add_key(owner, log_name))
}

pub data Form { log: Text, size: Text, root: Text, signature: Text, proof: Text, segment: Text }

// A signed upload of these records, whose segment and proof both start at `from`.
pub fn form_for(records: [Text], from: Int, log: Str = "audit", by: KeyPair = :a) -> Form {
  root = root_of(records)
  Form {
    log,
    size: "{records.size}",
    root: codec.hex(root),
    signature: codec.hex(signer.sign_head(log, records.size, root, by)),
    proof: path_from(from, records).map(hash => codec.hex(hash)).join(","),
    segment: records[from..].map(record => "{record}\n").join(""),
  }
}

pub fn post_form(script: TestClient, form: Form) -> Reply {
  encoded = multipart.encode([
    :field("size", form.size),
    :field("root", form.root),
    :field("signature", form.signature),
    :field("proof", form.proof),
    :file("segment", "segment.log", "text/plain", form.segment),
  ]) catch e {
    panic("the form can't be encoded: {e}")
  }

  script.with_header("content-type", encoded.content_type)
    .call_with_bytes("POST", "/logs/{form.log}/uploads", encoded.body)
}

pub fn check_body(form: Form) -> Text {
  "\{\"size\":{form.size},\"root\":\"{form.root}\",\"signature\":\"{form.signature}\"}"
}

// Checks the form's signed head, without signing in.
pub fn check_head(form: Form) -> Reply {
  anonymous().post("/logs/{form.log}/checks", check_body(form))
}

pub fn is_pinned_at(records: [Text]) -> Bool {
  head = anonymous().get("/logs/audit/head")
  head.int_at("size") == records.size and head.text_at("root") == codec.hex(root_of(records))
}

// Registers a log and pins it at five numbered records, as its upload 1.
pub fn pinned_publisher(owner: TestClient, log: Str = "audit") -> TestClient {
  script = new_publisher(owner, log)
  expect post_form(script, form_for(numbered(5), from: 0, log)).status() == 201
  script
}

// A signed tree of size 5 with another first record, sent whole.
pub fn fork_form(first_record: Str, log: Str = "audit") -> Form {
  form_for(altered(5, at: 0, to: first_record), from: 0, log)
}

pub fn unsigned(form: Form) -> Form { Form { ..form, signature: "00".repeat(64) } }

// A log's counts of uploads and of rewinds.
pub fn counts_of(log: Str) -> (Int, Int) {
  shown = anonymous().get("/logs/{log}")
  (shown.int_at("uploads"), shown.int_at("rewinds"))
}

// Each of a log's forks in order, as its size and its upload.
pub fn forks_of(log: Str) -> List<Text> {
  page = anonymous().get("/logs/{log}/forks?limit=200")
  expect page.int_at("forks.size") == anonymous().get("/logs/{log}").int_at("forks")
  List.filled_by(page.int_at("forks.size"), at => {
    expect page.int_at("forks.{at}.number") == at + 1
    "size {page.int_at("forks.{at}.size")}, upload {page.json_at("forks.{at}.upload")}"
  })
}

// The standing of each of a log's uploads, in order.
pub fn standings_of(log: Str) -> List<Text> {
  page = anonymous().get("/logs/{log}/uploads?limit=200")
  List.filled_by(
    page.int_at("uploads.size"),
    at => page.json_at("uploads.{at}.standing").replace("\"", ""),
  )
}
