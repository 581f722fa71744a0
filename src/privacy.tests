// What a log with private segments gives away. Its heads and hashes depend on its records, so
// server/two_worlds can't be used. This compares two worlds with just those blanked out,
// and the times, which the simulation varies.
import codec
import sha256
import server/scenarios { anonymous, fill_in_path, served_routes, wait }
import ./scenes { Form, form_for, new_publisher, post_form, sign_up, with_server }

with scenarios

// Two accepted uploads, and then one that's refused for each reason. There are 7 records.
fn uploads_of(records: [Text]) -> List<Form> {
  honest = form_for(records, from: 5)
  [
    form_for(records[..3], from: 0),
    form_for(records[..5], from: 3),
    form_for(records[..3], from: 0),
    form_for(records.reversed(), from: 0),
    Form { ..honest, size: "8" },
    Form { ..honest, proof: "" },
    Form { ..honest, segment: "{records[6]}\n{records[5]}\n" },
  ]
}

// The hashes that README.md says anyone can see.
fn public_hashes(form: Form) -> List<Text> {
  var hashes: List<Text> = [form.root, form.signature, codec.hex(sha256.sha256(form.segment))]
  for hash in form.proof.split(',') {
    if not hash.is_empty() { hashes.push(hash) }
  }

  hashes
}

// Returns the reply to every GET, for a stranger, a member and another log's script.
fn seen_by_outsiders(records: [Text]) -> List<Text> {
  var seen = List<Text>()
  with_server(() => {
    (ann, bo) = (sign_up("ann"), sign_up("bo"))
    (script, forms) = (new_publisher(ann, "audit"), uploads_of(records))
    outsiders = [anonymous(), bo, new_publisher(bo, "other")]
    var statuses = List<Int>(), blanked = forms.flat_map(form => public_hashes(form))
    for at, form in forms {
      wait(1s)
      statuses.push(post_form(script, form).status())
      blanked.push(ann.get("/logs/audit/uploads/{at + 1}").text_at("received_at"))
    }

    expect statuses == [201, 201, 409, 409, 422, 422, 422]
    expect ann.get("/logs/audit/uploads/1/segment").contains(records[0])

    var paths: List<Text> = ["/logs/audit/uploads?only_rewinds=true", "/logs/audit/watch?after=0"]
    values = List.filled_by(forms.size, i => "{i + 1}") + ["audit"]
    for (method, pattern) in served_routes() {
      if method == "GET" { paths.append(fill_in_path(pattern, values)) }
    }

    for path in paths {
      for client in outsiders {
        reply = client.get(path)
        headers = reply.header_text.lines().filter(line => not line.starts_with("date:")).join("\n")
        var text = "{path} {reply.status()}\n{headers}\n{reply.body}"
        for at, value in blanked { text = text.replace(value, "<blank {at}>") }
        seen.push(text)
      }
    }
  })

  seen
}

test "outsiders learn only a private segment's hashes, its bytes and its count of records" {
  // Each segment has as many bytes in both worlds, though its records' lengths differ.
  first = seen_by_outsiders(["ann paid", "bo", "9", "cy left", "at 5", "it rained", "ok"])
  second = seen_by_outsiders(["1 2", "fire!", "\t;,", "ZZ", "yes, 1000", "", "no one came"])
  expect first.size == second.size and first.any(text => text.contains("<blank 0>"))
  for at, text in first { expect text == second[at] }
}
