import server/attachments { fake_file }
import ./consistency { Head }
import ./judging { Refusal }
import ./plain_tree { path_from, root_of }
import ./signer
import ./state { AuditLog }

type Few = Int where 0 <= it <= 4

// What a publisher sends next, starting from the records that are pinned.
type Step = append(Few) | forge(Few) | omit_proof | swap_segment | drop(Few) | alter(Few, Few)

fn upload_of(records: [Text], from: Int) -> Submission {
  head = Head { size: records.size, root: root_of(records) }
  Submission {
    head,
    signature: signer.sign_head("audit", head.size, head.root),
    path: path_from(from, records),
    leaves: records[from..].map(record => merkle.leaf_hash(record)),
  }
}

fn grown_by(records: [Text], count: Int) -> List<Text> {
  records + List.filled_by(count, i => "record {records.size + i}")
}

// Returns the upload for a step, and why it should be refused. `pinned` isn't empty.
fn plan(step: Step, pinned: [Text]) -> (Submission, Refusal?) {
  honest = upload_of(grown_by(pinned, 1), pinned.size)
  match step {
    :append(count) => (upload_of(grown_by(pinned, count), pinned.size), none)
    :forge(size) =>
      (Submission { ..honest, head: Head { ..honest.head, size, root: [0; 32] } }, :bad_signature)
    :omit_proof => (Submission { ..honest, path: [] }, :bad_proof)
    :swap_segment => (Submission { ..honest, leaves: [merkle.leaf_hash("other")] }, :bad_segment)
    :drop(count) => (upload_of(pinned[..max(pinned.size - 1 - count, 0)], 0), :shrunk)
    :alter(at, count) => {
      var forked = grown_by(pinned, count)
      forked[at % pinned.size] = "altered"
      (upload_of(forked, pinned.size), :rewritten)
    }
  }
}

test "the pin follows a plain list of the accepted records" (first: Few, steps: List<Step>) {
  var state = State {}, pinned = grown_by([], first + 1)
  state.logs.insert("audit", AuditLog { owner: "ann", public_key: signer.public_key() })
  _ = record(edit state, "audit", upload_of(pinned, 0), fake_file("first"), Moment.epoch())
  for at, step in steps {
    (sent, refusal) = plan(step, pinned)
    (number, upload) = record(edit state, "audit", sent, fake_file("{at}"), Moment.epoch())
    expect number == at + 2 and state.uploads.get(("audit", number)) == upload
    match refusal {
      some(reason) => expect upload.verdict == :refused(reason)
      none => expect upload.verdict is :accepted(_)
    }

    if step is :append(count) { pinned = grown_by(pinned, count) }
    expect state.logs.get("audit")?.pin?.head == Head { size: pinned.size, root: root_of(pinned) }
  }
}
