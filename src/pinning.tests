import server/attachments { fake_file }
import ./consistency { Head }
import ./judging { Refusal }
import ./plain_tree { path_from }
import ./samples { altered, hashed, head_of, numbered, upload_of }
import ./signer
import ./state { AuditLog }

type Few = Int where 0 <= it <= 4

// What a publisher sends next, starting from the records that are pinned.
type Step = append(Few) | forge(Few) | omit_proof | swap_segment | drop(Few) | alter(Few, Few)

fn grown_by(pinned: [Text], count: Int) -> List<Text> { numbered(pinned.size + count) }

// Returns the upload for a step, and why it should be refused. `pinned` isn't empty.
fn plan(step: Step, pinned: [Text]) -> (Submission, Refusal?) {
  honest = upload_of(grown_by(pinned, 1), pinned.size)
  match step {
    :append(count) => (upload_of(grown_by(pinned, count), pinned.size), none)
    :forge(size) =>
      (Submission { ..honest, head: Head { ..honest.head, size, root: [0; 32] } }, :bad_signature)
    :omit_proof => (Submission { ..honest, path: [] }, :bad_proof)
    :swap_segment => (Submission { ..honest, leaves: hashed(["other"]) }, :bad_segment)
    :drop(count) => (upload_of(pinned[..max(pinned.size - 1 - count, 0)], 0), :shrunk)
    :alter(at, count) =>
      (upload_of(altered(pinned.size + count, at % pinned.size), pinned.size), :rewritten)
  }
}

// What a plain history says of a record.
data Entry { head: Head, refusal: Refusal?, is_old_news: Bool }

// Takes the steps, and compares each with a plain history and a plain list of the pinned records.
fn expect_plain_results(first: Few, steps: [Step]) {
  var state = State(), pinned = numbered(first + 1)
  state.logs.insert("audit", AuditLog { owner: "ann", public_key: signer.public_key() })
  opening = upload_of(pinned, 0)
  _ = record(edit state, "audit", opening, fake_file("first"), none, Moment.epoch())
  var history: List<Entry> = [Entry { head: opening.head, refusal: none, is_old_news: false }]
  for at, step in steps {
    (sent, refusal) = plan(step, pinned)
    moves_pin = step is :append(count) and count > 0
    was_signed = history.any(entry => entry.head == sent.head and entry.refusal != :bad_signature)
    is_old_news = not moves_pin and (refusal == :bad_signature or was_signed)
    alike = history.count(entry => entry.is_old_news and entry.refusal == refusal)

    pinned_prefix = head_of(pinned.first_items(sent.head.size))
    (attempt, upload) =
      record(edit state, "audit", sent, fake_file("{at}"), none, Moment.epoch(), pinned_prefix)
    expect upload.refusal() == refusal
    if not is_old_news or alike < 100 {
      history.push(Entry { head: sent.head, refusal, is_old_news })
      expect attempt == :decided(:recorded(history.size))
      expect state.uploads.get(("audit", history.size)) == upload
    } else if refusal is some(reason) {
      expect attempt == :decided(:dropped(reason))
    } else {
      expect attempt is :decided(:repeats_pin(number, _))
        and history.find_where(entry => entry.head == sent.head and entry.refusal is none)
          == number - 1
    }

    if step is :append(count) { pinned = grown_by(pinned, count) }
    expect state.logs.get("audit")?.pin?.head == head_of(pinned)
    expect state.uploads.size() == history.size
  }

  // A restart finds the same counts.
  recounted = state.count_old_news().by_log.get("audit") else Map()
  expect recounted == state.old_news.all().to_map()
}

test "the pin and the history follow plain lists" (first: Few, steps: List<Step>) {
  expect_plain_results(first, steps)
}

test "each outcome has its own allowance, which a new pin doesn't renew" {
  set_time_limit(2m)
  round: List<Step> = [:append(0), :forge(1), :omit_proof, :swap_segment, :drop(0), :alter(0, 0)]
  steps = List.filled(103, round).join([]) + [:append(2)] + round + round
  expect_plain_results(4, steps)
}

type Name = audit | audit2

// An honest upload, whose segment repeats what the log's last few accepted uploads brought.
data Append { log: Name, repeated_uploads: Few, count: Few }

test "a segment is added to its own log's leaves, wherever it starts" (appends: List<Append>) {
  var state = State(), sizes = List.filled(2, List.filled(1, 0))
  for log in Name.all {
    state.logs.insert(log.name, AuditLog { owner: "ann", public_key: signer.public_key() })
  }

  for at, append in appends {
    name = append.log.name
    edit pinned_sizes = sizes[Int(append.log)]
    pinned = pinned_sizes[pinned_sizes.size - 1]
    start = pinned_sizes[max(pinned_sizes.size - 1 - append.repeated_uploads, 0)]
    records = List.filled_by(pinned + append.count, i => "{name}'s record {i}")
    sent = Submission { ..upload_of(records, start, name), path: path_from(pinned, records) }
    (_, upload) = record(edit state, name, sent, fake_file("{at}"), none, Moment.epoch())
    expect upload.verdict == :accepted(Frontier.empty().extended(hashed(records)))
    pinned_sizes.push(records.size)
  }
}
