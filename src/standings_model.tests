// Compares the server with a plain reading of README.md's rules for standings, forks, checks and
// replacing a key.
import codec
import server/scenarios { TestClient, anonymous, kill, start }
import ./plain_tree { root_of }
import ./samples { altered, numbered }
import ./scenes {
  Form, check_head, forks_of, form_for, new_publisher, post_form, set_key, sign_up, standings_of,
  unsigned, with_server,
}
import ./signer { KeyPair }

with scenarios

type Count = Int where 0 <= it <= 13
type Writer = honest | early | late

// How an upload is made. All but the last two start at the pinned size, and `mixed` has the segment
// of a writer who may not be the one that signed.
type Way = whole | empty | forged | by_other_key | from(Count) | mixed(Count, Writer)
type Step = send(Writer, Count, Way) | grow(Writer) | check(Writer, Count) | set(KeyPair) | restart

fn Writer.records(self, count: Int) -> List<Text> {
  match self {
    :honest => numbered(count)
    :early => altered(count, at: 0)
    :late => altered(count, at: 7)
  }
}

// A head is given by its records. `is_disproved` is whether this record's proof or its segment
// showed a fork.
data PlainUpload { records: List<Text>, is_signed: Bool, is_disproved: Bool }
data PlainFork { records: List<Text>, upload: Int? }

// None of these runs gets near an allowance, a quota or the limit on checks.
data PlainLog {
  key: KeyPair = :a,
  pinned: List<Text>? = none,
  pinned_sizes: List<Int> = [],
  uploads: List<PlainUpload> = [],
  forks: List<PlainFork> = [],
}

fn PlainLog.standing(self, records: [Text]) -> Str {
  pinned = @pinned else return "pending"
  if records.size <= pinned.size {
    return if pinned[..records.size] == records { "consistent" } else { "forked" }
  }

  is_shown = @uploads.any(it => it.records == records and it.is_signed and it.is_disproved)
  if is_shown { "forked" } else { "pending" }
}

fn PlainLog.fork_number(self, records: [Text]) -> Int? {
  @forks.find_where(fork => fork.records == records).map(at => at + 1)
}

fn PlainLog.send(edit self, script: TestClient, records: [Text], way: Way) {
  pinned = @pinned else List<Text>()
  from = min(if way is :from(count) | :mixed(count, _) { count } else { pinned.size }, records.size)
  other_key: KeyPair = if @key == :a { :b } else { :a }
  form = form_for(records, from, by: if way == :by_other_key { other_key } else { @key })
  sent = match way {
    :whole | :by_other_key | :from(_) => form
    :empty => Form { ..form, segment: "" }
    :forged => unsigned(form)
    :mixed(_, writer) => Form {
      ..form,
      segment: form_for(writer.records(records.size), from).segment,
    }
  }

  reply = post_form(script, sent)

  is_larger_rewrite = pinned.size < records.size and records[..pinned.size] != pinned
  proof_shows_it = from == pinned.size and not from.is_power_of_two()
  segment_shows_it = sent.segment == form.segment
    and (from == 0 or (@pinned_sizes.has(from) and records[..from] == pinned[..from]))
  is_disproved = is_larger_rewrite and (proof_shows_it or segment_shows_it)
  is_signed = way is not :forged | :by_other_key
  @uploads.push(PlainUpload { records, is_signed, is_disproved })
  if reply.status() == 201 {
    @pinned = copy records
    @pinned_sizes.push(records.size)
  }

  var found = List<PlainFork>()
  for at, upload in @uploads {
    is_listed = (@forks + found).any(fork => fork.records == upload.records)
    if upload.is_signed and @standing(upload.records) == "forked" and not is_listed {
      found.push(PlainFork { records: upload.records, upload: at + 1 })
    }
  }

  @forks.append(found.sorted_by(fork => (fork.records.size, codec.hex(root_of(fork.records)))))
}

fn PlainLog.check(edit self, records: [Text]) {
  if @standing(records) == "forked" and @fork_number(records) is none {
    @forks.push(PlainFork { records, upload: none })
  }

  reply = check_head(form_for(records, from: 0, by: @key))
  expect reply.text_at("standing") == @standing(records)
  expect reply.json_at("fork") == or_null(@fork_number(records))
}

fn PlainLog.set(edit self, owner: TestClient, key: KeyPair) {
  is_in_use = @pinned is not none or @uploads.any(it => it.is_signed)
  expect set_key(owner, key.point).status() == if is_in_use { 409 } else { 200 }
  if not is_in_use { @key = key }
  expect anonymous().get("/logs/audit").text_at("public_key") == @key.point
}

fn or_null(number: Int?) -> Text {
  if number is some(n) { "{n}" } else { "null" }
}

type FewSteps = List<Step> where it.size <= 16

// Takes the steps, and returns how many forks the log ends with.
fn expect_plain_results(steps: [Step]) -> Int {
  var log = PlainLog {}
  with_server(() => {
    ann = sign_up("ann")
    script = new_publisher(ann, "audit")
    for step in steps {
      match step {
        :send(writer, count, way) => log.send(script, writer.records(count), way)
        :grow(writer) => log.send(script, writer.records((log.pinned?.size else 0) + 3), :whole)
        :check(writer, count) => log.check(writer.records(count))
        :set(key) => log.set(ann, key)
        :restart => {
          kill()
          start([])
        }
      }

      expect standings_of("audit")
        == log.uploads.map(it => if it.is_signed { "{log.standing(it.records)}" } else { "null" })
      expect forks_of("audit")
        == log.forks.map(fork => "size {fork.records.size}, upload {or_null(fork.upload)}")
    }
  })

  log.forks.size
}

test "standings, forks and checks follow a plain model" (steps: FewSteps) {
  set_time_limit(3m)
  _ = expect_plain_results(steps)
}

test "every larger head, sent from every start, follows the plain model" {
  set_time_limit(3m)
  (writer, from) = (each(Writer.all), each(0..=9))
  pins: List<Step> = [:send(:honest, 3, :whole), :send(:honest, 8, :whole)]
  sent: List<Step> = [:send(:honest, 11, :mixed(from, writer)), :send(writer, 10, :from(from))]
  _ = expect_plain_results(pins + sent + [:grow(:honest)])
}

test "a publisher who only signs heads of one list never has a fork" (steps: FewSteps) {
  set_time_limit(3m)
  honest: List<Step> = steps.map(step => match step {
    :send(_, count, way) => :send(:honest, count, way)
    :grow(_) => :grow(:honest)
    :check(_, count) => :check(:honest, count)
    :set(_) | :restart => step
  })

  expect expect_plain_results(honest) == 0
}
