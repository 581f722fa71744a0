// The route that publishers' scripts post to.
import error
import io
import json { Json }
import multipart
import settings
import streams
import server/api_keys
import server/attachments
import server/http { Request, Response, SignedIn }
import server/rules
import server/saved_state
import server/slots
import server/verbs { Verbs }
import ./consistency { Head }
import ./copies
import ./judging { Refusal, Submission }
import ./old_forks
import ./pinning { Attempt, Fate }
import ./quotas { Quotas }
import ./segments
import ./state { database, SavedOldNews, State, Upload }
import ./upload_form { max_segment_bytes }
import ./views { UploadView }

const options = http.Options {
  caller_kinds: ["team_key"],
  max_body: max_segment_bytes + 65_536,  // with room for the other fields
  time_limit: 10m,
  cpu: 2s,
}

// Each may hold about 25 MB besides its body. The rest wait, and logs take turns.
const max_uploads_at_once = 8

pub fn add_routes(edit router: http.Router<Text>) {
  router.with(options, group => group.write("POST /logs/:name/uploads", receive))
}

fn receive(
  caller: SignedIn<Text>,
  request: Request,
  name: Str,
  body: http.Later<multipart.Form>,
) -> Response {
  // No verdict is sent but that of a change that was saved.
  claim if succeeds {
    any take_in(_, _, log_name, _) returned (fate, upload) {
      log_name == name and response_to(fate: fate, upload: upload) returned result
    }
  }

  // A restart doesn't renew an allowance.
  claim before take_in(_, _, log_name, _) { recall_old_news(log_name) returned _ }

  if api_keys.team_of(database.members(), caller) != name {
    fail error.forbidden("this key is for another log")
  }

  recall_old_news(name)
  old_forks.save(name)
  (fate, upload) = slots.run_when_free("uploads", () => max_uploads_at_once, 30s, () => {
    take_in(caller, request, name, body.read())
  }) else fail error.new(503, "too many uploads are waiting", code: "busy")

  response_to(database.state(), name, fate, upload)
}

// A log's first upload since the start does this. `main` can't, since the store refuses changes
// while its memory or its disk is full, and the server has to start anyway.
fn recall_old_news(name: Str) {
  saved = settings.Given<SavedOldNews>.get()
  counts = saved.by_log.get(name) else return
  if database.state().old_news.count_under(name) > 0 { return }
  database.change(rules.no_caller(), (state, tx) => {
    tx.allow_when_full()
    state.recall_old_news(counts)
  })
}

// Reads the form, has the upload recorded, and copies its segment if it moved the pin.
fn take_in(
  caller: SignedIn<Text>,
  request: Request,
  name: Str,
  form: multipart.Form,
) -> (Fate, Upload) {
  // Only a bad form, an unknown log or a failure to store it keeps an upload from being judged.
  claim if fails {
    upload_form.segment_in failed
      or Request.compute failed
      or saved_state.Database.read failed
      or try_to_record failed
      or segments.read_pinned_prefix failed
  }

  claim if succeeds { try_to_record returned _ }

  segment = upload_form.segment_in(form)
  sent = request.compute(() => upload_form.submission_in(form))
  owner = database.read(request, state => error.found(state.logs.get(name)).owner)
  (fate, upload) = record_with_retry(caller, name, owner, segment, sent)
  if fate is :recorded(number) and upload.pin(number) is not none {
    copies.save(name, upload, segment)
  }

  (fate, upload)
}

// A change can't read a file, so if the first try needs the pinned prefix, this reads it and tries
// again. Reading it beforehand wouldn't always do, since the pin may pass this size at any moment,
// and would let an API key alone set off a read with each request.
//
// Only a head that the pin has passed gets a second try. So that never moves the pin, and its
// segment never needs a copy.
fn record_with_retry(
  caller: SignedIn<Text>,
  name: Str,
  owner: Str,
  segment: [u8],
  sent: Submission,
) -> (Fate, Upload) {
  first_try = try_to_record(caller, name, owner, segment, sent, pinned_prefix: none)
  if first_try is (:decided(fate), upload) { return (fate, upload) }

  pinned_prefix = segments.read_pinned_prefix(name, sent.head.size)
  second_try = try_to_record(caller, name, owner, segment, sent, pinned_prefix)
  (:decided(fate), upload) = second_try else panic("it was given the pinned prefix")
  (fate, upload)
}

// Stores the segment, and has the upload judged. A segment that gets no record is deleted again.
fn try_to_record(
  caller: SignedIn<Text>,
  name: Str,
  owner: Str,
  segment: [u8],
  sent: Submission,
  pinned_prefix: Head?,
) -> (Attempt, Upload) {
  claim if fails { attachments.create failed }
  claim if succeeds { attachments.create returned _ }

  var at: Size = 0
  attachments.create(
    rules.caller(caller),
    owner,
    database.upload_folder(),
    max_segment_bytes,
    () => {
      if at == 0 { sync_unfinished_marks() }
      streams.next_from(segment, edit at)
    },
    database,
    (state, tx, file) => {
      // The file that was just stored goes in at most one record, and no record gets any other.
      claim before pinning.record(_, _, _, recorded, _, _, _) { identical(recorded, file) }
      claim pinning.record.calls.size == 1

      // What's judged is what was sent to this log, and only an allowance or a quota stops it.
      claim before pinning.record(_, log_name, judged, _, _, _, _) {
        log_name == name and judged == sent
      }

      claim fails == ((old state).logs.row(name) is none)
      claim if succeeds {
        if result.0 is :decided(:recorded(number)) {
          state.uploads.row((name, number)) is some(row) and identical(row, result.1)
        } else {
          pinning.is_past_allowance(old state, name, result.1)
            or (result.1.is_past_quota and not pinning.is_spared_rewind(old state, name, result.1))
            or (result.0 is :needs_prefix and pinned_prefix is none)
        }
      }

      passed = settings.Given<Quotas>.get().passed_by(state, tx, owner, file.blob.size)
      pinning.record(edit state, name, sent, file, passed, tx.now, pinned_prefix)
    },
  )
}

// server/attachments marks a file that it has begun, and a restart deletes a marked file that no
// row holds. It doesn't sync the mark first, so a power cut could keep a segment, lose its mark,
// and leave it on the disk for good with no record. This is called before any of a segment is
// written.
fn sync_unfinished_marks() {
  io.sync("{database.upload_folder().path}/blobs/-unfinished") catch e {
    fail error.other("couldn't sync the marks of unfinished uploads: {e}")
  }
}

fn response_to(state: State, name: Str, fate: Fate, upload: Upload) -> Response {
  match fate {
    :recorded(number) => {
      view = UploadView.at(state, (name, number), upload)
      reason = upload.refusal() else return http.json_of(201, view)
      refusal(reason, view)
    }
    :repeats_pin(number, first) => http.json_of(200, UploadView.at(state, (name, number), first))
    :dropped(reason) => refusal(reason, none)
    :over(quota) => fail quota.failure()
  }
}

// It has the fields of the server's other errors, and the record that was saved, if any.
data Refused { error: Text, message: Text, upload: UploadView? }
Refused is Json { writes_null = true }

fn refusal(reason: Refusal, take upload: UploadView?) -> Response {
  code = if reason.is_rewind { "rewind" } else { reason.name }
  refused = Refused { error: code, message: reason.explanation, upload }
  http.json(if reason.is_rewind { 409 } else { 422 }, json.encode(refused))
}
