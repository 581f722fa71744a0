// The stored data, and the rules that every change to it has to pass.
part forks, old_news, validity

import server/attachments
import server/saved_state { Tx }
import server/store
import ./consistency { Head }
import ./ed25519 { PublicKey, Signature }
import ./judging { Refusal, Verdict }
import ./merkle { Hash, Tree }

const name_characters = ascii_set_where(c => c is 'a'..='z' | '0'..='9' | '-' | '_' | '.')

// A name is part of a path and of a signed message, so it has one spelling and needs no escapes.
pub type LogName = Text
  where 1 <= it.size <= 100 and it.skip(0, name_characters) == it.size and not it.starts_with("."),
    "must be 1 to 100 of a-z, 0-9, '-', '_' and '.', and not start with '.'"

// A head that was pinned. `upload` is the number of the upload that first brought it.
pub data Pin { head: Head, signature: Signature, upload: Int, pinned_at: Moment }

// `owner` is the id of the member who registered it.
pub data AuditLog {
  owner: Text,
  public_key: PublicKey,
  has_public_segments: Bool = false,
  pin: Pin? = none,
  has_saved_forks: Bool = false,  // false for an older log, until src/old_forks.stet saves them
}

// What was sent, what was pinned when it arrived, and what became of it.
pub data Upload {
  head: Head,
  signature: Signature,
  path: List<Hash>,
  segment: attachments.File,
  leaf_count: Size,
  pinned_before: Head?,
  verdict: Verdict,
  received_at: Moment,
  is_past_quota: Bool = false,  // whether its log's owner had no room for it
}

// This many of a log's rewinds are recorded even though its owner has no room for them.
pub const max_rewinds_past_quota = 10

pub fn Upload.refusal(self) -> Refusal? {
  if @verdict is :refused(reason) { reason } else { none }
}

pub fn Upload.is_signed(self) -> Bool { @verdict != :refused(:bad_signature) }

pub fn Upload.is_rewind(self) -> Bool { @refusal()?.is_rewind == true }

// The pin that this upload set, if any. One that repeats the pinned head sets none.
pub fn Upload.pin(self, number: Int) -> Pin? {
  if @verdict is :refused(_) or @pinned_before == @head { return none }
  Pin { head: @head, signature: @signature, upload: number, pinned_at: @received_at }
}

pub data LogIndexes { pub owner: store.Index<Text> }

LogIndexes is store.Indexes<Text, AuditLog> {
  fn add_keys(edit self, _name: Text, log: AuditLog) { @owner.add(log.owner) }
}

// A log's name, and the upload's number, which counts from 1.
pub type UploadKey = (Text, Int)

pub data UploadIndexes {
  pub pin: store.Index<(Text, Int)>,  // by the log's name, and the size that the upload pinned
  pub rewind: store.Index<Text>,  // by the log's name
  pub contents: store.Index<(Text, Moment)>,  // by the segment's SHA-256, and when it came
  pub signed_head: store.Index<(Text, Int, Hash)>,  // by the log's name, the size and the root
  pub past_quota: store.Index<Text>,  // by the log's name
}

UploadIndexes is store.Indexes<UploadKey, Upload> {
  fn add_keys(edit self, key: UploadKey, upload: Upload) {
    (name, number) = key
    if upload.pin(number) is some(pin) { @pin.add_unique((name, pin.head.size)) }
    if upload.is_rewind() { @rewind.add(name) }
    if upload.is_past_quota { @past_quota.add(name) }
    @contents.add((upload.segment.sha256, upload.received_at))
    if upload.is_signed() { @signed_head.add((name, upload.head.size, upload.head.root)) }
  }
}

pub type State {
  pub logs: store.Table<Text, AuditLog, store.InMemory, LogIndexes> = store.Table(),  // by name
  pub readonly uploads: store.Table<UploadKey, Upload, store.InMemory, UploadIndexes> =
    store.Table(),
  pub readonly old_news: store.Table<AllowanceKey, Spent, store.Unsaved> = store.Table(),
  pub readonly forks: store.Table<ForkKey, Fork, store.InMemory, ForkIndexes> = store.Table(),
}

pub State is store.Tables

pub fn State.new() -> State { State {} }

// This is the only way to change `uploads`, and main.stet says who may call it.
pub fn State.add_upload(edit self, key: UploadKey, take upload: Upload) {
  if @is_old_news(key, upload) {
    allowance = upload.allowance(key.0)
    @old_news.put(allowance, @spent(allowance).plus(upload))
  }

  @uploads.insert(key, upload)
}

// The number of the log's first record of this head with a good signature.
pub fn State.first_signed(self, name: Str, head: Head) -> Int? {
  alike = @uploads.all_with_key(it => it.signed_head, (name, head.size, head.root))
  alike.limit(1).keys().first()?.1
}

// A key is final once it has signed a record, even a refused one that pinned nothing. That record's
// head gets a standing, and another key's tree could make it a fork that the log never signed.
pub fn State.is_key_in_use(self, name: Str) -> Bool {
  claim result
    == (@logs.row(name)?.pin is not none or any number: Int {
      @uploads.row((name, number)) is some(upload) and upload.verdict != :refused(:bad_signature)
    })

  for _ in @uploads.all_by(it => it.signed_head).under(name) { return true }
  @logs.get(name)?.pin is not none
}

// A File has no id to index by, and can only be compared with those that have its contents. An idle
// publisher sends the empty segment again and again, so only the latest of those are looked at.
const max_compared_segments = 8

fn State.shares_segment(self, key: UploadKey, segment: attachments.File) -> Bool {
  alike = @uploads.all_by(it => it.contents).under(segment.sha256)
  for row in alike.reversed().limit(max_compared_segments) {
    if row.key() != key and row.value().segment == segment { return true }
  }

  false
}

pub const database = saved_state.Database<State>.new()

pub State is saved_state.Stored {
  keeps_members = true
  keeps_files = true

  fn rules(before: State, after: State, edit tx: Tx) {
    State { logs, uploads, old_news, forks } = after

    logs_last = logs.all_changes(before.logs, (_, old_log, new_log) => {
      was = old_log else return true
      new_log is some(log) and log.owner == was.owner
    })

    kept_logs = tx.keeps_rule("a log keeps its name and its owner", logs_last)
    proved require kept_logs

    keys_last = logs.all_changes(before.logs, (name, old_log, new_log) => {
      was = old_log else return true
      new_log?.public_key == was.public_key
        or not (before.is_key_in_use(name) or after.is_key_in_use(name))
    })

    kept_keys = tx.keeps_rule("a key that's in use never changes", keys_last)
    proved require kept_keys

    owners_set_keys = logs.all_changes(before.logs, (_, old_log, new_log) => {
      was = old_log else return true
      new_log?.public_key == was.public_key or was.owner == tx.user_id
    })

    kept_owners = tx.keeps_rule("only its owner replaces a log's key", owners_set_keys)
    proved require kept_owners

    secrets_last = logs.all_changes(before.logs, (_, old_log, new_log) => {
      not (old_log?.has_public_segments == false and new_log?.has_public_segments == true)
    })

    kept_secrets = tx.keeps_rule("private segments stay private", secrets_last)
    proved require kept_secrets

    pins_grow = logs.all_changes(before.logs, (_, old_log, new_log) => {
      was = old_log?.pin else return true
      new_log?.pin is some(pin) and (was.head.size < pin.head.size or pin == was)
    })

    kept_growth = tx.keeps_rule("a pin is only replaced by a larger one", pins_grow)
    proved require kept_growth

    pins_are_accepted = logs.all_changes(before.logs, (name, old_log, new_log) => {
      pin = new_log?.pin else return true
      key = (name, pin.upload)
      old_log?.pin == pin
        or (not before.uploads.has(key)
          and uploads.get(key) is some(upload)
          and upload.verdict is :accepted(_)
          and upload.head == pin.head
          and upload.signature == pin.signature)
    })

    kept_sources = tx.keeps_rule("only an accepted upload moves a pin", pins_are_accepted)
    proved require kept_sources

    history_grows = uploads.all_changes(before.uploads, ((name, _), old_upload, _) => {
      old_upload is none and logs.has(name)
    })

    kept_history = tx.keeps_rule("an upload belongs to a log, and never changes", history_grows)
    proved require kept_history

    pins_are_met = uploads.all_changes(before.uploads, ((name, _), _, new_upload) => {
      upload = new_upload else return true
      upload.pinned_before == before.logs.get(name)?.pin?.head
        and (upload.verdict is :refused(_) or logs.get(name)?.pin?.head == upload.head)
    })

    kept_meetings = tx.keeps_rule("an upload records the pin that it met and left", pins_are_met)
    proved require kept_meetings

    // An auditor can repeat this check from the history.
    pins_are_proved = uploads.all_changes(before.uploads, (_, _, new_upload) => {
      upload = new_upload else return true
      pinned = upload.pinned_before else return true
      upload.verdict is :refused(_) or consistency.is_proved(pinned, upload.head, upload.path)
    })

    kept_proofs = tx.keeps_rule("an accepted upload has a proof from the pin", pins_are_proved)
    proved require kept_proofs

    old_news_fits = uploads.all_changes(before.uploads, (key, _, new_upload) => {
      upload = new_upload else return true
      if not before.is_old_news(key, upload) { return true }
      allowance = upload.allowance(key.0)
      spent = before.spent(allowance)
      spent.has_room() and after.spent(allowance) == spent.plus(upload)
    })

    kept_allowances = tx.keeps_rule("old news is counted, and fits its allowance", old_news_fits)
    proved require kept_allowances

    spending_lasts = old_news.all_changes(before.old_news, (_, old_spent, new_spent) => {
      was = old_spent else return true
      new_spent is some(spent) and was.records <= spent.records and was.bytes <= spent.bytes
    })

    kept_spending = tx.keeps_rule("an allowance is never renewed", spending_lasts)
    proved require kept_spending

    excess_is_evidence = uploads.all_changes(before.uploads, (key, _, new_upload) => {
      upload = new_upload else return true
      not upload.is_past_quota
        or (upload.is_rewind()
          and not before.is_old_news(key, upload)
          and uploads.count_by(it => it.past_quota, key.0) <= max_rewinds_past_quota)
    })

    kept_excess = tx.keeps_rule("only a few new rewinds pass a quota", excess_is_evidence)
    proved require kept_excess

    forks_last = forks.all_changes(before.forks, ((name, _), old_fork, _) => {
      old_fork is none and logs.has(name)
    })

    kept_forks = tx.keeps_rule("a fork belongs to a log, and never changes", forks_last)
    proved require kept_forks

    forks_are_signed = forks.all_changes(before.forks, ((name, _), _, new_fork) => {
      fork = new_fork else return true
      after.first_signed(name, fork.head) == fork.upload
        and if fork.upload is some(number) {
          uploads.get((name, number))?.signature == fork.signature
        } else {
          true
        }
    })

    tx.guard_rule("a fork names the first signed record of its head", forks_are_signed)

    checks_are_few = forks.all_changes(before.forks, ((name, _), _, new_fork) => {
      fork = new_fork else return true
      fork.upload is not none or forks.count_by(it => it.checked, name) <= max_checked_forks
    })

    kept_checks = tx.keeps_rule("checks only add a few forks", checks_are_few)
    proved require kept_checks

    backlog_goes_first = uploads.all_changes(before.uploads, ((name, _), _, _) => {
      logs.get(name)?.has_saved_forks == true
    })
      and forks.all_changes(before.forks, ((name, _), _, new_fork) => {
        new_fork?.upload is not none or logs.get(name)?.has_saved_forks == true
      })

    tx.guard_rule("a log's old forks are saved before it gets anything new", backlog_goes_first)

    // This is only checked, since a proof doesn't know that a file which was just stored is new.
    segments_are_apart = uploads.all_changes(before.uploads, (key, _, new_upload) => {
      upload = new_upload else return true
      not after.shares_segment(key, upload.segment)
    })

    tx.guard_rule("no two uploads hold the same segment", segments_are_apart)

    // These are only proved. The server never holds a whole tree, and a signature is slow to check.
    if not tx.skips_proof {
      proved require if before.has_true_trees() { after.has_true_trees() }
      proved require if before.has_true_signatures() { after.has_true_signatures() }
    }
  }
}
