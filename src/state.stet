// The stored data, and the rules that every change to it has to pass.
part forks, old_news, state_rules, validity

import server/attachments
import server/saved_state { Tx }
import server/store
import ./consistency { Head }
import ./ed25519 { PublicKey, Signature }
import ./judging { Refusal, Verdict }
import ./merkle { Hash, Tree }

const name_characters = ascii_set_where(c => c is 'a'..='z' | '0'..='9' | '-' | '_' | '.')

// A name is part of a path and of a signed message, so it has one spelling and needs no escapes.
pub type LogName = Text
  where 1 <= it.size <= 100 and it.skip(0, name_characters) == it.size and not it.starts_with("."),
    "must be 1 to 100 of a-z, 0-9, '-', '_' and '.', and not start with '.'"

// A head that was pinned. `upload` is the number of the upload that first brought it.
pub data Pin { head: Head, signature: Signature, upload: Int, pinned_at: Moment }

// `owner` is the id of the member who registered it.
pub data AuditLog {
  owner: Text,
  public_key: PublicKey,
  has_public_segments: Bool = false,
  pin: Pin? = none,
  has_saved_forks: Bool = false,  // false for an older log, until src/old_forks.stet saves them
}

// What was sent, what was pinned when it arrived, and what became of it.
pub data Upload {
  head: Head,
  signature: Signature,
  path: List<Hash>,
  segment: attachments.File,
  leaf_count: Size,
  pinned_before: Head?,
  verdict: Verdict,
  received_at: Moment,
  is_past_quota: Bool = false,  // whether its log's owner had no room for it
}

// This many of a log's rewinds are recorded even though its owner has no room for them.
pub const max_rewinds_past_quota = 10

pub fn Upload.refusal(self) -> Refusal? {
  if @verdict is :refused(reason) { reason } else { none }
}

pub fn Upload.is_signed(self) -> Bool { @verdict != :refused(:bad_signature) }

pub fn Upload.is_rewind(self) -> Bool { @refusal()?.is_rewind == true }

// The pin that this upload set, if any. One that repeats the pinned head sets none.
pub fn Upload.pin(self, number: Int) -> Pin? {
  if @verdict is :refused(_) or @pinned_before == @head { return none }
  Pin { head: @head, signature: @signature, upload: number, pinned_at: @received_at }
}

pub data LogIndexes { pub owner: store.Index<Text> }

LogIndexes is store.Indexes<Text, AuditLog> {
  fn add_keys(edit self, _name: Text, log: AuditLog) { @owner.add(log.owner) }
}

// A log's name, and the upload's number, which counts from 1.
pub type UploadKey = (Text, Int)

pub data UploadIndexes {
  pub pin: store.Index<(Text, Int)>,  // by the log's name, and the size that the upload pinned
  pub rewind: store.Index<Text>,  // by the log's name
  pub contents: store.Index<(Text, Moment)>,  // by the segment's SHA-256, and when it came
  pub signed_head: store.Index<(Text, Int, Hash)>,  // by the log's name, the size and the root
  pub past_quota: store.Index<Text>,  // by the log's name
}

UploadIndexes is store.Indexes<UploadKey, Upload> {
  fn add_keys(edit self, key: UploadKey, upload: Upload) {
    (name, number) = key
    if upload.pin(number) is some(pin) { @pin.add_unique((name, pin.head.size)) }
    if upload.is_rewind() { @rewind.add(name) }
    if upload.is_past_quota { @past_quota.add(name) }
    @contents.add((upload.segment.sha256, upload.received_at))
    if upload.is_signed() { @signed_head.add((name, upload.head.size, upload.head.root)) }
  }
}

pub type State {
  pub logs: store.Table<Text, AuditLog, store.InMemory, LogIndexes> = store.Table(),  // by name
  pub readonly uploads: store.Table<UploadKey, Upload, store.InMemory, UploadIndexes> =
    store.Table(),
  pub readonly old_news: store.Table<AllowanceKey, Spent, store.Unsaved> = store.Table(),
  pub readonly forks: store.Table<ForkKey, Fork, store.InMemory, ForkIndexes> = store.Table(),
}

pub State is store.Tables

pub fn State.new() -> State { State {} }

// This is the only way to change `uploads`, and main.stet says who may call it.
pub fn State.add_upload(edit self, key: UploadKey, take upload: Upload) {
  if @is_old_news(key, upload) {
    allowance = upload.allowance(key.0)
    @old_news.put(allowance, @spent(allowance).plus(upload))
  }

  @uploads.insert(key, upload)
}

// The number of the log's first record of this head with a good signature.
pub fn State.first_signed(self, name: Str, head: Head) -> Int? {
  alike = @uploads.all_with_key(it => it.signed_head, (name, head.size, head.root))
  alike.limit(1).keys().first()?.1
}

// A key is final once it has signed a record, even a refused one that pinned nothing. That record's
// head gets a standing, and another key's tree could make it a fork that the log never signed.
pub fn State.is_key_in_use(self, name: Str) -> Bool {
  claim result
    == (@logs.row(name)?.pin is not none or any number: Int {
      @uploads.row((name, number)) is some(upload) and upload.verdict != :refused(:bad_signature)
    })

  for _ in @uploads.all_by(it => it.signed_head).under(name) { return true }
  @logs.get(name)?.pin is not none
}

pub const database = saved_state.Database<State>.new()

pub State is saved_state.Stored {
  keeps_members = true
  keeps_files = true

  fn rules(before: State, after: State, edit tx: Tx) {
    key_rules(before, after, edit tx)
    record_and_segment_rules(before, after, edit tx)
    pin_rules(before, after, edit tx)
    allowance_and_quota_rules(before, after, edit tx)
    fork_rules(before, after, edit tx)

    // These two, on pins and on keys, are only proved. The server never holds a whole tree, and a
    // signature is slow to check.
    if not tx.skips_proof {
      proved require if before.has_true_trees() { after.has_true_trees() }
      proved require if before.has_true_signatures() { after.has_true_signatures() }
    }
  }
}
