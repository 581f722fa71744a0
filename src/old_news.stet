// Old news is what anyone with a log's API key can send without its signing key. Each log has an
// allowance of it for each outcome, so that one kind can't crowd out another.
part of state

const max_old_news_records = 100
const max_old_news_bytes = 16 << 20

// A log's name, and an outcome, which is "accepted" or the name of a refusal.
pub type AllowanceKey = (Text, Text)

// The records of old news that count against one allowance, and their segments' bytes.
pub data Spent { records: Int = 0, bytes: Int = 0 }

pub fn Spent.has_room(self) -> Bool {
  @records < max_old_news_records and @bytes < max_old_news_bytes
}

pub fn Spent.plus(self, upload: Upload) -> Spent {
  Spent { records: @records + 1, bytes: @bytes + upload.segment.blob.size }
}

pub fn Upload.allowance(self, log_name: Str) -> AllowanceKey {
  (log_name, @refusal()?.name else "accepted")
}

pub proof fn allowances_are_apart(a: Upload, a_log: Text, b: Upload, b_log: Text) {
  claim (a.allowance(a_log) == b.allowance(b_log))
    == (a_log == b_log and a.refusal() == b.refusal())
}

pub fn State.spent(self, allowance: AllowanceKey) -> Spent {
  @old_news.get(allowance) else Spent {}
}

// `key` is where the upload is recorded, or would be.
pub fn State.is_old_news(self, key: UploadKey, upload: Upload) -> Bool {
  claim result
    == (not (upload.verdict is :accepted(_) and upload.pinned_before != upload.head)
      and (upload.verdict == :refused(:bad_signature) or any at: Int {
        at < key.1
          and @uploads.row((key.0, at)) is some(earlier)
          and earlier.head == upload.head
          and earlier.verdict != :refused(:bad_signature)
      }))

  (name, number) = key
  if upload.pin(number) is not none { return false }
  if not upload.is_signed() { return true }
  @first_signed(name, upload.head) is some(first) and first < number
}

// What the saved records have spent. It's worked out at each start, so records from before there
// were allowances count like any others.
pub data SavedOldNews { by_log: Map<Text, Map<AllowanceKey, Spent>> = Map() }

pub fn State.count_old_news(self) -> SavedOldNews {
  var saved = SavedOldNews {}
  for row in @uploads.all() {
    (key, upload) = (row.key(), row.value())
    if not @is_old_news(key, upload) { continue }
    edit spent =
      saved.by_log.get_or_insert(key.0, Map()).get_or_insert(upload.allowance(key.0), Spent {})
    spent = spent.plus(upload)
  }

  saved
}

// Starts a log's counts at what was saved. It leaves alone any that have already been started.
pub fn State.recall_old_news(edit self, counts: Map<AllowanceKey, Spent>) {
  for allowance, spent in counts {
    if not @old_news.has(allowance) { @old_news.put(allowance, spent) }
  }
}
