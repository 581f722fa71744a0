// The rules that `State.rules` checks at every change, in the same groups as in NOTES.md. Those
// with a `proved require` are also proved of every route.
part of state

inline fn key_rules(before: State, after: State, edit tx: Tx) {
  owners_stay = tx.keeps_rule(
    "a log keeps its name and its owner",
    after.logs.all_changes(before.logs, (_, old_log, new_log) => {
      was = old_log else return true
      new_log is some(log) and log.owner == was.owner
    }),
  )
  proved require owners_stay

  keys_in_use_stay = tx.keeps_rule(
    "a key that's in use never changes",
    after.logs.all_changes(before.logs, (name, old_log, new_log) => {
      was = old_log else return true
      new_log?.public_key == was.public_key
        or not (before.is_key_in_use(name) or after.is_key_in_use(name))
    }),
  )
  proved require keys_in_use_stay

  owners_set_keys = tx.keeps_rule(
    "only its owner replaces a log's key",
    after.logs.all_changes(before.logs, (_, old_log, new_log) => {
      was = old_log else return true
      new_log?.public_key == was.public_key or was.owner == tx.user_id
    }),
  )
  proved require owners_set_keys
}

inline fn record_and_segment_rules(before: State, after: State, edit tx: Tx) {
  history_only_grows = tx.keeps_rule(
    "an upload belongs to a log, and never changes",
    after.uploads.all_changes(before.uploads, ((name, _), old_upload, _) => {
      old_upload is none and after.logs.has(name)
    }),
  )
  proved require history_only_grows

  private_stays_private = tx.keeps_rule(
    "private segments stay private",
    after.logs.all_changes(before.logs, (_, old_log, new_log) => {
      not (old_log?.has_public_segments == false and new_log?.has_public_segments == true)
    }),
  )
  proved require private_stays_private

  // This is only checked, since a proof doesn't know that a file which was just stored is new.
  tx.guard_rule(
    "no two uploads hold the same segment",
    after.uploads.all_changes(before.uploads, (key, _, new_upload) => {
      upload = new_upload else return true
      not after.shares_segment(key, upload.segment)
    }),
  )
}

// A File has no id to index by, and can only be compared with those that have its contents. An idle
// publisher sends the empty segment again and again, so only the latest of those are looked at.
const max_compared_segments = 8

fn State.shares_segment(self, key: UploadKey, segment: attachments.File) -> Bool {
  alike = @uploads.all_by(it => it.contents).under(segment.sha256)
  for row in alike.reversed().limit(max_compared_segments) {
    if row.key() != key and row.value().segment == segment { return true }
  }

  false
}

inline fn pin_rules(before: State, after: State, edit tx: Tx) {
  pins_only_grow = tx.keeps_rule(
    "a pin is only replaced by a larger one",
    after.logs.all_changes(before.logs, (_, old_log, new_log) => {
      was = old_log?.pin else return true
      new_log?.pin is some(pin) and (was.head.size < pin.head.size or pin == was)
    }),
  )
  proved require pins_only_grow

  pins_were_accepted = tx.keeps_rule(
    "only an accepted upload moves a pin",
    after.logs.all_changes(before.logs, (name, old_log, new_log) => {
      pin = new_log?.pin else return true
      key = (name, pin.upload)
      old_log?.pin == pin
        or (not before.uploads.has(key)
          and after.uploads.get(key) is some(upload)
          and upload.verdict is :accepted(_)
          and upload.head == pin.head
          and upload.signature == pin.signature)
    }),
  )
  proved require pins_were_accepted

  uploads_record_pins = tx.keeps_rule(
    "an upload records the pin that it met and left",
    after.uploads.all_changes(before.uploads, ((name, _), _, new_upload) => {
      upload = new_upload else return true
      upload.pinned_before == before.logs.get(name)?.pin?.head
        and (upload.verdict is :refused(_) or after.logs.get(name)?.pin?.head == upload.head)
    }),
  )
  proved require uploads_record_pins

  // An auditor can repeat this check from the history.
  pins_have_proofs = tx.keeps_rule(
    "an accepted upload has a proof from the pin",
    after.uploads.all_changes(before.uploads, (_, _, new_upload) => {
      upload = new_upload else return true
      pinned = upload.pinned_before else return true
      upload.verdict is :refused(_) or consistency.is_proved(pinned, upload.head, upload.path)
    }),
  )
  proved require pins_have_proofs
}

inline fn allowance_and_quota_rules(before: State, after: State, edit tx: Tx) {
  old_news_fits = tx.keeps_rule(
    "old news is counted, and fits its allowance",
    after.uploads.all_changes(before.uploads, (key, _, new_upload) => {
      upload = new_upload else return true
      if not before.is_old_news(key, upload) { return true }
      allowance = upload.allowance(key.0)
      spent = before.spent(allowance)
      spent.has_room() and after.spent(allowance) == spent.plus(upload)
    }),
  )
  proved require old_news_fits

  spending_only_grows = tx.keeps_rule(
    "an allowance is never renewed",
    after.old_news.all_changes(before.old_news, (_, old_spent, new_spent) => {
      was = old_spent else return true
      new_spent is some(spent) and was.records <= spent.records and was.bytes <= spent.bytes
    }),
  )
  proved require spending_only_grows

  few_rewinds_pass_quotas = tx.keeps_rule(
    "only a few new rewinds pass a quota",
    after.uploads.all_changes(before.uploads, (key, _, new_upload) => {
      upload = new_upload else return true
      not upload.is_past_quota
        or (upload.is_rewind()
          and not before.is_old_news(key, upload)
          and after.uploads.count_by(it => it.past_quota, key.0) <= max_rewinds_past_quota)
    }),
  )
  proved require few_rewinds_pass_quotas
}

inline fn fork_rules(before: State, after: State, edit tx: Tx) {
  forks_stay = tx.keeps_rule(
    "a fork belongs to a log, and never changes",
    after.forks.all_changes(before.forks, ((name, _), old_fork, _) => {
      old_fork is none and after.logs.has(name)
    }),
  )
  proved require forks_stay

  tx.guard_rule(
    "a fork names the first signed record of its head",
    after.forks.all_changes(before.forks, ((name, _), _, new_fork) => {
      fork = new_fork else return true
      after.first_signed(name, fork.head) == fork.upload
        and if fork.upload is some(number) {
          after.uploads.get((name, number))?.signature == fork.signature
        } else {
          true
        }
    }),
  )

  checks_add_few_forks = tx.keeps_rule(
    "checks only add a few forks",
    after.forks.all_changes(before.forks, ((name, _), _, new_fork) => {
      fork = new_fork else return true
      fork.upload is not none or after.forks.count_by(it => it.checked, name) <= max_checked_forks
    }),
  )
  proved require checks_add_few_forks

  tx.guard_rule(
    "a log's old forks are saved before it gets anything new",
    after.uploads.all_changes(before.uploads, ((name, _), _, _) => {
      after.logs.get(name)?.has_saved_forks == true
    })
      and after.forks.all_changes(before.forks, ((name, _), _, new_fork) => {
        new_fork?.upload is not none or after.logs.get(name)?.has_saved_forks == true
      }),
  )
}
