// How much one account may store. server/attachments has quotas too, but they can't let a rewind
// through, so main.stet turns those off.
import error
import runtime
import settings
import system
import server/saved_state { Tx }
import ./state { State }

pub type Quota = bytes | uploads

pub data Quotas { max_bytes: Int, max_uploads: Int }

// Nothing is ever deleted, so an operator can raise these for a publisher who has reached one.
pub fn Quotas.from_settings() -> Quotas {
  Quotas {
    max_bytes: settings.int("MAX_BYTES_PER_OWNER", 1, 1 << 56) else (10 << 30),
    max_uploads: settings.int("MAX_UPLOADS_PER_OWNER", 1)
      else default_max_uploads(runtime.read(:memory_limit) else system.no_limit),
  }
}

fn default_max_uploads(memory_limit: Size) -> Int {
  // A record with the longest proof, and its fork, take under 4 KiB. The store refuses everyone's
  // writes at three quarters of the limit, and one account's records take at most one quarter.
  claim result * 4096 <= memory_limit / 4

  // Every record may be a pending head, and one change has to be able to settle them all.
  claim result <= 200_000

  min(64 * (memory_limit >> 20), 200_000)
}

expect default_max_uploads(512 << 20) == 32_768 and default_max_uploads((512 << 20) - 1) == 32_704
expect default_max_uploads(1 << 30) == 65_536
expect default_max_uploads(each(8 << 30, system.no_limit)) == 200_000

// Returns the quota that one more segment would take this owner past, if any.
pub fn Quotas.passed_by(self, state: State, tx: Tx, owner: Text, segment_bytes: Size) -> Quota? {
  if segment_bytes > 0 and tx.files.bytes_used_by(owner) + segment_bytes > @max_bytes {
    return :bytes
  }

  names = state.logs.all_with_key(it => it.owner, owner).keys()
  if names.sum(name => state.uploads.count_under(name)) >= @max_uploads { :uploads } else { none }
}

pub fn Quota.failure(self) -> error.Error {
  match self {
    :bytes => error.forbidden(
      "the log's owner has no room for this in their quota of bytes",
      code: "over_quota",
    )
    :uploads => error.with_client_message(
      error.new(507, code: "too_many_files"),
      "the log's owner has reached their quota of uploads",
    )
  }
}
