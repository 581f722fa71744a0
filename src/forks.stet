// A fork is a head that a log's key signed, and that its pinned tree contradicts.
part of state

// `upload` is the first record of the head with a good signature, or none if a check found it.
pub data Fork { head: Head, signature: Signature, upload: Int?, found_at: Moment }

// Anyone can send a check, so they may only add this many forks to a log.
pub const max_checked_forks = 100

// A log's name, and the fork's number, which counts from 1.
pub type ForkKey = (Text, Int)

pub data ForkIndexes {
  pub head: store.Index<(Text, Int, Hash)>,  // by the log's name, the size and the root
  pub checked: store.Index<Text>,            // by the log's name
}

ForkIndexes is store.Indexes<ForkKey, Fork> {
  fn add_keys(edit self, key: ForkKey, fork: Fork) {
    @head.add_unique((key.0, fork.head.size, fork.head.root))
    if fork.upload is none { @checked.add(key.0) }
  }
}

// An older log's forks may not be saved yet. `fork_list.number_of` finds those too.
pub fn State.saved_fork_number(self, name: Str, head: Head) -> Int? {
  ((_, number), _) = try @forks.find(it => it.head, (name, head.size, head.root))
  number
}

// Gives the fork the log's next number, unless its head is listed already.
pub fn State.list_fork(edit self, name: Str, fork: Fork) {
  if @saved_fork_number(name, fork.head) is none {
    @forks.insert((name, @forks.count_under(name) + 1), fork)
  }
}

// Lists the heads of these records, in order. Each is its head's first signed record.
pub fn State.list_records(edit self, name: Str, first_records: [Int], found_at: Moment) {
  claim @adds_only_forks_of(old self, name, first_records)
  claim if first_records.is_empty() { identical(@forks, old @forks) }

  for record in first_records { @list_fork(name, @fork_of(name, record, found_at)) }
}

// Whether each fork is as it was `before`, or else is new, and is the head of one of these records.
pub spec fn State.adds_only_forks_of(self, before: State, name: Str, records: [Int]) -> Bool {
  every key: ForkKey {
    identical(@forks.row(key), before.forks.row(key))
      or (before.forks.row(key) is none
        and key.0 == name
        and @forks.row(key) is some(fork)
        and fork.upload is some(record)
        and records.has(record)
        and @uploads.row((name, record))?.head == fork.head)
  }
}

pub fn State.fork_of(self, name: Str, first_record: Int, found_at: Moment) -> Fork {
  upload = @uploads.get((name, first_record)) else panic("a fork's record is saved")
  Fork { head: upload.head, signature: upload.signature, upload: first_record, found_at }
}
