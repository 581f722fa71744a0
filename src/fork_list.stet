// A log's forks as routes show them, whether they're saved or are old ones that aren't saved yet.
import ./consistency { Head }
import ./old_forks
import ./state { Fork, State }

pub fn count(state: State, name: Str) -> Int {
  old_forks.with_unsaved(state, name, records => records.size) else state.forks.count_under(name)
}

pub fn number_of(state: State, name: Str, head: Head) -> Int? {
  old_forks.with_unsaved(state, name, records => {
    at = records.partition_point(record => {
      listed = state.uploads.get((name, record))?.head else panic("it was found in the records")
      (listed.size, listed.root) < (head.size, head.root)
    })

    if state.uploads.get((name, try records.get(at)))?.head == head { at + 1 } else { none }
  }) else state.saved_fork_number(name, head)
}

// Up to `limit` of a log's forks, starting with the one after number `last`.
pub fn after(state: State, name: Str, last: Size, limit: Size) -> List<Fork> {
  old_forks.with_unsaved(state, name, records => {
    records[min(last, records.size)..].first_items(limit)
      .map(record => state.fork_of(name, record, old_forks.found_at(state, name)))
  }) else state.forks.all().under(name).after((name, last)).limit(limit).values()
}
