// Finds the forks among records that were saved before forks were listed.
//
// The store refuses changes while its memory or its disk is full, and the server has to start and
// show them anyway. So they're worked out at each start until they're saved, and routes read a
// log's forks through src/fork_list.stet. A log gets no new record or fork before that, so they
// come out the same each time, numbers and times included.
import settings
import server/rules
import ./segments
import ./settling
import ./state { database, State }

// Other writers wait while a batch is saved.
const batch_size = 5000

// Each log whose forks weren't all saved at the start, with the number of each fork's first record,
// in order of size and then root. Memory may have no room for more than those numbers.
pub type OldForks { by_log: Map<Text, List<Int>> = Map() }

// Fails if a segment that it needs can't be read.
pub fn OldForks.find() -> OldForks {
  var unsaved = OldForks {}
  state = database.state()
  for row in state.logs.all() {
    if not row.value().has_saved_forks { unsaved.by_log[row.key()] = find_in(state, row.key()) }
  }

  unsaved
}

fn find_in(state: State, name: Str) -> List<Int> {
  var found = List<Int>()
  pin = state.logs.get(name)?.pin else return found
  for row in state.uploads.all_by(it => it.pin).under(name) {
    upload = row.value()
    if settling.reaches_other_heads(state, name, upload) {
      segments.with_span(name, upload, span => {
        found.append(settling.contradicted(state, name, upload, span))
      })
    }
  }

  for row in state.uploads.all_by(it => it.signed_head).under(name).after((name, pin.head.size)) {
    upload = row.value()
    if not settling.proof_shows_fork(upload) { continue }
    first = state.first_signed(name, upload.head) else panic("this record is signed")
    if found.last() != first { found.push(first) }
  }

  found
}

// Passes `f` the first records of a log's forks. Returns none if its forks are all in the store.
pub fn with_unsaved<R: Owned>(state: State, name: Str, f: fn([Int]) -> R) -> R? {
  if try state.logs.get(name)?.has_saved_forks { return none }
  unsaved = settings.Given<OldForks>.get()
  f(unsaved.by_log.get(name) else panic("a log that's registered now has no old forks"))
}

// A log's old forks count as found when its last upload came.
pub fn found_at(state: State, name: Str) -> Moment {
  state.uploads.get((name, state.uploads.count_under(name)))?.received_at
    else panic("a log with an old fork has a record")
}

// If this fails, the server runs it again later.
pub fn save_all() {
  for name, _ in settings.Given<OldForks>.get().by_log { save(name) }
}

// Call this before adding a record or a fork to a log.
pub fn save(name: Str) {
  while database.state().logs.get(name)?.has_saved_forks == false {
    database.change(rules.no_caller(), (state, _) => save_batch(edit state, name))
  }
}

fn save_batch(edit state: State, name: Str) {
  saved = state.forks.count_under(name)
  batch =
    with_unsaved(state, name, records => copy records[saved..].first_items(batch_size)) else return
  if not batch.is_empty() { state.list_records(name, batch, found_at(state, name)) }
  if batch.size < batch_size {
    _ = state.logs.update(name, log => log.has_saved_forks = true)
  }
}
