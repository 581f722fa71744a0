// Finds the forks among records that were saved before forks were listed.
//
// The store refuses changes while its memory or its disk is full, and the server has to start and
// show them anyway. So they're worked out at each start until they're saved. A log gets no new
// record or fork before that, so they come out the same each time, numbers and times included.
import error
import settings
import server/rules
import server/store
import ./segments
import ./settling
import ./state { database, Forks, State, add_fork }

// Other writers wait while a batch is saved.
const batch_size = 5000

pub type Backlog { logs: List<Text> = [], forks: Forks = store.Table() }

// Fails if a segment that it needs can't be read.
pub fn Backlog.find() -> Backlog {
  var backlog = Backlog {}
  state = database.state()
  for row in state.logs.all() {
    if row.value().has_saved_forks { continue }
    backlog.logs.push(row.key())
    backlog.find_in(state, row.key())
  }

  backlog
}

fn Backlog.find_in(edit self, state: State, name: Str) {
  pin = state.logs.get(name)?.pin else return
  last = state.uploads.get((name, state.uploads.count_under(name))) else panic("a pin has a record")
  for row in state.uploads.all_by(it => it.pin).under(name) {
    upload = row.value()
    var reached =
      settling.suspects(state, name, upload.pinned_before, upload.head.size, last.received_at)
    reached.retain(suspect => suspect.head != upload.head)
    if reached.is_empty() { continue }
    span = segments.span_of(name, upload)
    for fork in settling.contradicted(reached, span.base, span.start, span.leaves) {
      add_fork(edit @forks, name, fork)
    }
  }

  for row in state.uploads.all_by(it => it.signed_head).under(name).after((name, pin.head.size)) {
    upload = row.value()
    if settling.shows_fork(upload) {
      fork = settling.as_fork(state, (name, row.key().1), upload, last.received_at)
      add_fork(edit @forks, name, fork)
    }
  }
}

pub fn get() -> Frozen<Backlog> { settings.Given<Backlog>.get() }

// The table that has this log's forks. Read them through this, and not from the State.
pub fn Backlog.forks_of(self, state: State, name: Str) -> read Forks {
  if state.logs.get(name)?.has_saved_forks == false { @forks } else { state.forks }
}

// If this fails, the server runs it again later.
pub fn save_all() {
  for name in get().logs { save(name) }
}

// Call this before adding a record or a fork to a log.
pub fn save(name: Str) {
  while database.state().logs.get(name)?.has_saved_forks == false {
    database.change(rules.no_caller(), (state, _) => get().save_batch(edit state, name))
  }
}

fn Backlog.save_batch(self, edit state: State, name: Str) {
  _ = error.found(state.logs.get(name))
  rest = @forks.all().under(name).after((name, state.forks.count_under(name)))
  batch = rest.limit(batch_size).values()
  for fork in batch { state.list_fork(name, fork) }
  if batch.size < batch_size {
    _ = state.logs.update(name, log => log.has_saved_forks = true)
  }
}
