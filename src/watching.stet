// Tells auditors about each new head, by long polling.
import error
import json { Json }
import server/http { Anyone, Request }
import server/updates
import server/verbs { Verbs }
import ./state { database, State }
import ./views { PinView }

const batch_size = 100

pub fn add_routes(edit router: http.Router<Text>) { router.stream("GET /logs/:name/watch", watch) }

// `after` is the size of the last head that the auditor heard of.
data Seen is http.Query { after: Size? }

data News is Json { heads: List<PinView> }

// A new watcher starts with the head that's pinned now, and one who's behind gets all they missed.
fn watch(_: Anyone, edit out: http.Stream, request: Request, name: Str, seen: Seen) {
  log = database.read(request, state => error.found(state.logs.get(name)))
  first_size: Int = match seen.after {
    some(size) => size + 1
    none => log.pin?.head.size else 0
  }

  _ = updates.long_poll(request, "", updates.PollOptions {}, edit out, () => {
    database.state().logs.get(name)?.pin is some(pin) and pin.head.size >= first_size
  })

  heads = database.read(request, state => heads_from(state, name, first_size))
  out.send(http.json_of(200, News { heads }))
}

fn heads_from(state: State, name: Str, first_size: Int) -> List<PinView> {
  rows = state.uploads.all_by(it => it.pin).under(name).from((name, first_size)).limit(batch_size)
  rows.to_list().map((((_, number), upload)) => {
    PinView.of(upload.pin(number) else panic("the index only has uploads that set a pin"))
  })
}
