// Tells auditors about each new head or fork, by long polling.
import error
import json { Json }
import server/http { Anyone, Request }
import server/updates
import server/verbs { Verbs }
import ./fork_list
import ./state { database, State }
import ./views { ForkView, PinView }

const batch_size = 100

pub fn add_routes(edit router: http.Router<Text>) { router.stream("GET /logs/:name/watch", watch) }

// `after` is the size of the last head that the auditor heard of, and `forks_after` is the number
// of the last fork. One who leaves that out isn't told of forks.
data Seen is http.Query { after: Size?, forks_after: Size? }

data News is Json { heads: List<PinView>, forks: List<ForkView>? }

// A new watcher starts with the head that's pinned now, and one who's behind gets all they missed.
fn watch(_: Anyone, edit out: http.Stream, request: Request, name: Str, seen: Seen) {
  log = database.read(request, state => error.found(state.logs.get(name)))
  first_size: Int = match seen.after {
    some(size) => size + 1
    none => log.pin?.head.size else 0
  }

  _ = updates.long_poll(request, "", updates.PollOptions {}, edit out, () => {
    state = database.state()
    (state.logs.get(name)?.pin is some(pin) and pin.head.size >= first_size)
      or (seen.forks_after is some(last) and fork_list.count(state, name) > last)
  })

  news = database.read(request, state => News {
    heads: heads_from(state, name, first_size),
    forks: seen.forks_after.map(last => ForkView.after(state, name, last, batch_size)),
  })

  out.send(http.json_of(200, news))
}

fn heads_from(state: State, name: Str, first_size: Int) -> List<PinView> {
  rows = state.uploads.all_by(it => it.pin).under(name).from((name, first_size)).limit(batch_size)
  rows.to_list().map((((_, number), upload)) => {
    PinView.of(upload.pin(number) else panic("the index only has uploads that set a pin"))
  })
}
