// Tells auditors about each new head, as a server-sent event whose id is the tree's size.
import error
import json
import sse
import server/http { Anyone, Request }
import server/rules
import server/updates
import server/verbs { Verbs }
import ./state { database, State }
import ./views { PinView }

const batch_size = 100

pub fn add_routes(edit router: http.Router<Text>) { router.stream("GET /logs/:name/watch", watch) }

data Resumed is http.Header { last_event_id: Size? }

// A new watcher starts with the head that's pinned now, and one who resumes gets all they missed.
fn watch(_: Anyone, edit out: http.Stream, request: Request, name: Str, resumed: Resumed) {
  log = database.read(request, state => error.found(state.logs.get(name)))
  first_size: Int = match resumed.last_event_id {
    some(size) => size + 1
    none => log.pin?.head.size else 0
  }

  updates.stream(
    request,
    rules.no_caller(),
    updates.Options {},
    edit out,
    first_size,
    () => (database.state(), database.members()),
    (state, next_size, events) => push_heads(state, name, edit next_size, edit events),
  )
}

// Pushes a batch of the heads whose size is `next_size` or more, and moves that past them.
fn push_heads(
  state: State,
  name: Str,
  edit next_size: Int,
  edit events: List<sse.Event>,
) -> updates.Next {
  rows = state.uploads
    .all_by(it => it.pin)
    .under(name)
    .from((name, next_size))
    .limit(batch_size)
    .to_list()
  for ((_, number), upload) in rows {
    pin = upload.pin(number) else panic("the index only has uploads that set a pin")
    events.push(sse.Event {
      id: "{pin.head.size}",
      name: "head",
      data: json.encode(PinView.of(pin)),
    })

    next_size = pin.head.size + 1
  }

  if rows.size == batch_size { :more } else { :wait }
}
