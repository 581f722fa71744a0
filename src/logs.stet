// Registering a log, and looking one up.
import error
import json { Json }
import server/http { Anyone, Created, Reply, Request, Response, SignedIn }
import server/verbs { Verbs }
import ./ed25519 { PublicKey }
import ./hex
import ./state { database, AuditLog, LogName }
import ./views { LogView, PageSize, PinView }

const max_logs_per_owner = 100

pub fn add_routes(edit router: http.Router<Text>) {
  router.write("POST /logs", register)
  router.read("GET /logs", list)
  router.read("GET /logs/:name", show)
  router.read("GET /logs/:name/head", show_head)
}

// A log keeps its key for good, so one that could never sign is refused now.
fn public_key_of(text: Str) -> PublicKey? {
  key = try hex.to_array<32>(text)
  if ed25519.is_usable(key) { key } else { none }
}

data NewLog is Json { name: LogName, public_key: Text, public_segments: Bool = false }

fn register(caller: SignedIn<Text>, request: Request, new: NewLog) -> Response {
  public_key = error.check_field(
    "public_key",
    public_key_of(new.public_key),
    "must be an Ed25519 public key, as 64 hex digits",
  )

  database.write(request, caller, (state, tx) => {
    if state.logs.has(new.name) {
      fail error.conflict("that name is taken", code: "name_taken")
    }

    if state.logs.count_by(it => it.owner, tx.user_id) >= max_logs_per_owner {
      fail error.conflict("you have too many logs", code: "too_many_logs")
    }

    log = AuditLog {
      owner: tx.user_id,
      public_key,
      has_public_segments: new.public_segments,
      has_saved_forks: true,
    }

    state.logs.insert(new.name, log)
    Created(LogView.of(state, new.name, log)).respond()
  })
}

data Wanted is http.Query { from: Text = "", limit: PageSize = 50 }

data LogPage { logs: List<LogView>, next: Text? }
LogPage is Json { writes_null = true }

fn list(_: Anyone, request: Request, wanted: Wanted) -> LogPage {
  database.read(request, state => {
    page =
      state.logs.all().page(wanted.from, wanted.limit, (name, log) => LogView.of(state, name, log))
    LogPage { logs: page.items, next: page.next }
  })
}

fn show(_: Anyone, request: Request, name: Str) -> LogView {
  database.read(request, state => LogView.of(state, name, error.found(state.logs.get(name))))
}

fn show_head(_: Anyone, request: Request, name: Str) -> PinView {
  log = database.read(request, state => error.found(state.logs.get(name)))
  PinView.of(log.pin else fail error.new(404, "nothing has been pinned yet", code: "not_pinned"))
}
