// Registering a log, correcting its public key, and looking one up.
import error
import json { Json }
import server/account
import server/http { Anyone, Created, Reply, Request, Response, SignedIn }
import server/members
import server/saved_state
import server/verbs { Verbs }
import ./ed25519 { PublicKey }
import ./hex
import ./state { database, AuditLog, LogName, State }
import ./views { LogView, PageSize, PinView }

const max_logs_per_owner = 100

pub fn add_routes(edit router: http.Router<Text>) {
  router.write("POST /logs", register)
  router.with(members.slow, group => group.write("PUT /logs/:name/public_key", replace_key))
  router.read("GET /logs", list)
  router.read("GET /logs/:name", show)
  router.read("GET /logs/:name/head", show_head)
}

// Fails with 400 for a key that nobody could sign for, or that anyone could.
fn public_key_of(text: Str) -> PublicKey {
  usable = if hex.to_array<32>(text) is some(key) and ed25519.is_usable(key) { key } else { none }
  error.check_field("public_key", usable, "must be an Ed25519 public key, as 64 hex digits")
}

data NewLog is Json { name: LogName, public_key: Text, public_segments: Bool = false }

fn register(caller: SignedIn<Text>, request: Request, new: NewLog) -> Response {
  public_key = public_key_of(new.public_key)
  database.write(request, caller, (state, tx) => {
    if state.logs.has(new.name) {
      fail error.conflict("that name is taken", code: "name_taken")
    }

    if state.logs.count_by(it => it.owner, tx.user_id) >= max_logs_per_owner {
      fail error.conflict("you have too many logs", code: "too_many_logs")
    }

    log = AuditLog {
      owner: tx.user_id,
      public_key,
      has_public_segments: new.public_segments,
      has_saved_forks: true,
    }

    state.logs.insert(new.name, log)
    Created(LogView.of(state, new.name, log)).respond()
  })
}

// Only a log's owner may replace its public key, or manage its API keys.
pub fn check_owner(state: State, name: Str, member_id: Str) {
  if error.found(state.logs.get(name)).owner != member_id {
    fail error.forbidden("only the log's owner may manage its keys")
  }
}

data NewPublicKey is Json { public_key: Text, password: account.Password }

// This takes the password, so that a stolen session can't take over a log.
fn replace_key(caller: SignedIn<Text>, request: Request, name: Str, new: NewPublicKey) -> Response {
  claim before saved_state.Database.write(_, _, _, _) {
    members.confirm_password(by: caller, password: new.password) returned _
  }

  database.read(request, state => check_owner(state, name, caller.id))
  members.confirm_password(request, caller, new.password, database)
  public_key = public_key_of(new.public_key)

  // An upload is judged inside its own change, so it either comes before this or meets the new key.
  database.write(request, caller, (state, tx) => {
    check_owner(state, name, tx.user_id)
    if state.is_key_in_use(name) {
      fail error.conflict("the log already has a head that its key signed", code: "key_in_use")
    }

    log = AuditLog { ..error.found(state.logs.get(name)), public_key }
    state.logs.put(name, log)
    http.json_of(200, LogView.of(state, name, log))
  })
}

data Wanted is http.Query { from: Text = "", limit: PageSize = 50 }

data LogPage { logs: List<LogView>, next: Text? }
LogPage is Json { writes_null = true }

fn list(_: Anyone, request: Request, wanted: Wanted) -> LogPage {
  database.read(request, state => {
    page =
      state.logs.all().page(wanted.from, wanted.limit, (name, log) => LogView.of(state, name, log))
    LogPage { logs: page.items, next: page.next }
  })
}

fn show(_: Anyone, request: Request, name: Str) -> LogView {
  database.read(request, state => LogView.of(state, name, error.found(state.logs.get(name))))
}

fn show_head(_: Anyone, request: Request, name: Str) -> PinView {
  log = database.read(request, state => error.found(state.logs.get(name)))
  PinView.of(log.pin else fail error.new(404, "nothing has been pinned yet", code: "not_pinned"))
}
