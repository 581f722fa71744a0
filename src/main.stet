// Pins the signed root of each append-only log, and records any attempt to rewind one. NOTES.md
// lists the rules that must always hold.
import cores
import error
import io
import multipart
import settings
import system
import server/account
import server/attachments
import server/auth
import server/config
import server/http
import server/members
import server/saved_state
import server/slots
import ./accounts
import ./admission { Admission }
import ./api_key_routes
import ./checks
import ./copies
import ./history
import ./logs
import ./merkle
import ./old_forks { OldForks }
import ./pinning
import ./quotas { Quotas }
import ./segments
import ./state { database, State }
import ./uploads
import ./watching

// No route signs anyone up until that same request has been admitted.
claim before account.sign_up_with_rules(_, _, _, _, _) inside accounts.join {
  Admission.admits returned true
}

// A record is only made by `pinning.record`, for a segment that `uploads.receive` has just stored.
claim before state.State.add_upload(_, _, _) inside pinning.record { true }
claim before pinning.record(_, _, _, _, _, _, _) inside uploads.receive { true }
claim before pinning.record(_, _, _, _, _, _, _) inside attachments.create { true }

// A form and its leaves take far more memory than the server sets aside for a request. So no route
// reads a form, hashes a record or stores a segment until it has one of a limited number of slots.
// `OldForks.find` needs none, since it runs before the server listens.
claim before multipart.read_with_files(_, _) inside slots.run_when_free { true }
claim before merkle.leaf_hasher() inside slots.run_when_free, OldForks.find { true }
claim before segments.read_pinned_prefix(_, _) inside slots.run_when_free { true }
claim before attachments.create(_, _, _, _, _, _, _) inside slots.run_when_free { true }

// Only one route sends a stored file.
claim before attachments.send(_, _, _, _, _, _) inside history.download { true }

fn add_routes(edit router: http.Router<Text>) {
  accounts.add_routes(edit router)
  logs.add_routes(edit router)
  api_key_routes.add_routes(edit router)
  uploads.add_routes(edit router)
  history.add_routes(edit router)
  checks.add_routes(edit router)
  watching.add_routes(edit router)
  router.background(old_forks.save_all)
  router.health("/healthz", () => true)
}

fn sign_in(request: http.SignInRequest) -> auth.SignIn<Text> {
  members.identify_caller(request, database.members())
}

// A build's first start on older data adds a few KB to the store, and the library won't take those
// from the room that it keeps for a full disk. So that room is given up, and the library sets it
// aside again once it can.
fn open_store(options: saved_state.Options) -> saved_state.OpenStore<State> {
  database.open(options) catch error.Error { status: 507, .. } {
    io.remove("{settings.path("DATA") else "data"}/state.room")
    database.open(options)
  }
}

pub fn main() {
  system.private_file_modes()
  host = settings.host("HOST") else "127.0.0.1"
  port = settings.port("PORT") else 8080
  http_config = http.Config { max_body: 65_536, logged_params: ["name"] }
  admission = Admission.from_settings()
  quotas = Quotas.from_settings()
  no_quotas = attachments.Options {
    max_bytes_per_owner: system.no_limit,
    max_files_per_owner: system.no_limit,
  }

  store_options = saved_state.Options { files: no_quotas }

  // The settings are checked first, since opening the data may upgrade it for good.
  http_config.validate(host)
  with saved_state.Store = open_store(store_options),
      settings.Given = settings.give(admission),
      settings.Given = settings.give(quotas) {
    with settings.Given = settings.give(database.state().count_old_news()),
        settings.Given = settings.give(copies.make_missing()),
        settings.Given = settings.give(OldForks.find()) {
      cores.each(config.core_count(port), _ => {
        http.serve(
          host,
          port,
          http_config,
          sign_in,
          http.coded_errors,
          add_routes,
          store: database.upkeep(),
        )
      })
    }
  }
}
