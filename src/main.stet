// Pins the signed root of each append-only log, and records any attempt to rewind one. NOTES.md
// lists the rules that must always hold.
import cores
import settings
import system
import server/auth
import server/config
import server/http
import server/members
import server/saved_state
import ./accounts
import ./history
import ./log_keys
import ./logs
import ./state { database }
import ./uploads
import ./watching

fn add_routes(edit router: http.Router<Text>) {
  accounts.add_routes(edit router)
  logs.add_routes(edit router)
  log_keys.add_routes(edit router)
  uploads.add_routes(edit router)
  history.add_routes(edit router)
  watching.add_routes(edit router)
  router.health("/healthz", () => true)
}

fn sign_in(request: http.SignInRequest) -> auth.SignIn<Text> {
  members.identify_caller(request, database.members())
}

pub fn main() {
  system.private_file_modes()
  host = settings.host("HOST") else "127.0.0.1"
  port = settings.port("PORT") else 8080
  http_config = http.Config { max_body: 65_536, logged_params: ["name"] }

  // The settings are checked first, since opening the data may upgrade it for good.
  http_config.validate(host)
  with saved_state.Store = database.open() {
    cores.each(config.core_count(port), _ => {
      http.serve(
        host,
        port,
        http_config,
        sign_in,
        http.coded_errors,
        add_routes,
        store: database.upkeep(),
      )
    })
  }
}
