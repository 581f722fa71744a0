// The accounts of those who own logs. One can't be deleted, since its logs are kept for good.
import error
import json { Json }
import settings
import server/account
import server/http { Anyone, NoLimit, Request, Response, SignedIn }
import server/members
import server/verbs { Verbs }
import ./admission { Admission }
import ./state { database }

pub fn add_routes(edit router: http.Router<Text>) {
  router.write("POST /logout", log_out)
  router.with(members.slow, group => {
    group.write("POST /join", join)
    group.write("POST /login", log_in)
    group.write("PUT /password", change_password)
  })
}

// server/members limits the rate of these two itself.
fn join(_: Anyone<NoLimit>, request: Request) -> Response {
  // This comes first, so that a stranger can't learn which names are taken. A body that can't be
  // read has no code.
  code = account.text_if_sent(request, "code") catch _ { none }
  if not settings.Given<Admission>.get().admits(code) {
    fail error.forbidden("joining takes the operator's code", code: "bad_join_code")
  }

  members.sign_up_by_name(request, database)
}

fn log_in(_: Anyone<NoLimit>, request: Request) -> Response {
  members.log_in_by_name(request, database)
}

fn log_out(caller: SignedIn<Text>, request: Request) -> Response {
  members.log_out(request, caller, database)
}

data NewPassword is Json { password: account.Password, new_password: account.Password }

// This ends all of the caller's sessions, and replies as a login does. API keys belong to a log and
// not to its owner, so they go on working.
fn change_password(caller: SignedIn<Text>, request: Request, new: NewPassword) -> Response {
  members.new_password(request, caller, new.password, new.new_password, database, (_, member) => {
    member.to_response()
  })
}
