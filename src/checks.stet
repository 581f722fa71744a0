// Lets anyone ask for the standing of a signed head that they were shown.
import error
import json { Json }
import server/http { Anyone, NoLimit, Request }
import server/rules
import server/saved_state
import server/slots
import server/verbs { Verbs }
import ./consistency { Head }
import ./ed25519 { Signature }
import ./fork_list
import ./hex
import ./judging
import ./old_forks
import ./segments
import ./settling { Standing }
import ./state { database, AuditLog, Fork, State, max_checked_forks }

// Without a `time_limit`, a check never takes one of the server's places for uploads. Its low
// priority leaves room for other short requests, such as a publisher's read of its head.
const options = http.Options { priority: :low, cpu: 2s }

// Each may hash a whole segment. The rest wait.
const max_checks_at_once = 2

pub fn add_routes(edit router: http.Router<Text>) {
  router.with(options, group => group.write("POST /logs/:name/checks", receive))
}

data SignedHead is Json { size: Size, root: Text, signature: Text }

data Finding { standing: Standing, fork: Int? }
Finding is Json { writes_null = true }

fn receive(_: Anyone<NoLimit>, request: Request, name: Str, sent: SignedHead) -> Finding {
  claim if succeeds { examine(name: name) returned result }

  root = error.check_field("root", hex.to_array<32>(sent.root), "must be 64 hex digits")
  signature =
    error.check_field("signature", hex.to_array<64>(sent.signature), "must be 128 hex digits")
  head = Head { size: sent.size, root }
  slots.run_when_free("checks", () => max_checks_at_once, 10s, () => {
    examine(request, name, head, signature)
  }) else fail error.new(503, "too many checks are waiting", code: "busy")
}

fn examine(request: Request, name: Str, head: Head, signature: Signature) -> Finding {
  // No standing is looked up, and no fork is listed, for a head that the log's final key didn't
  // sign.
  claim before look_up(_, log_name, looked_up, _) {
    log_name == name and looked_up == head and any verify(_, asked, signed, given) returned log {
      (asked, signed, given) == (name, head, signature) and log.pin is not none
    }
  }

  claim before list(_, log_name, fork) {
    log_name == name
      and (fork.head, fork.signature) == (head, signature)
      and any verify(_, asked, signed, given) returned log {
        (asked, signed, given) == (name, head, signature) and log.pin is not none
      }
  }

  // Once its signature has passed, a head of a log with no pin is `pending`.
  claim if succeeds {
    verify(name: name, head: head, signature: signature) returned _
  }

  claim every verify(_, _, _, _) returned log {
    if log.pin is none {
      succeeds and result == Finding { standing: :pending, fork: none }
    }
  }

  // This comes first, so that nobody can try a guess at a private log's records here.
  verified_by = verify(request, name, head, signature)

  // With no pin the key wasn't final, so a second look at the log could find another key's tree.
  if verified_by.pin is none { return Finding { standing: :pending, fork: none } }

  finding = look_up(request, name, head, none)
    else look_up(request, name, head, segments.read_pinned_prefix(name, head.size))
    else panic("it was given the pinned prefix")
  if finding.standing != :forked or finding.fork is not none { return finding }

  old_forks.save(name)

  // Once a log has no room, a check doesn't even wait among the store's writers.
  fork = if has_room(database.state(), name) {
    database.change(rules.no_caller(), (state, tx) => {
      list(edit state, name, Fork { head, signature, upload: none, found_at: tx.now })
    })
  } else {
    database.state().saved_fork_number(name, head)
  }

  Finding { standing: :forked, fork }
}

// Returns the log as it was when its key was read. Fails with 404 if there's no such log, and with
// 422 if that key didn't sign the head.
fn verify(request: Request, name: Str, head: Head, signature: Signature) -> AuditLog {
  claim if succeeds {
    any saved_state.Database<State>.read<AuditLog>(_, _, _) returned saved {
      identical(result, saved)
    }
  }

  log = database.read(request, state => {
    claim if succeeds {
      state.logs.row(name) is some(saved) and identical(result, saved)
    }

    error.found(state.logs.get(name))
  })

  if not request.compute(() => judging.is_signed(name, log.public_key, head, signature)) {
    fail error.new(422, "the log's key didn't sign this size and root", code: "bad_signature")
  }

  log
}

fn look_up(request: Request, name: Str, head: Head, pinned_prefix: Head?) -> Finding? {
  database.read(request, state => {
    fork = fork_list.number_of(state, name, head)
    standing =
      settling.standing_of(state, name, head, fork is not none, pinned_prefix) else return none
    Finding { standing, fork }
  })
}

fn has_room(state: State, name: Str) -> Bool {
  state.forks.count_by(it => it.checked, name) < max_checked_forks
}

// Returns the fork's number, or none if it wasn't listed and the log has no room for it.
fn list(edit state: State, name: Str, fork: Fork) -> Int? {
  claim identical(
    (state.logs, state.uploads, state.old_news),
    ((old state).logs, (old state).uploads, (old state).old_news),
  )

  _ = error.found(state.logs.get(name))
  if has_room(state, name) { state.list_fork(name, fork) }
  state.saved_fork_number(name, fork.head)
}
