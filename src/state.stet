// The stored data, and the rules that every change to it has to pass.
import server/saved_state { Tx }
import server/store
import ./judging { PublicKey }

const name_characters = ascii_set_where(c => c is 'a'..='z' | '0'..='9' | '-' | '_' | '.')

// A name is part of a path and of a signed message, so it has one spelling and needs no escapes.
pub type LogName = Text
  where 1 <= it.size <= 100 and it.skip(0, name_characters) == it.size and not it.starts_with("."),
    "must be 1 to 100 of a-z, 0-9, '-', '_' and '.', and not start with '.'"

// `owner` is the id of the member who registered it.
pub data AuditLog { owner: Text, public_key: PublicKey }

pub data LogIndexes { pub owner: store.Index<Text> }

LogIndexes is store.Indexes<Text, AuditLog> {
  fn add_keys(edit self, _name: Text, log: AuditLog) { @owner.add(log.owner) }
}

pub type State {
  pub logs: store.Table<Text, AuditLog, store.InMemory, LogIndexes> = store.Table(),  // by name
}

pub State is store.Tables

pub const database = saved_state.Database<State>.new()

pub State is saved_state.Stored {
  keeps_members = true

  fn rules(before: State, after: State, edit tx: Tx) {
    State { logs } = after

    logs_last = logs.all_changes(before.logs, (_, old_log, new_log) => {
      was = old_log else return true
      new_log is some(log) and log.owner == was.owner and log.public_key == was.public_key
    })

    kept_logs = tx.keeps_rule("a log keeps its name, its owner and its key", logs_last)
    proved require kept_logs
  }
}
