// test/data_before_forks is a data folder of the last build that had no standings. Here T is the
// numbered records, X has "x" in place of r0, and Y has "y" in place of r7. Each log in it was
// pinned at T(5), and was then sent these:
// - honest: T(3) from 0, T(15) from 10, T(12) from 5 and T(20) from 12.
// - rewritten: X(9) from 0, X(9) from 5, X(3) from 0 and an unsigned X(5).
// - broken: Y(10), Y(8) and Y(7) from 5 with empty segments, and then T(12) from 5.
// - waiting: Y(8) from 5 with an empty segment, and X(3) from 0.
import tasks
import server/attachments { fake_file }
import server/scenarios {
  TestClient, anonymous, becomes_true, read_file, write_file, as_user, checkpoint, kill, power_loss,
  set_disk_fault, start, stored_rows, wait,
}
import ./consistency { Head }
import ./fork_list
import ./main
import ./samples { altered, numbered }
import ./scenes { check_head, counts_of, forks_of, form_for, post_form, standings_of }
import ./state { AuditLog, Upload }

with scenarios

const data_before_forks = embed "../test/data_before_forks/"
const old_logs: List<Text> = ["honest", "rewritten", "broken", "waiting"]

// The API key that the log "waiting" has in that folder.
fn waiting_script() -> TestClient {
  as_user("script").with_header("authorization", "Bearer [REDACTED]")
}

fn open_or_serve() -> u8 {
  if Env.get("ONLY_OPEN") != "yes" { return main.main() }
  _ = database.open() catch e { panic("it has room: {e}") }
  0
}

// Copying the old segments may take longer than a scene's `start` waits.
fn wait_until_serving() {
  expect becomes_true(5s, () => anonymous().get("/healthz").end is :status(200))
}

// Starts the server on a disk that had room for the store's new layout, but has none for forks.
fn start_on_full_disk() {
  start(["ONLY_OPEN=yes"])
  set_disk_fault(:full)
  start(["ONLY_OPEN=no"])
  wait_until_serving()
}

// The scene has to start the server.
fn with_data_before_forks(scene: fn()) {
  paths = data_before_forks.map(((name, _)) => "data/{name}")
  files = List.filled_by(paths.size, at => (paths[at][..], data_before_forks[at].1))
  scenarios.run(open_or_serve, autostart: false, files: files, scene)
}

fn count_saved_forks() -> Int { stored_rows().count(row => row.table == "forks") }

// Returns all that's shown of the logs' forks.
fn expect_old_results() -> List<Text> {
  wait_until_serving()
  expect standings_of("honest") == List.filled(5, "consistent")
  expect forks_of("honest") == [] and counts_of("honest") == (5, 2)
  expect standings_of("rewritten") == ["consistent", "forked", "forked", "forked", "null"]
  expect forks_of("rewritten") == ["size 3, upload 4", "size 9, upload 2"]
  expect standings_of("broken") == ["consistent", "forked", "forked", "consistent", "consistent"]
  expect forks_of("broken") == ["size 8, upload 3", "size 10, upload 2"]
  expect standings_of("waiting") == ["consistent", "pending", "forked"]
  expect check_head(form_for(altered(10, at: 7, to: "y"), from: 0, log: "broken")).int_at("fork")
    == 2
  expect anonymous().get("/logs/broken/watch?after=12&forks_after=1").int_at("forks.0.size") == 10
  old_logs.map(log => anonymous().get("/logs/{log}/forks").body)
}

test "old records get standings and forks, which are saved and stay the same" {
  with_data_before_forks(() => {
    start([])
    shown = expect_old_results()
    wait(1m)
    expect count_saved_forks() == 5
    power_loss()
    start([])
    expect expect_old_results() == shown
  })
}

test "old records get the same standings and forks on a full disk" {
  with_data_before_forks(() => {
    start_on_full_disk()
    shown = expect_old_results()
    expect check_head(form_for(altered(4, at: 0), from: 0, log: "broken")).status() == 507
    expect count_saved_forks() == 0
    wait(1h)
    kill()
    start([])
    expect expect_old_results() == shown

    set_disk_fault(:ok)
    wait(2m)
    expect count_saved_forks() == 5 and expect_old_results() == shown
  })
}

test "whatever fails, new forks come after a log's old ones" {
  set_time_limit(5m)
  with_data_before_forks(() => {
    // The full disk keeps the old forks from being saved before the requests come.
    start_on_full_disk()
    first = anonymous().get("/logs/waiting/forks").json_at("forks.0")
    wait(10s)
    set_disk_fault(:ok)
    growing = form_for(numbered(12), from: 5, log: "waiting")
    hidden = form_for(altered(4, at: 0), from: 0, log: "waiting")
    _ = simulate(
      () => tasks.all(() => post_form(waiting_script(), growing), () => check_head(hidden))
    )
    wait_until_serving()
    expect post_form(waiting_script(), growing).status() == 201
    expect check_head(hidden).status() == 200
    expect anonymous().get("/logs/waiting/forks").json_at("forks.0") == first
    expect forks_of("waiting").sorted()
      == ["size 3, upload 3", "size 4, upload null", "size 8, upload 2"]
  })
}

test "an old log's first upload saves its forks, if nothing else has yet" {
  with_data_before_forks(() => {
    start_on_full_disk()
    wait(10s)
    set_disk_fault(:ok)
    expect count_saved_forks() == 0
    shrunk = form_for(altered(2, at: 0), from: 0, log: "waiting")
    expect post_form(waiting_script(), shrunk).text_at("upload.standing") == "forked"
    expect forks_of("waiting") == ["size 3, upload 3", "size 2, upload 4"]
  })
}

// A scene's full disk stays full whatever is deleted, so test/full_disk.py has the start succeed.
test "a first start that finds no room gives up the store's reserve, and loses nothing" {
  with_data_before_forks(() => {
    write_file("data/state.room", List.filled(4096, u8(0)))
    set_disk_fault(:full)
    since = checkpoint()
    start([])
    expect since.exit_codes() == [1] and read_file("data/state.room") is none
    set_disk_fault(:ok)
    start([])
    _ = expect_old_results()
  })
}

test "old forks are saved in batches, and read the same after each" {
  count = each(batch_size, batch_size + 1)
  var state = State()
  state.logs.insert("audit", AuditLog { owner: "ann", public_key: [1; 32] })
  for size in 1..=count {
    state.add_upload(("audit", size), Upload {
      head: Head { size, root: [7; 32] },
      signature: [0; 64],
      path: [],
      segment: fake_file(),
      leaf_count: 0,
      pinned_before: none,
      verdict: :refused(:bad_segment),
      received_at: Moment.from_seconds(size),
    })
  }

  found = OldForks { by_log: Map.of_pairs([("audit", List.filled_by(count, at => at + 1))]) }
  with settings.Given = settings.give(found) {
    unsaved = fork_list.after(state, "audit", 0, 2 * batch_size)
    for is_last in [false, true] {
      save_batch(edit state, "audit")
      expect state.logs.get("audit")?.has_saved_forks == is_last
      expect fork_list.after(state, "audit", 0, 2 * batch_size) == unsaved
      expect fork_list.count(state, "audit") == count
      expect fork_list.number_of(state, "audit", Head { size: count, root: [7; 32] }) == count
      expect fork_list.number_of(state, "audit", Head { size: count, root: [8; 32] }) is none
    }
  }
}
