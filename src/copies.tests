import tasks
import server/scenarios {
  anonymous, kill, power_loss, remove_file, set_disk_fault, start, wait, write_file,
  count_files_containing, read_file,
}
import ./main
import ./samples { altered, numbered }
import ./scenes {
  check_head, fork_form, form_for, is_pinned_at, new_publisher, pinned_publisher, post_form,
  sign_up, with_server,
}

with scenarios

test "just the segments that move a pin are copied" {
  with_server(() => {
    script = pinned_publisher(sign_up("ann"))
    growing = form_for(numbered(7), from: 5)
    for form in [fork_form("x"), form_for(numbered(5), from: 5), growing, growing] {
      _ = post_form(script, form)
    }

    expect read_file("data/copies/audit-5") == "r0\nr1\nr2\nr3\nr4\n"
    expect read_file("data/copies/audit-7") == "r5\nr6\n"
    expect count_files_containing("x\nr1\n") == 1 and count_files_containing("r5\nr6\n") == 3
  })
}

fn standing_of(records: [Text]) -> Text {
  check_head(form_for(records, from: 0)).text_at("standing")
}

test "a segment of any size is found again when its copy is missing or damaged" {
  size = each(5, 65_535, 65_536, 65_537, 131_072, 300_000)
  with_server(() => {
    script = new_publisher(sign_up("ann"), "audit")
    (records, other) = (["a", "b".repeat(size - 3)], ["z", "b".repeat(size - 3)])
    expect post_form(script, form_for(records, from: 0)).int_at("segment.bytes") == size

    // This one's file is as large, and newer.
    wait(1s)
    expect post_form(script, form_for(other, from: 0)).status() == 409
    for damaged in [form_for(other, from: 0).segment, "a\n", ""] {
      write_file("data/copies/audit-2", damaged)
      expect standing_of(["a"]) == "consistent" and standing_of(["z"]) == "forked"
    }

    remove_file("data/copies/audit-2")
    expect standing_of(["a"]) == "consistent" and standing_of(["z"]) == "forked"
  })
}

test "a check that races with the upload that passes its head is answered" {
  with_server(() => {
    script = pinned_publisher(sign_up("ann"))
    (_, standing) = simulate(
      only: [],
      () => tasks.all(
        () => post_form(script, form_for(numbered(9), from: 5)),
        () => {
          _ = anonymous().get("/logs/audit/watch?after=5")
          standing_of(numbered(7))
        },
      ),
    )

    expect standing == "consistent"
  })
}

test "whatever fails, a pinned segment can be read back, and there's no copy without a pin" {
  set_time_limit(5m)
  with_server(() => {
    script = pinned_publisher(sign_up("ann"))
    _ = simulate(() => post_form(script, form_for(numbered(9), from: 5)))
    power_loss()
    start([])
    expect standing_of(numbered(3)) == "consistent"
    if is_pinned_at(numbered(9)) {
      expect standing_of(numbered(7)) == "consistent" and standing_of(altered(8, at: 7)) == "forked"
    } else {
      expect read_file("data/copies/audit-9") is none
    }
  })
}

test "a start makes the copies that are missing or short" {
  with_server(() => {
    ann = sign_up("ann")
    for log in ["audit", "other"] { _ = pinned_publisher(ann, log) }
    kill()
    remove_file("data/copies/audit-5")
    write_file("data/copies/other-5", "r0\n")
    start([])
    for log in ["audit", "other"] {
      expect read_file("data/copies/{log}-5") == "r0\nr1\nr2\nr3\nr4\n"
    }
  })
}

test "a start with no room for a copy still answers from the original" {
  with_server(() => {
    _ = pinned_publisher(sign_up("ann"))
    kill()
    remove_file("data/copies/audit-5")
    set_disk_fault(:full)
    start([])
    expect standing_of(numbered(3)) == "consistent"
    expect read_file("data/copies/audit-5") is none
  })
}

test "where no copy can be written, an upload is accepted and its original is read" {
  scenarios.run(main.main, files: [("data/copies", "a plain file")], () => {
    _ = pinned_publisher(sign_up("ann"))
    for _ in 0..2 {
      expect standing_of(numbered(3)) == "consistent"
      forked = check_head(form_for(altered(3, at: 0), from: 0))
      expect forked.text_at("standing") == "forked" and forked.int_at("fork") == 1
      expect read_file("data/copies") == "a plain file"
      kill()
      start([])
    }
  })
}

test "a start that stops copying partway answers from its copies and from the other originals" {
  with_server(() => {
    (ann, logs) = (sign_up("ann"), ["a", "b", "c"])
    for log in logs {
      _ = post_form(new_publisher(ann, log), form_for([log, "r1"], from: 0, log))
    }

    kill()
    for log in logs { remove_file("data/copies/{log}-2") }
    write_file("data/copies/b-2/in the way", "")
    start([])
    expect read_file("data/copies/a-2") == "a\nr1\n" and read_file("data/copies/c-2") is none
    for log in logs {
      expect check_head(form_for([log], from: 0, log)).text_at("standing") == "consistent"
    }
  })
}
