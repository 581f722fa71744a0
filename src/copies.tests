import server/scenarios { count_files_containing, read_file }
import ./scenes {
  fork_form, form_for, pinned_publisher, post_form, short_records, sign_up, with_server,
}

with scenarios

test "just the segments that move a pin are copied" {
  with_server(() => {
    script = pinned_publisher(sign_up("ann"))
    growing = form_for(short_records(7), from: 5)
    for form in [fork_form("x"), form_for(short_records(5), from: 5), growing, growing] {
      _ = post_form(script, form)
    }

    expect read_file("data/copies/audit-5") == "r0\nr1\nr2\nr3\nr4\n"
    expect read_file("data/copies/audit-7") == "r5\nr6\n"
    expect count_files_containing("x\nr1\n") == 1 and count_files_containing("r5\nr6\n") == 3
  })
}
