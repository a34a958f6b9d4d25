// What becomes of the folder that the command is given.
import file_details
import io
import server/scenarios {
  check_all_or_nothing, check_concurrent, read_file, run_command, write_file,
}
import /src/main { refused, run_on, up_to_three, with_tool }

// Makes `out`, an empty folder that's shared with group 50.
fn make_shared_folder(mode: Int = 0o2770) {
  file_details.make_folder("out", 0o700)
  file_details.chown("out", none, 50)
  file_details.chmod("out", mode)
}

fn group_and_mode(path: Path) -> (Int, Int)? {
  file_details.metadata(path, follow: false).map(found => (found.group, found.mode))
}

test "a folder that is in use is left alone" with scenarios {
  with_tool(() => {
    write_file("out/notes", "mine")
    expect run_on(up_to_three) == refused(["out: it already exists"], exit_code: 2)
    expect read_file("out/notes") == "mine" and io.list_names("out") == ["notes"]
  })
}

test "an empty folder keeps its group and its permission bits" with scenarios {
  with_tool(() => {
    make_shared_folder()
    expect run_command("trees out").exit_code == 0 and read_file("out/in/drz001.in") is not none
    expect group_and_mode("out") == (50, 0o2770)
  })
}

test "a folder whose access can't be kept is left as it was" with scenarios {
  with_tool(() => {
    (mode, reason) = each(
      (0o2770, "you aren't allowed to give a folder its group"),
      (0o550, "its owner isn't allowed to read, write and enter it"),
    )
    make_shared_folder(mode)
    file_details.chown("out", 1000, none)
    scenarios.main_host().edit_disk(disk => {
      disk.user = 1000
      disk.group = 1000
    })

    expect run_command("trees out")
      == refused(["out: can't keep who may enter it, as {reason}"], exit_code: 2)
    expect group_and_mode("out") == (50, mode) and io.list_names("out").is_empty()
    expect group_and_mode(".partial-tree-of-out") is none
  })
}

test "whatever fails, there is a whole pack or none" with scenarios {
  with_tool(() => {
    if each(false, true) { make_shared_folder() }
    check_all_or_nothing("trees out")
  })
}

test "two runs at once don't mix their packs" with scenarios {
  with_tool(() => {
    if each(false, true) { make_shared_folder() }
    check_concurrent("trees out", "counting out", busy: ["busy"])
  })
}
