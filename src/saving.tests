// Whole runs, on disks that are awkward or failing.
import server/scenarios { CommandResult, main_host, read_file, run_command, write_file }
import ./machine { everything, with_tool }
import ./maker
import ./pages
import ./samples { book_of }

test "the key never takes the puzzle's place" with scenarios {
  with_tool(() => {
    expect run_command("-s 1 -o both.svg -k ./both.svg").exit_code == 2
    expect read_file("both.svg") is none

    expect run_command("-s 1 -o both.svg").exit_code == 0
    expect run_command("-s 2 -o both.svg -k both.svg").exit_code == 2
    expect read_file("both.svg") == run_command("-s 1").stdout
  })
}

test "a key that can't be saved leaves yesterday's puzzle, and prints no new one" with scenarios {
  with_tool(() => {
    write_file("p.svg", "yesterday's")
    write_file("keys/old.svg", "old\n")
    for key in ["nodir/k.svg", "keys"] {
      for out in ["-o p.svg", ""] {
        failed = run_command("3 3 -s 2 {out} -k {key}")
        expect failed.exit_code == 3 and failed.stdout == "" and failed.stderr.contains(key)
        expect read_file("p.svg") == "yesterday's" and read_file("keys/old.svg") == "old\n"
      }
    }
  })
}

// Names for a page. `leads_to` is none if nothing is there and nothing can be made there.
table Place       | typed: Str        | leads_to: Str?   | is_writable: Bool {
  old_file        | "old.svg"         | "old.svg"        | true
  link_to_old     | "link_to_old"     | "old.svg"        | true
  old_in_folder   | "folder/old.svg"  | "folder/old.svg" | true
  new_file        | "new.svg"         | "new.svg"        | true
  new_by_dot      | "./new.svg"       | "new.svg"        | true
  new_in_capitals | "NEW.svg"         | "new.svg"        | true
  link_to_new     | "link_to_new"     | "new.svg"        | true
  link_to_link    | "link_to_link"    | "new.svg"        | true
  new_in_folder   | "folder/new.svg"  | "folder/new.svg" | true
  in_missing      | "missing/new.svg" | none             | false
  link_to_missing | "link_to_missing" | none             | false
  below_a_file    | "old.svg/new.svg" | none             | false
  folder          | "folder"          | "folder"         | false
  read_only       | "read_only.svg"   | "read_only.svg"  | false
  read_only_pipe  | "read_only_pipe"  | "read_only_pipe" | false
  old_in_locked   | "locked/old.svg"  | "locked/old.svg" | false
  new_in_locked   | "locked/new.svg"  | none             | false
}

fn make_places() {
  main_host().edit_disk(disk => { disk.ignores_case = true })
  for name in ["old.svg", "folder/old.svg", "read_only.svg", "locked/old.svg"] {
    write_file(name, "old")
  }

  file_details.make_symlink("old.svg", "link_to_old")
  file_details.make_symlink("new.svg", "link_to_new")
  file_details.make_symlink("link_to_new", "link_to_link")
  file_details.make_symlink("missing/new.svg", "link_to_missing")
  file_details.make_pipe("read_only_pipe", 0o444)
  file_details.chmod("read_only.svg", 0o444)
  file_details.chmod("locked", 0o555)
}

// What a job writes if all goes well. Without `--out`, it prints `puzzles` in place of `list`.
data Written { puzzles: Text, keys: Text, list: Text = "" }

fn expect_both_saved_or_no_change(job: Str, out: Place?, key: Place, written: fn() -> Written) {
  var expected = everything()
  option = if out is some(place) { "--out {place.typed}" } else { "" }
  ran = run_command("{job} {option} --key {key.typed}")

  if key.leads_to is not none and key.leads_to == out?.leads_to {
    expect ran is CommandResult { exit_code: 2, stdout: "", .. }
  } else if not key.is_writable or out?.is_writable == false {
    expect ran is CommandResult { exit_code: 3, stdout: "", .. }
  } else {
    Written { puzzles, keys, list } = written()
    expect ran == CommandResult { stdout: if out is none { puzzles } else { list } }
    if out?.leads_to is some(file) { expected[file] = puzzles }
    if key.leads_to is some(file) { expected[file] = keys }
  }

  expect everything() == expected
}

test "wherever the pages go, both are saved or nothing changes" with scenarios {
  set_time_limit(120s)
  key = each(Place.all)
  out: Place? = if each(false, true) { each(Place.all) } else { none }
  with_tool(() => {
    make_places()
    expect_both_saved_or_no_change("1 1 --seed 1", out, key, () => {
      (made, command) = (maker.make([1, 1], 1), "rings 1 1 --seed 1")
      Written { puzzles: pages.puzzle_page(made, command), keys: pages.key_page(made, command) }
    })
  })
}

test "wherever a book's files go, both are saved and listed, or nothing changes" with scenarios {
  set_time_limit(120s)
  (out, key) = (each(Place.all), each(Place.all))
  with_tool(() => {
    make_places()
    write_file("plan.txt", "1: 1 1")
    expect_both_saved_or_no_change("--book plan.txt --seed 1", out, key, () => {
      made = book_of("1: 1 1", 1)
      Written { puzzles: made.puzzles(:a4), keys: made.keys(:a4), list: made.list() }
    })
  })
}

test "a disk that fills up leaves each file whole, but may leave the new puzzle by the old key"
    with scenarios {
  with_tool(() => {
    page = run_command("-s 1").stdout
    has_room_for_one = each(false, true)
    write_file("puzzle.svg", "old")
    write_file("key.svg", "old")
    var expected = everything()
    if has_room_for_one { expected["puzzle.svg"] = page }

    room = if has_room_for_one { page.size * 3 / 2 } else { page.size / 2 }
    main_host().edit_disk(disk => { disk.free_bytes = room })
    expect run_command("-s 1 -o puzzle.svg -k key.svg").exit_code == 3
    expect everything() == expected
  })
}

const lost_key = "the puzzle was written, but its key wasn't"

test "a limit on file size that stops only the key says that the puzzle was written"
    with scenarios {
  with_tool(() => {
    page = run_command("-s 1").stdout
    main_host().edit_disk(disk => { disk.max_file_size = page.size })
    expect run_command("-s 1 -o p.svg -k k.svg")
      == CommandResult { exit_code: 3, stderr: "rings: \"k.svg\": it's too large; {lost_key}\n" }
    expect read_file("p.svg") == page and read_file("k.svg") is none
  })
}

// The disk can't sync folders, since a save that fails at that last step is neither done nor
// undone.
test "whichever call to the disk fails, the message says just when the key alone is lost"
    with scenarios {
  set_time_limit(120s)
  arguments = each("1 1", "1 1 --out puzzles", "--book plan.txt --out puzzles")
  with_tool(() => {
    write_file("plan.txt", "1: 1 1")
    var keys_lost = 0, calls_before = 0
    loop {
      for name in ["puzzles", "keys"] { write_file(name, "old") }
      main_host().edit_disk(disk => {
        disk.can_sync_folders = false
        disk.failing_calls = [calls_before]
      })

      ran = run_command("{arguments} --seed 1 --key keys")
      var has_failed = false
      main_host()
        .edit_disk(disk => { has_failed = replace(edit disk.failing_calls, []).is_empty() })

      is_written = ran.stdout.starts_with("<svg") or read_file("puzzles") != "old"
      is_key_lost = is_written and read_file("keys") == "old"
      expect ran.stderr.contains(lost_key) == is_key_lost
      if is_key_lost {
        expect ran.exit_code == 3 and not ran.stdout.contains("Book seed")
        keys_lost += 1
      }

      if not has_failed { break }
      calls_before += 1
    }

    expect keys_lost > 0
  })
}
