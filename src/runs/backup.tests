// Where a run with --backup may save the original.
import server/scenarios { read_file_bytes, run_command }
import ./harness { bad_input, is_untouched, original, patched, with_tool }

test "the backup needs a name that's free" with scenarios {
  with_tool(() => {
    expect run_command("fw fix").exit_code == 2
    expect run_command("fw fix --backup fw").stderr
      == "sigpatch: fw: the backup can't be the image itself\n"
    taken = run_command("fw fix --backup fix")
    expect taken.exit_code == 2
    expect taken.stderr
      == "sigpatch: fix: it exists already, so choose another name for the backup\n"
    expect is_untouched()
  })
}

test "an undo needs a backup of its own" with scenarios {
  with_tool(() => {
    expect run_command("fw fix --backup first").exit_code == 0
    expect run_command("fw fix --undo") == bad_input("--backup or --output is needed (see --help)")
    expect run_command("fw fix --undo --backup first").exit_code == 2
    expect run_command("fw fix --undo --backup fw").exit_code == 2
    expect run_command("fw fix --undo --backup lost/old").exit_code == 3
    expect read_file_bytes("fw") == patched() and read_file_bytes("first") == original()
    expect read_file_bytes("old") is none
  })
}

test "a backup that can't be written stops the run" with scenarios {
  with_tool(() => {
    outcome = run_command("fw fix --backup lost/old")
    expect outcome.exit_code == 3
    expect outcome.stderr
      == "sigpatch: the backup failed, so the image is unchanged: lost/old: no such file or folder\n"
    expect is_untouched()
  })
}
