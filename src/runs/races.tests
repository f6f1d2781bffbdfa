// Two runs that use one file at once.
import sim
import server/scenarios { read_file_bytes, run_command, write_file }
import ../fixtures { patch_text }
import ./harness { controller, is_untouched, original, patched, with_tool }

const max_file_operations = 80

// Pauses the first run at each of its file operations in turn, while the second goes. Returns
// whether each succeeded. The second isn't run if the first has ended by then.
fn race(first: Str, second: Str) -> (Bool, Bool) {
  operation = each(1..=max_file_operations)
  (paused, between) =
    sim.pause_at_file_operation(operation, 1m, () => run_command(first), _ => run_command(second))

  if operation == max_file_operations { expect between is none }  // So none was left out.

  (paused.exit_code == 0, between?.exit_code == 0)
}

// This script applies whether or not `fix` is in.
fn write_other_fix() {
  write_file("other", patch_text("version", "v2.", 3, "1", "2"))
}

fn image_with(has_fix: Bool, has_other: Bool) -> List<u8> {
  image = if has_fix { patched() } else { original() }
  if has_other { image.replace("v2.1", "v2.2") } else { image }
}

test "when two runs meet, no fix that was reported as applied is lost" with scenarios {
  run_as_written()  // Shorter tests are rerun with damaged inputs.
  with_tool(() => {
    write_other_fix()
    backup = each("old", "old2")
    (has_fix, has_other) = race("fw fix --backup old", "fw other --backup {backup}")
    expect has_fix or has_other
    expect read_file_bytes("fw") == image_with(has_fix, has_other)
    expect read_file_bytes("old") == original() or read_file_bytes(backup) == original()
  })
}

test "when an undo meets another fix, each that was reported as done is kept" with scenarios {
  run_as_written()
  with_tool(() => {
    write_file("fw", patched())
    write_other_fix()
    (is_undone, has_other) = race("fw fix --undo --backup old", "fw other --backup old2")
    expect is_undone or has_other
    expect read_file_bytes("fw") == image_with(not is_undone, has_other)
  })
}

test "when two runs write one output, it holds the whole result of one that succeeded"
    with scenarios {
  run_as_written()
  with_tool(() => {
    if each(false, true) { write_file("out", "older") }
    write_other_fix()
    (wrote_fix, wrote_other) = race("fw fix --output out", "fw other --output out")
    output = read_file_bytes("out")
    expect (wrote_fix and output == patched())
      or (wrote_other and output == image_with(has_fix: false, has_other: true))
    expect is_untouched()
  })
}

test "an output that was reported as written isn't lost to a run that's patching that file"
    with scenarios {
  run_as_written()
  with_tool(() => {
    write_file("out", controller("", "just two"))
    write_file("other", patch_text("other", "just", 0, "j", "J"))
    commands = ["fw fix --output out", "out other --backup old"]
    paused = each(0, 1)
    (has_first, has_second) = race(commands[paused], commands[1 - paused])
    expect has_first or has_second
    is_written = if paused == 0 { has_first } else { has_second }
    expect read_file_bytes("out") == if is_written { patched() } else { controller("", "Just two") }
  })
}
