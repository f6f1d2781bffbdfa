// Runs with --output.
import file_details
import server/scenarios { CommandResult, read_file_bytes, run_command, write_file }
import ../fixtures { patch_text, temporary_name_of }
import ./harness {
  copy_file, expect_refused, expect_run, found_in_original, is_untouched, original, patched,
  pending_in_original, with_tool,
}

fn set_mode(file: Path, mode: Int) {
  scenarios.main_host().edit_disk(disk => {
    with Fs, Disk, FileInfo, FileControl = edit disk { file_details.chmod(file, mode) }
  })
}

test "a write-protected image is patched into another file, and that's undone into a third"
    with scenarios {
  with_tool(() => {
    set_mode("fw", 0o444)
    expect run_command("fw fix --output out") == CommandResult {
      stdout: "timeout: signature found at 0x00002a (code, address 0x00001002)\n"
        + "spelling: signature found at 0x000044 (text, address 0x00002010)\n",
      stderr: "sigpatch: applied 2 patches; the result is in out\n",
    }

    undone = run_command("out fix --undo --output plain")
    expect undone.exit_code == 0
    expect undone.stderr == "sigpatch: undid 2 patches; the result is in plain\n"
    expect read_file_bytes("out") == patched() and read_file_bytes("plain") == original()
    expect is_untouched()
  })
}

test "a master is patched into a copy, and undoing that gives the master again" with scenarios {
  with_tool(() => {
    expect expect_run("fw fix --output flash.img", 0, found_in_original).contains("flash.img")
    found = found_in_original.map(line => line.replace("signature", "patched signature"))
    errors = expect_run("flash.img fix --undo --output plain.img", 0, found)
    expect errors.contains("plain.img")
    states = pending_in_original + ["The script can be applied."]
    _ = expect_run("plain.img fix --check", 0, states)
    expect read_file_bytes("plain.img") == read_file_bytes("fw")
  })
}

test "a longer file on a memory stick is replaced, and a refused run then leaves it alone"
    with scenarios {
  with_tool(() => {
    older = "an older build, which is longer than the new one and is no longer wanted on this "
      + "memory stick\n"
    write_file("stick/flash.img", older)
    _ = expect_run("fw fix --output stick/flash.img", 0, found_in_original)

    write_file(
      "other",
      patch_text("version", "v2.", 3, "1", "2") + patch_text("valve", "VALVE", 5, "1", "2"),
    )
    found: List<Text> = [
      "version: signature found at 0x000034 (text, address 0x00002000)",
      "valve: signature not found",
    ]
    _ = expect_run("fw other --output stick/flash.img", 1, found)

    states = pending_in_original.map(line => line.replace("pending", "applied"))
      + ["The script is already applied."]
    _ = expect_run("stick/flash.img fix --check", 4, states)
    _ = expect_run("fw fix --output nowhere/flash.img", 3, found_in_original)
    _ = expect_run("fw fix --output flash.img --backup old.img", 2, [])
  })
}

test "it says why the output can't be written" with scenarios {
  with_tool(() => {
    leftover = temporary_name_of("fw")
    write_file(leftover, original())
    write_file("stick/locked", "older")
    set_mode("stick/locked", 0o444)
    cases = [
      ("fw", "fw", 2, "fw: the output can't be the image itself, so use --backup to replace it"),
      ("fw", "stick", 2, "stick: the output has to be a regular file"),
      (leftover, "fw", 2, "{leftover}: that name is kept for temporary files, so rename the image"),
      ("fw", "lost/out", 3, "writing the result failed: lost/out: no such file or folder"),
      ("fw", "stick/locked", 3, "writing the result failed: stick/locked: access is denied"),
    ]
    for (image, output, exit_code, message) in cases {
      outcome = run_command("{image} fix --output {output}")
      expect outcome.exit_code == exit_code and outcome.stderr == "sigpatch: {message}\n"
    }

    expect is_untouched() and read_file_bytes(leftover) == original()
    expect read_file_bytes("stick/locked") == "older".bytes
  })
}

test "the output can't be the script" with scenarios {
  with_tool(() => {
    message = "./fix: the output can't be the script"
    expect_refused("fw fix --output ./fix", message)
    _ = expect_run("fw fix --check", 0, pending_in_original + ["The script can be applied."])
    expect run_command("fw fix --undo --output fix").exit_code == 1

    // A mere copy of the script or the image is replaced like any other file.
    copy_file(each("fix", "fw"), "twin")
    _ = expect_run("fw fix --output twin", 0, found_in_original)
  })
}
