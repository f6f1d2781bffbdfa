// Runs with --undo.
import server/scenarios { CommandResult, read_file_bytes, run_command, write_file }
import ./harness { controller, controller_fixes, expect_run, original, patched, with_tool }

test "an undo is reported, backed up and written" with scenarios {
  with_tool(() => {
    write_file("fw", patched())
    expect run_command("fw fix --undo --backup old") == CommandResult {
      stdout: "timeout: patched signature found at 0x00002a (code, address 0x00001002)\n"
        + "spelling: patched signature found at 0x000044 (text, address 0x00002010)\n",
      stderr: "sigpatch: undid 2 patches; the patched image is in old\n",
    }

    expect read_file_bytes("fw") == original() and read_file_bytes("old") == patched()
  })
}

test "a script that's only partly in isn't undone" with scenarios {
  with_tool(() => {
    image = controller("--Nq0<\u{1}tNu--", "v2.1 CALIBRATOIN OK")
    write_file("fw", image)
    outcome = run_command("fw fix --undo --backup old")
    expect outcome.exit_code == 1
    expect outcome.stderr.lines() == [
      "sigpatch: spelling: expected 49 4f at 0x000041 (text, address 0x0000200d), but found 4f 49",
      "sigpatch: the script can't be undone, so nothing was written",
    ]
    expect read_file_bytes("fw") == image and read_file_bytes("old") is none
  })
}

test "a fix isn't undone in an image that also has an unpatched copy of the routine"
    with scenarios {
  with_tool(() => {
    image = controller("--Nq0<\u{1}tNu--Nq0<\0dNu", "v2.1 CALIBRATION OK")
    write_file("fw", image)
    errors = expect_run("fw fix --undo --backup patched.img", 1, [
      "timeout: patched signature found at 0x00002a (code, address 0x00001002)",
      "spelling: patched signature found at 0x00004c (text, address 0x00002010)",
    ])
    expect errors.lines() == [
      "sigpatch: the script wouldn't apply again: timeout: its signature occurs more than once",
      "sigpatch: the script can't be undone, so nothing was written",
    ]
    expect read_file_bytes("fw") == image and read_file_bytes("patched.img") is none
  })
}

test "a fix is checked, applied, checked, refused, undone and applied again" with scenarios {
  with_tool(() => {
    after = controller("--Nq0<\u{1}tNs--", "v2.1 CALIBRATION OK")
    write_file("fix", controller_fixes(["timeout", "return", "spelling", "version"]))
    states: List<Text> = [
      "timeout: pending at 0x00002e (code, address 0x00001006)",
      "return: pending at 0x000031 (code, address 0x00001009)",
      "spelling: pending at 0x000041 (text, address 0x0000200d)",
      "version: unchanged at 0x000037 (text, address 0x00002003)",
    ]
    found: List<Text> = [
      "timeout: signature found at 0x00002a (code, address 0x00001002)",
      "return: signature found at 0x00002a (code, address 0x00001002)",
      "spelling: signature found at 0x000044 (text, address 0x00002010)",
      "version: signature found at 0x000034 (text, address 0x00002000)",
    ]

    expect expect_run("fw fix --check", 0, states + ["The script can be applied."]) == ""
    _ = expect_run("fw fix --backup original.img", 0, found)
    expect read_file_bytes("fw") == after

    applied = states.map(line => line.replace("pending", "applied"))
    expect expect_run("fw fix --check", 4, applied + ["The script is already applied."]) == ""
    not_found: List<Text> = ["timeout: signature not found", "return: signature not found"]
    expect expect_run("fw fix --backup second.img", 1, not_found + found[2..])
      .contains("already applied")

    found_patched = found.map(line => line.replace("signature", "patched signature"))
    _ = expect_run("fw fix --undo --backup patched.img", 0, found_patched)
    expect read_file_bytes("fw") == original() and read_file_bytes("patched.img") == after

    _ = expect_run("fw fix --backup original.img", 0, found)
    expect read_file_bytes("fw") == after and read_file_bytes("original.img") == original()
  })
}
