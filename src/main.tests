// These tests run the real main on a simulated machine.
import file_details
import server/scenarios { CommandResult, read_file_bytes, run_command, write_file }
import ./fixtures { image_of, patch_text }
import ./runs/harness {
  bad_input, changes_tried, controller, controller_fixes, copy_file, expect_refused, expect_run,
  file_names, found_in_original, is_untouched, original, patched, pending_in_original, with_tool,
}

test "a script that applies is reported, backed up and written" with scenarios {
  with_tool(() => {
    expect run_command("fw fix --backup old") == CommandResult {
      stdout: "timeout: signature found at 0x00002a (code, address 0x00001002)\n"
        + "spelling: signature found at 0x000044 (text, address 0x00002010)\n",
      stderr: "sigpatch: applied 2 patches; the original is in old\n",
    }

    expect read_file_bytes("fw") == patched() and read_file_bytes("old") == original()

    // The expected bytes are gone now, so running it again harms neither file.
    expect run_command("fw fix --backup old").exit_code == 1
    expect read_file_bytes("fw") == patched() and read_file_bytes("old") == original()
  })
}

test "an image that's missing or malformed is refused" with scenarios {
  with_tool(() => {
    expect run_command("lost fix --backup old") == bad_input("lost: no such file or folder")
    write_file("fw", original()[..46])
    expect run_command("fw fix --backup old") == bad_input("fw: the image is cut short")
  })
}

test "a script that's missing or malformed is refused" with scenarios {
  with_tool(() => {
    expect run_command("fw lost --backup old") == bad_input("lost: no such file or folder")
    write_file("fix", "patch a\noffset 1\n")
    expect run_command("fw fix --backup old")
      == bad_input("fix: line 2: this line should begin with `signature`")
  })
}

test "a script that was joined from files with different line endings is applied in full"
    with scenarios {
  with_tool(() => {
    unix = controller_fixes(["timeout"])
    mac = "# An older fix\n{controller_fixes(["spelling"])}".replace("\n", "\r")
    write_file("fix", unix + mac)
    expect run_command("fw fix --backup old").exit_code == 0
    expect read_file_bytes("fw") == patched()
  })
}

test "it reports where each signature was found" with scenarios {
  with_tool(() => {
    signatures = [("once", "CAL"), ("absent", "VALVE"), ("twice", "--"), ("zeros", "\0\0")]
    write_file(
      "fix",
      signatures.map(((name, text)) => patch_text(name, text, 0, "t", "T")).join(""),
    )
    expect run_command("fw fix --backup old").stdout.lines() == [
      "once: signature found at 0x000039 (text, address 0x00002005)",
      "absent: signature not found",
      "twice: signature found 2 times, at 0x000028 (code, address 0x00001000), "
        + "0x000032 (code, address 0x0000100a)",
      "zeros: signature found 16 times, at 0x00000c (header), 0x00000d (header), "
        + "0x00000e (header), 0x00000f (header) and 12 more",
    ]
  })
}

test "it says why each patch doesn't apply" with scenarios {
  with_tool(() => {
    patches = [
      patch_text("absent", "VALVE", 0, "V", "v"),
      patch_text("twice", "--", 1, "-", "+"),
      patch_text("header", "ICFW", 5, [1], [2]),
      patch_text("stale", "v2.", 0, "v2,1 CALIBRATOIN", "V2.1 calibration"),
      patch_text("fine", "CAL", 1, "AL", "al"),
      patch_text("short", "TOIN", 2, "IM", "im"),
    ]
    write_file("fix", patches.join(""))
    outcome = run_command("fw fix --backup old")
    expect outcome.exit_code == 1
    expect outcome.stderr.lines() == [
      "sigpatch: absent: its signature isn't in the image",
      "sigpatch: twice: its signature occurs more than once",
      "sigpatch: header: it would reach outside the sections",
      "sigpatch: stale: expected 2c 31 20 43 41 4c 49 42 ... "
        + "at 0x000036 (text, address 0x00002002), but found 2e 31 20 43 41 4c 49 42 ...",
      "sigpatch: short: expected 4d at 0x000043 (text, address 0x0000200f), but found 4e",
      "sigpatch: stale and fine: both would touch the byte at 0x00003a (text, address 0x00002006)",
      "sigpatch: stale and short: both would touch the byte at 0x000042 (text, address 0x0000200e)",
      "sigpatch: the script doesn't apply, so nothing was written",
    ]
    expect is_untouched()
  })
}

test "the backup needs a name that's free" with scenarios {
  with_tool(() => {
    expect run_command("fw fix").exit_code == 2
    expect run_command("fw fix --backup fw").stderr
      == "sigpatch: fw: the backup can't be the image itself\n"
    taken = run_command("fw fix --backup fix")
    expect taken.exit_code == 2
    expect taken.stderr
      == "sigpatch: fix: it exists already, so choose another name for the backup\n"
    expect is_untouched()
  })
}

test "a backup that can't be written stops the run" with scenarios {
  with_tool(() => {
    outcome = run_command("fw fix --backup lost/old")
    expect outcome.exit_code == 3
    expect outcome.stderr
      == "sigpatch: the backup failed, so the image is unchanged: lost/old: no such file or folder\n"
    expect is_untouched()
  })
}

test "an undo is reported, backed up and written" with scenarios {
  with_tool(() => {
    write_file("fw", patched())
    expect run_command("fw fix --undo --backup old") == CommandResult {
      stdout: "timeout: patched signature found at 0x00002a (code, address 0x00001002)\n"
        + "spelling: patched signature found at 0x000044 (text, address 0x00002010)\n",
      stderr: "sigpatch: undid 2 patches; the patched image is in old\n",
    }

    expect read_file_bytes("fw") == original() and read_file_bytes("old") == patched()
  })
}

test "a refusal says that the script is already applied, if it could be undone" with scenarios {
  with_tool(() => {
    write_file("fw", patched())
    outcome = run_command("fw fix --backup old")
    expect outcome.exit_code == 1
    expect outcome.stderr.lines() == [
      "sigpatch: timeout: its signature isn't in the image",
      "sigpatch: spelling: expected 4f 49 at 0x000041 (text, address 0x0000200d), but found 49 4f",
      "sigpatch: the script is already applied",
      "sigpatch: the script doesn't apply, so nothing was written",
    ]
    expect read_file_bytes("fw") == patched() and read_file_bytes("old") is none

    write_file("fw", controller("--Nq0<\u{1}tNu--", "v2.1 CALIBRATOIN OK"))
    expect not run_command("fw fix --backup old").stderr.contains("already")
  })
}

test "a script that's only partly in isn't undone" with scenarios {
  with_tool(() => {
    image = controller("--Nq0<\u{1}tNu--", "v2.1 CALIBRATOIN OK")
    write_file("fw", image)
    outcome = run_command("fw fix --undo --backup old")
    expect outcome.exit_code == 1
    expect outcome.stderr.lines() == [
      "sigpatch: spelling: expected 49 4f at 0x000041 (text, address 0x0000200d), but found 4f 49",
      "sigpatch: the script can't be undone, so nothing was written",
    ]
    expect read_file_bytes("fw") == image and read_file_bytes("old") is none
  })
}

test "an undo needs a backup of its own" with scenarios {
  with_tool(() => {
    expect run_command("fw fix --backup first").exit_code == 0
    expect run_command("fw fix --undo") == bad_input("--backup or --output is needed (see --help)")
    expect run_command("fw fix --undo --backup first").exit_code == 2
    expect run_command("fw fix --undo --backup fw").exit_code == 2
    expect run_command("fw fix --undo --backup lost/old").exit_code == 3
    expect read_file_bytes("fw") == patched() and read_file_bytes("first") == original()
    expect read_file_bytes("old") is none
  })
}

test "a check goes with no other option, and needs good input" with scenarios {
  with_tool(() => {
    for options in ["--undo", "--backup old", "--undo --backup old"] {
      expect run_command("fw fix --check {options}")
        == bad_input("--check can't go with --undo or --backup (see --help)")
    }

    expect run_command("lost fix --check") == bad_input("lost: no such file or folder")
    expect run_command("fw lost --check") == bad_input("lost: no such file or folder")
    write_file("fix", "")
    expect run_command("fw fix --check") == bad_input("fix: the script has no patches")
    expect is_untouched()
  })
}

test "a check doesn't even try to change the disk" with scenarios {
  with_tool(() => {
    for (image, exit_code) in [(original(), 0), (patched(), 4), (image_of([]), 1)] {
      write_file("fw", image)
      changes = changes_tried()
      expect run_command("fw fix --check").exit_code == exit_code
      expect changes_tried() == changes
    }
  })
}

test "a write-protected image is patched into another file, and that's undone into a third"
    with scenarios {
  with_tool(() => {
    set_mode("fw", 0o444)
    expect run_command("fw fix --output out") == CommandResult {
      stdout: "timeout: signature found at 0x00002a (code, address 0x00001002)\n"
        + "spelling: signature found at 0x000044 (text, address 0x00002010)\n",
      stderr: "sigpatch: applied 2 patches; the result is in out\n",
    }

    undone = run_command("out fix --undo --output plain")
    expect undone.exit_code == 0
    expect undone.stderr == "sigpatch: undid 2 patches; the result is in plain\n"
    expect read_file_bytes("out") == patched() and read_file_bytes("plain") == original()
    expect is_untouched()
  })
}

fn set_mode(file: Path, mode: Int) {
  scenarios.main_host().edit_disk(disk => {
    with Fs, Disk, FileInfo, FileControl = edit disk { file_details.chmod(file, mode) }
  })
}

test "an output goes with neither a backup nor a check, and one of the three is needed"
    with scenarios {
  with_tool(() => {
    for options in ["--backup old", "--undo --backup old", "--check", "--check --backup old"] {
      expect run_command("fw fix --output out {options}")
        == bad_input("--output can't go with --backup or --check (see --help)")
    }

    expect run_command("fw fix") == bad_input("--backup or --output is needed (see --help)")
    expect run_command("--help").stdout.contains("--output FILE  write the result here")
    expect is_untouched() and read_file_bytes("out") is none
  })
}

test "a backup or an output can't be given twice" with scenarios {
  with_tool(() => {
    for option in ["--output", "--backup"] {
      for again in ["{option} b", "{option}=b", "{option} a"] {
        expect run_command("fw fix {option} a {again}")
          == bad_input("{option} was given twice (see --help)")
      }
    }

    expect is_untouched() and file_names().sorted() == ["fix", "fw"]
  })
}

test "it says why the output can't be written" with scenarios {
  with_tool(() => {
    draft = ".fw.08985107b541c5aa.saving~"
    write_file(draft, original())
    write_file("stick/locked", "older")
    set_mode("stick/locked", 0o444)
    cases = [
      ("fw", "fw", 2, "fw: the output can't be the image itself, so use --backup to replace it"),
      ("fw", "stick", 2, "stick: the output has to be a regular file"),
      (draft, "fw", 2, "{draft}: that name is kept for temporary files, so rename the image"),
      ("fw", "lost/out", 3, "writing the result failed: lost/out: no such file or folder"),
      ("fw", "stick/locked", 3, "writing the result failed: stick/locked: access is denied"),
    ]
    for (image, output, exit_code, message) in cases {
      outcome = run_command("{image} fix --output {output}")
      expect outcome.exit_code == exit_code and outcome.stderr == "sigpatch: {message}\n"
    }

    expect is_untouched() and read_file_bytes(draft) == original()
    expect read_file_bytes("stick/locked") == "older".bytes
  })
}

test "a fix is checked, applied, checked, refused, undone and applied again" with scenarios {
  with_tool(() => {
    after = controller("--Nq0<\u{1}tNs--", "v2.1 CALIBRATION OK")
    write_file("fix", controller_fixes(["timeout", "return", "spelling", "version"]))
    states: List<Text> = [
      "timeout: pending at 0x00002e (code, address 0x00001006)",
      "return: pending at 0x000031 (code, address 0x00001009)",
      "spelling: pending at 0x000041 (text, address 0x0000200d)",
      "version: unchanged at 0x000037 (text, address 0x00002003)",
    ]
    found: List<Text> = [
      "timeout: signature found at 0x00002a (code, address 0x00001002)",
      "return: signature found at 0x00002a (code, address 0x00001002)",
      "spelling: signature found at 0x000044 (text, address 0x00002010)",
      "version: signature found at 0x000034 (text, address 0x00002000)",
    ]

    expect expect_run("fw fix --check", 0, states + ["The script can be applied."]) == ""
    _ = expect_run("fw fix --backup original.img", 0, found)
    expect read_file_bytes("fw") == after

    applied = states.map(line => line.replace("pending", "applied"))
    expect expect_run("fw fix --check", 4, applied + ["The script is already applied."]) == ""
    not_found: List<Text> = ["timeout: signature not found", "return: signature not found"]
    expect expect_run("fw fix --backup second.img", 1, not_found + found[2..])
      .contains("already applied")

    found_patched = found.map(line => line.replace("signature", "patched signature"))
    _ = expect_run("fw fix --undo --backup patched.img", 0, found_patched)
    expect read_file_bytes("fw") == original() and read_file_bytes("patched.img") == after

    _ = expect_run("fw fix --backup original.img", 0, found)
    expect read_file_bytes("fw") == after and read_file_bytes("original.img") == original()
  })
}

test "a check finds a script partly applied" with scenarios {
  with_tool(() => {
    write_file("fw", controller("--Nq0<\0dNu--", "v2.2 CALIBRATION OK"))
    write_file("fix", controller_fixes(["timeout", "spelling", "version"]))
    _ = expect_run("fw fix --check", 1, [
      "timeout: pending at 0x00002e (code, address 0x00001006)",
      "spelling: applied at 0x000041 (text, address 0x0000200d)",
      "version: unknown",
      "The script is partly applied.",
    ])
  })
}

test "a fix isn't undone in an image that also has an unpatched copy of the routine"
    with scenarios {
  with_tool(() => {
    image = controller("--Nq0<\u{1}tNu--Nq0<\0dNu", "v2.1 CALIBRATION OK")
    write_file("fw", image)
    errors = expect_run("fw fix --undo --backup patched.img", 1, [
      "timeout: patched signature found at 0x00002a (code, address 0x00001002)",
      "spelling: patched signature found at 0x00004c (text, address 0x00002010)",
    ])
    expect errors.lines() == [
      "sigpatch: the script wouldn't apply again: timeout: its signature occurs more than once",
      "sigpatch: the script can't be undone, so nothing was written",
    ]
    expect read_file_bytes("fw") == image and read_file_bytes("patched.img") is none
  })
}

test "a master is patched into a copy, and undoing that gives the master again" with scenarios {
  with_tool(() => {
    expect expect_run("fw fix --output flash.img", 0, found_in_original).contains("flash.img")
    found = found_in_original.map(line => line.replace("signature", "patched signature"))
    errors = expect_run("flash.img fix --undo --output plain.img", 0, found)
    expect errors.contains("plain.img")
    states = pending_in_original + ["The script can be applied."]
    _ = expect_run("plain.img fix --check", 0, states)
    expect read_file_bytes("plain.img") == read_file_bytes("fw")
  })
}

test "a longer file on a memory stick is replaced, and a refused run then leaves it alone"
    with scenarios {
  with_tool(() => {
    older = "an older build, which is longer than the new one and is no longer wanted on this "
      + "memory stick\n"
    write_file("stick/flash.img", older)
    _ = expect_run("fw fix --output stick/flash.img", 0, found_in_original)

    write_file(
      "other",
      patch_text("version", "v2.", 3, "1", "2") + patch_text("valve", "VALVE", 5, "1", "2"),
    )
    found: List<Text> = [
      "version: signature found at 0x000034 (text, address 0x00002000)",
      "valve: signature not found",
    ]
    _ = expect_run("fw other --output stick/flash.img", 1, found)

    states = pending_in_original.map(line => line.replace("pending", "applied"))
      + ["The script is already applied."]
    _ = expect_run("stick/flash.img fix --check", 4, states)
    _ = expect_run("fw fix --output nowhere/flash.img", 3, found_in_original)
    _ = expect_run("fw fix --output flash.img --backup old.img", 2, [])
  })
}

test "the output can't be the script" with scenarios {
  with_tool(() => {
    message = "./fix: the output can't be the script"
    expect_refused("fw fix --output ./fix", message)
    _ = expect_run("fw fix --check", 0, pending_in_original + ["The script can be applied."])
    expect run_command("fw fix --undo --output fix").exit_code == 1

    // A mere copy of the script or the image is replaced like any other file.
    copy_file(each("fix", "fw"), "twin")
    _ = expect_run("fw fix --output twin", 0, found_in_original)
  })
}

test "a script whose end has become zeros is invalid in every kind of run" with scenarios {
  with_tool(() => {
    write_file("fix", controller_fixes(["timeout"]) + "\n# CALIBRATOIN" + "\0".repeat(120))
    changes = changes_tried()
    runs = ["--backup b", "--output o", "--undo --backup b", "--undo --output o", "--check"]
    for options in runs {
      expect run_command("fw fix {options}")
        == bad_input("fix: line 7: there's a zero byte, so the script may be damaged")
    }

    expect changes_tried() == changes
  })
}
