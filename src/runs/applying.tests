// Applying a script, and what a run says of one that doesn't apply.
import server/scenarios { CommandResult, read_file_bytes, run_command, write_file }
import ../fixtures { patch_text }
import ./harness {
  controller, controller_fixes, expect_run, is_untouched, original, patched, with_tool,
}

// Checks that the script is refused with this report and for this reason, and nothing is written.
fn expect_unfit(image: [u8], script: Str, lines: [Text], reason: Str) {
  write_file("fw", image)
  write_file("fix", script)
  expect expect_run("fw fix --backup old", 1, lines).contains(reason)
  expect read_file_bytes("fw") == image and read_file_bytes("old") is none
}

test "a script that applies is reported, backed up and written" with scenarios {
  with_tool(() => {
    expect run_command("fw fix --backup old") == CommandResult {
      stdout: "timeout: signature found at 0x00002a (code, address 0x00001002)\n"
        + "spelling: signature found at 0x000044 (text, address 0x00002010)\n",
      stderr: "sigpatch: applied 2 patches; the original is in old\n",
    }

    expect read_file_bytes("fw") == patched() and read_file_bytes("old") == original()

    // The expected bytes are gone now, so running it again harms neither file.
    expect run_command("fw fix --backup old").exit_code == 1
    expect read_file_bytes("fw") == patched() and read_file_bytes("old") == original()
  })
}

test "a script that was joined from files with different line endings is applied in full"
    with scenarios {
  with_tool(() => {
    unix = controller_fixes(["timeout"])
    mac = "# An older fix\n{controller_fixes(["spelling"])}".replace("\n", "\r")
    write_file("fix", unix + mac)
    expect run_command("fw fix --backup old").exit_code == 0
    expect read_file_bytes("fw") == patched()
  })
}

test "a loosely written script patches across two sections, and its backup can't serve the undo"
    with scenarios {
  with_tool(() => {
    before = controller("--abcd", "efgh OK")
    write_file("fw", before)
    write_file("old", before)
    write_file(
      "fix",
      "\u{feff}# Saved by three editors\rpatch across\r\n\tsignature 204F4B # \" OK\"\r"
        + "  offset -0x6\n\n  expect 6364 65 66\r  replace 43 44 4546",
    )
    place = "0x000032 (text, address 0x00002004)"
    expect expect_run("fw fix --backup old", 0, ["across: signature found at {place}"])
      == "sigpatch: applied 1 patch; the original is in old\n"
    expect expect_run("fw fix --undo --backup old", 2, [
      "across: patched signature found at {place}",
    ]).contains("exists already")
    _ = expect_run("fw fix --check --check", 4, [
      "across: applied at 0x00002c (code, address 0x00001004)",
      "The script is already applied.",
    ])
    expect read_file_bytes("fw") == controller("--abCD", "EFgh OK")
    expect read_file_bytes("old") == before
  })
}

test "it reports where each signature was found" with scenarios {
  with_tool(() => {
    signatures = [("once", "CAL"), ("absent", "VALVE"), ("twice", "--"), ("zeros", "\0\0")]
    write_file(
      "fix",
      signatures.map(((name, text)) => patch_text(name, text, 0, "t", "T")).join(""),
    )
    expect run_command("fw fix --backup old").stdout.lines() == [
      "once: signature found at 0x000039 (text, address 0x00002005)",
      "absent: signature not found",
      "twice: signature found 2 times, at 0x000028 (code, address 0x00001000), "
        + "0x000032 (code, address 0x0000100a)",
      "zeros: signature found 16 times, at 0x00000c (header), 0x00000d (header), "
        + "0x00000e (header), 0x00000f (header) and 12 more",
    ]
  })
}

test "it says why each patch doesn't apply" with scenarios {
  with_tool(() => {
    patches = [
      patch_text("absent", "VALVE", 0, "V", "v"),
      patch_text("twice", "--", 1, "-", "+"),
      patch_text("header", "ICFW", 5, [1], [2]),
      patch_text("stale", "v2.", 0, "v2,1 CALIBRATOIN", "V2.1 calibration"),
      patch_text("fine", "CAL", 1, "AL", "al"),
      patch_text("short", "TOIN", 2, "IM", "im"),
    ]
    write_file("fix", patches.join(""))
    outcome = run_command("fw fix --backup old")
    expect outcome.exit_code == 1
    expect outcome.stderr.lines() == [
      "sigpatch: absent: its signature isn't in the image",
      "sigpatch: twice: its signature occurs more than once",
      "sigpatch: header: it would reach outside the sections",
      "sigpatch: stale: expected 2c 31 20 43 41 4c 49 42 ... "
        + "at 0x000036 (text, address 0x00002002), but found 2e 31 20 43 41 4c 49 42 ...",
      "sigpatch: short: expected 4d at 0x000043 (text, address 0x0000200f), but found 4e",
      "sigpatch: stale and fine: both would touch the byte at 0x00003a (text, address 0x00002006)",
      "sigpatch: stale and short: both would touch the byte at 0x000042 (text, address 0x0000200e)",
      "sigpatch: the script doesn't apply, so nothing was written",
    ]
    expect is_untouched()
  })
}

test "a signature's occurrences count even if they overlap" with scenarios {
  with_tool(() => {
    script = patch_text("padding", "NN", 0, "N", "M") + patch_text("version", "v2.", 3, "1", "2")
    lines: List<Text> = [
      "padding: signature found 6 times, at 0x000028 (code, address 0x00001000), "
        + "0x000029 (code, address 0x00001001), 0x00002a (code, address 0x00001002), "
        + "0x00002b (code, address 0x00001003) and 2 more",
      "version: signature found at 0x000030 (text, address 0x00002000)",
    ]
    expect_unfit(controller("NNNNNNN-", "v2.1 OK"), script, lines, "more than once")
  })
}

test "two patches can't share a byte, even if they agree on it" with scenarios {
  with_tool(() => {
    script = patch_text("first", "ab", 0, "abc", "ABC") + patch_text("second", "cd", 0, "cd", "CD")
    lines: List<Text> = [
      "first: signature found at 0x00002a (code, address 0x00001002)",
      "second: signature found at 0x00002c (code, address 0x00001004)",
    ]
    expect_unfit(controller("--abcd", "efgh OK"), script, lines, "both would touch")
  })
}

test "a patch can't begin in the header's last byte" with scenarios {
  with_tool(() => {
    script = patch_text("size", "--a", -1, "\u{7}-", "\u{6}-")
    lines: List<Text> = ["size: signature found at 0x000028 (code, address 0x00001000)"]
    expect_unfit(controller("--abcd", "efgh OK"), script, lines, "outside the sections")
  })
}

test "a refusal says that the script is already applied, if it could be undone" with scenarios {
  with_tool(() => {
    write_file("fw", patched())
    outcome = run_command("fw fix --backup old")
    expect outcome.exit_code == 1
    expect outcome.stderr.lines() == [
      "sigpatch: timeout: its signature isn't in the image",
      "sigpatch: spelling: expected 4f 49 at 0x000041 (text, address 0x0000200d), but found 49 4f",
      "sigpatch: the script is already applied",
      "sigpatch: the script doesn't apply, so nothing was written",
    ]
    expect read_file_bytes("fw") == patched() and read_file_bytes("old") is none

    write_file("fw", controller("--Nq0<\u{1}tNu--", "v2.1 CALIBRATOIN OK"))
    expect not run_command("fw fix --backup old").stderr.contains("already")
  })
}
