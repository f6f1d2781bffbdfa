// The command line, and input that's invalid. The other tests of whole runs are in runs/.
import server/scenarios { read_file_bytes, run_command, write_file }
import ./runs/harness {
  bad_input, changes_tried, controller_fixes, expect_run, file_names, is_untouched, original,
  patched, with_tool,
}

test "the help lists every option" with scenarios {
  with_tool(() => {
    _ = expect_run("--help", 0, [
      "usage: sigpatch [options] IMAGE SCRIPT",
      "Applies a patch script to a firmware image. Nothing is written unless all of it applies.",
      "  --backup FILE  save the image here first, as it is now "
        + "(required without --output or --check)",
      "  --output FILE  write the result here instead, with no backup, and only read the image",
      "  --undo         take the script's patches out again",
      "  --check        only tell which of the patches are in",
      "  -h, --help",
    ])
  })
}

test "a check goes with no other option, and needs good input" with scenarios {
  with_tool(() => {
    for options in ["--undo", "--backup old", "--undo --backup old"] {
      expect run_command("fw fix --check {options}")
        == bad_input("--check can't go with --undo or --backup (see --help)")
    }

    expect run_command("lost fix --check") == bad_input("lost: no such file or folder")
    expect run_command("fw lost --check") == bad_input("lost: no such file or folder")
    write_file("fix", "")
    expect run_command("fw fix --check") == bad_input("fix: the script has no patches")
    expect is_untouched()
  })
}

test "an output goes with neither a backup nor a check, and one of the three is needed"
    with scenarios {
  with_tool(() => {
    for options in ["--backup old", "--undo --backup old", "--check", "--check --backup old"] {
      expect run_command("fw fix --output out {options}")
        == bad_input("--output can't go with --backup or --check (see --help)")
    }

    expect run_command("fw fix") == bad_input("--backup or --output is needed (see --help)")
    expect run_command("--help").stdout.contains("--output FILE  write the result here")
    expect is_untouched() and read_file_bytes("out") is none
  })
}

test "a backup or an output can't be given twice" with scenarios {
  with_tool(() => {
    for option in ["--output", "--backup"] {
      for again in ["{option} b", "{option}=b", "{option} a"] {
        expect run_command("fw fix {option} a {again}")
          == bad_input("{option} was given twice (see --help)")
      }
    }

    expect is_untouched() and file_names().sorted() == ["fix", "fw"]
  })
}

test "repeating --check or --undo is the same as giving it once" with scenarios {
  with_tool(() => {
    write_file("fw", patched())
    expect run_command("fw fix --check --check") == run_command("fw fix --check")
    expect run_command("fw fix --undo --undo --backup old").exit_code == 0
    expect read_file_bytes("fw") == original()
  })
}

test "an image that's missing or malformed is refused" with scenarios {
  with_tool(() => {
    expect run_command("lost fix --backup old") == bad_input("lost: no such file or folder")
    for size in [46, original().size - 1] {
      write_file("fw", original()[..size])
      expect run_command("fw fix --backup old") == bad_input("fw: the image is cut short")
    }
  })
}

test "a script that's missing or malformed is refused" with scenarios {
  with_tool(() => {
    expect run_command("fw lost --backup old") == bad_input("lost: no such file or folder")
    write_file("fix", "patch a\noffset 1\n")
    expect run_command("fw fix --backup old")
      == bad_input("fix: line 2: this line should begin with `signature`")
  })
}

test "a script whose end has become zeros is invalid in every kind of run" with scenarios {
  with_tool(() => {
    write_file("fix", controller_fixes(["timeout"]) + "\n# CALIBRATOIN" + "\0".repeat(120))
    changes = changes_tried()
    runs = ["--backup b", "--output o", "--undo --backup b", "--undo --output o", "--check"]
    for options in runs {
      expect run_command("fw fix {options}")
        == bad_input("fix: line 7: there's a zero byte, so the script may be damaged")
    }

    expect changes_tried() == changes
  })
}
