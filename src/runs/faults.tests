// Runs whose report is lost, or that meet a kill, a power cut or a failing disk.
import server/scenarios {
  check_all_or_nothing, read_file_bytes, run_command, start_command, write_file,
}
import ../fixtures { image_of, patch_text }
import ./harness { controller, is_untouched, original, patched, with_tool }

// Returns the exit code of a run whose standard output is closed.
fn run_with_report_lost(command: Str) -> Int? {
  process = start_command(command)
  process.close_output()
  process.wait_for_exit(1m)
}

// This script never applies, so it just reports what the image holds.
fn write_probe() {
  parts = [("short", "<\0d"), ("long", "<\u{1}t"), ("misspelled", "TOIN"), ("spelled", "TION")]
  write_file("probe", parts.map(((name, part)) => patch_text(name, part, 0, "?", "?")).join(""))
}

test "nothing is written if the report can't be" with scenarios {
  with_tool(() => {
    expect run_with_report_lost("fw fix --backup old") == 3
    expect is_untouched()
  })
}

test "nothing is undone if the report can't be printed" with scenarios {
  with_tool(() => {
    expect run_command("fw fix --backup first").exit_code == 0
    expect run_with_report_lost("fw fix --undo --backup old") == 3
    expect read_file_bytes("fw") == patched() and read_file_bytes("first") == original()
    expect read_file_bytes("old") is none
  })
}

test "no output is written if the report can't be" with scenarios {
  with_tool(() => {
    expect run_with_report_lost("fw fix --output out") == 3
    expect is_untouched() and read_file_bytes("out") is none
  })
}

test "a check gives 3 if its report is lost, whatever the verdict" with scenarios {
  with_tool(() => {
    for image in [original(), patched(), image_of([])] {
      write_file("fw", image)
      expect run_with_report_lost("fw fix --check") == 3
    }
  })
}

test "whatever fails, the image is the old one or the new, and a second run finishes"
    with scenarios {
  with_tool(() => {
    write_probe()
    check_all_or_nothing("fw fix --backup old", reads: ["fw probe --backup unused"])
  })
}

test "whatever fails, an undo is done wholly or not at all, and a second run finishes"
    with scenarios {
  with_tool(() => {
    write_file("fw", patched())
    write_probe()
    check_all_or_nothing("fw fix --undo --backup old", reads: ["fw probe --backup unused"])
  })
}

test "whatever fails, the output is as it was or whole, and a second run finishes" with scenarios {
  has_old_output = each(false, true)
  with_tool(() => {
    if has_old_output { write_file("out", controller("<\0d", "TOIN")) }
    write_probe()
    reads: List<Text> = ["out probe --backup unused", "fw probe --backup unused"]
    check_all_or_nothing("fw fix --output out", reads: reads)
  })
}
