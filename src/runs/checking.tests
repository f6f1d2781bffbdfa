// Runs with --check.
import server/scenarios { run_command, write_file }
import ../fixtures { image_of }
import ./harness {
  changes_tried, controller, controller_fixes, expect_run, original, patched, with_tool,
}

test "a check finds a script partly applied" with scenarios {
  with_tool(() => {
    write_file("fw", controller("--Nq0<\0dNu--", "v2.2 CALIBRATION OK"))
    write_file("fix", controller_fixes(["timeout", "spelling", "version"]))
    _ = expect_run("fw fix --check", 1, [
      "timeout: pending at 0x00002e (code, address 0x00001006)",
      "spelling: applied at 0x000041 (text, address 0x0000200d)",
      "version: unknown",
      "The script is partly applied.",
    ])
  })
}

test "a check doesn't even try to change the disk" with scenarios {
  with_tool(() => {
    for (image, exit_code) in [(original(), 0), (patched(), 4), (image_of([]), 1)] {
      write_file("fw", image)
      changes = changes_tried()
      expect run_command("fw fix --check").exit_code == exit_code
      expect changes_tried() == changes
    }
  })
}
