// The tests in this folder run the real main on a simulated machine. This is what they share.
import server/scenarios { CommandResult, read_file_bytes, run_command, write_file }
import ../fixtures { image_of, patch_text }
import ../main

// A controller's image, whose code has these routines.
pub fn controller(routines: Str, text: Str) -> List<u8> {
  image_of([("code", 0x1000, routines.bytes), ("text", 0x2000, text.bytes)])
}

// Returns a script of the controller's fixes that have these names.
pub fn controller_fixes(names: [Str]) -> Text {
  fixes = [
    ("timeout", patch_text("timeout", "Nq0<\0d", 4, "\0d", "\u{1}t")),
    ("return", patch_text("return", "Nq0<\0d", 7, "u", "s")),
    ("spelling", patch_text("spelling", " OK", -3, "OI", "IO")),
    ("version", patch_text("version", "v2.", 3, "1", "1")),
  ]
  fixes.filter(fix => names.has(fix.0)).map(fix => fix.1).join("")
}

pub fn original() -> List<u8> { controller("--Nq0<\0dNu--", "v2.1 CALIBRATOIN OK") }

pub fn patched() -> List<u8> { controller("--Nq0<\u{1}tNu--", "v2.1 CALIBRATION OK") }

pub const found_in_original: List<Text> = [
  "timeout: signature found at 0x00002a (code, address 0x00001002)",
  "spelling: signature found at 0x000044 (text, address 0x00002010)",
]

pub const pending_in_original: List<Text> = [
  "timeout: pending at 0x00002e (code, address 0x00001006)",
  "spelling: pending at 0x000041 (text, address 0x0000200d)",
]

// Runs a test's commands on a machine that has the original as `fw`, and as `fix` the script that
// patches it.
pub fn with_tool(scene: fn()) {
  fix = controller_fixes(["timeout", "spelling"])
  scenarios.run(main.main, autostart: false, files: [("fw", original()), ("fix", fix.bytes)], scene)
}

pub fn is_untouched() -> Bool {
  read_file_bytes("fw") == original() and read_file_bytes("old") is none
}

pub fn bad_input(message: Str) -> CommandResult {
  CommandResult { exit_code: 2, stderr: "sigpatch: {message}\n" }
}

// Checks the run's exit code and its report, and returns what it printed on standard error.
pub fn expect_run(command: Str, exit_code: u8, lines: [Text]) -> Text {
  outcome = run_command(command)
  expect outcome.exit_code == exit_code
  expect outcome.stdout == lines.map(line => "{line}\n").join("")
  outcome.stderr
}

// Checks that the run is refused after its report, and doesn't even try to change the disk.
pub fn expect_refused(command: Str, message: Str) {
  changes = changes_tried()
  expect expect_run(command, 2, found_in_original) == "sigpatch: {message}\n"
  expect changes_tried() == changes
}

pub fn changes_tried() -> Int { scenarios.main_host().edit_disk(disk => disk.changes_tried) }

pub fn file_names() -> List<Text> { scenarios.main_host().edit_disk(disk => disk.files.keys()) }

pub fn copy_file(from: Str, to: Str) {
  write_file(to, read_file_bytes(from) else panic("no {from}"))
}
