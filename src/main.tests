// These tests run the real main on a simulated machine.
import server/scenarios { CommandResult, run_command, write_file }
import ./fixtures { image_of, patch_text }

fn original() -> List<u8> { image_of([("code", 0x8000, "one two three")]) }

// Runs a test's commands on a machine that has an image and a script for it.
fn with_tool(scene: fn()) {
  fix = patch_text("shout", "two", 4, "three", "THREE") + patch_text("digit", "ne", -1, "o", "0")
  scenarios.run(main, autostart: false, files: [("fw", original()), ("fix", fix.bytes)], scene)
}

fn bad_input(message: Str) -> CommandResult {
  CommandResult { exit_code: 2, stderr: "sigpatch: {message}\n" }
}

test "an image that's missing or malformed is refused" with scenarios {
  with_tool(() => {
    expect run_command("fw fix") == CommandResult {}
    expect run_command("lost fix") == bad_input("lost: no such file or folder")
    write_file("fw", original()[..30])
    expect run_command("fw fix") == bad_input("fw: the image is cut short")
  })
}

test "a script that's missing or malformed is refused" with scenarios {
  with_tool(() => {
    expect run_command("fw lost") == bad_input("lost: no such file or folder")
    write_file("fix", "patch a\noffset 1\n")
    expect run_command("fw fix")
      == bad_input("fix: line 2: this line should begin with `signature`")
  })
}
