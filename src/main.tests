// These tests run the real main on a simulated machine.
import server/scenarios { CommandResult, run_command, write_file }
import ./fixtures { image_of }

fn original() -> List<u8> { image_of([("code", 0x8000, "one two three")]) }

// Runs a test's commands on a machine that has an image.
fn with_tool(scene: fn()) {
  scenarios.run(main, autostart: false, files: [("fw", original())], scene)
}

fn bad_input(message: Str) -> CommandResult {
  CommandResult { exit_code: 2, stderr: "sigpatch: {message}\n" }
}

test "an image that's missing or malformed is refused" with scenarios {
  with_tool(() => {
    expect run_command("fw") == CommandResult {}
    expect run_command("lost") == bad_input("lost: no such file or folder")
    write_file("fw", original()[..30])
    expect run_command("fw") == bad_input("fw: the image is cut short")
  })
}
