// sigpatch IMAGE SCRIPT
import cli
import io
import system
import ./container
import ./script

// Checks a firmware image and a patch script.
data Options { image: cli.File, script: cli.File }

Options is cli.Cli { image as "IMAGE", script as "SCRIPT" }

// The ways that a run can fail. Each one holds the message for the user.
type Failure = bad_input(Text)

fn run(options: Options) fails Failure {
  original = io.read(options.image.path()) catch e { fail :bad_input(e.unquoted()) }
  _ = container.parse(original) catch e { fail :bad_input("{options.image.text()}: {e}") }
  source = io.read(options.script.path()) catch e { fail :bad_input(e.unquoted()) }
  _ = script.parse(source) catch e { fail :bad_input("{options.script.text()}: {e}") }
}

// Prints the message on standard error, with any control characters escaped, and returns the code.
fn report_error(exit_code: u8, message: Str) -> u8 {
  io.report(exit_code, "sigpatch: {system.unquoted_line(message)}")
}

fn main() -> u8 {
  options = cli.read<Options>("sigpatch") catch e { return cli.report(e) }
  run(options) catch failure {
    return match failure {
      :bad_input(message) => report_error(2, message)
    }
  }

  0
}
