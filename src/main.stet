// sigpatch IMAGE
import cli
import io
import system
import ./container

// Checks a firmware image.
data Options { image: cli.File }

Options is cli.Cli { image as "IMAGE" }

// The ways that a run can fail. Each one holds the message for the user.
type Failure = bad_input(Text)

fn run(options: Options) fails Failure {
  original = io.read(options.image.path()) catch e { fail :bad_input(e.unquoted()) }
  _ = container.parse(original) catch e { fail :bad_input("{options.image.text()}: {e}") }
}

// Prints the message on standard error, with any control characters escaped, and returns the code.
fn report_error(exit_code: u8, message: Str) -> u8 {
  io.report(exit_code, "sigpatch: {system.unquoted_line(message)}")
}

fn main() -> u8 {
  options = cli.read<Options>("sigpatch") catch e { return cli.report(e) }
  run(options) catch failure {
    return match failure {
      :bad_input(message) => report_error(2, message)
    }
  }

  0
}
