// sigpatch IMAGE SCRIPT
import cli
import io
import system
import ./container
import ./patcher
import ./report
import ./script
import ./search

// Checks whether a patch script applies to a firmware image.
data Options { image: cli.File, script: cli.File }

Options is cli.Cli { image as "IMAGE", script as "SCRIPT" }

// The ways that a run can fail. Each one holds what the user is told.
type Failure = refused(reasons: List<Text>) | bad_input(Text) | write_failed(Text)

fn run(options: Options) fails Failure {
  original = io.read(options.image.path()) catch e { fail :bad_input(e.unquoted()) }
  layout = container.parse(original) catch e { fail :bad_input("{options.image.text()}: {e}") }
  source = io.read(options.script.path()) catch e { fail :bad_input(e.unquoted()) }
  patches = script.parse(source) catch e { fail :bad_input("{options.script.text()}: {e}") }

  found = search.find_all(original, patches.map(patch => patch.signature[..])) catch _ {
    fail :bad_input("{options.script.text()}: the signatures are too large to search for")
  }

  print(report.locations(layout, patches, found))
  _ = patcher.apply(original, layout.header_size, patches, found) catch refusal {
    fail :refused(refusal.problems.map(it => report.explain(it, original, layout, patches)))
  }
}

fn print(text: Str) fails Failure {
  io.write_stdout(text) catch e { fail :write_failed("the report was lost: {e.unquoted()}") }
}

// Prints the message on standard error, with any control characters escaped, and returns the code.
fn report_error(exit_code: u8, message: Str) -> u8 {
  io.report(exit_code, "sigpatch: {system.unquoted_line(message)}")
}

fn main() -> u8 {
  options = cli.read<Options>("sigpatch") catch e { return cli.report(e) }
  run(options) catch failure {
    return match failure {
      :refused(reasons) => {
        for reason in reasons { io.print_error("sigpatch: {reason}") }
        report_error(1, "the script doesn't apply, so nothing was written")
      }
      :bad_input(message) => report_error(2, message)
      :write_failed(message) => report_error(3, message)
    }
  }

  0
}
