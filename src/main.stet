// sigpatch IMAGE SCRIPT --backup FILE
import cli
import io
import system
import ./container
import ./patcher
import ./report
import ./saving
import ./script
import ./search

// Applies a patch script to a firmware image. Nothing is written unless all of it applies.
data Options {
  image: cli.File,
  script: cli.File,
  backup: cli.File,  // save the original image here first
}

Options is cli.Cli {
  image as "IMAGE", script as "SCRIPT", backup as "--backup FILE"
}

// Files are only written by `save`, and it's only given what the patcher made of the original.
claim never uses files except [files.read, saving.save]

claim before saving.save(path, _, original, patched) {
  (any io.read(from, _) returned contents { from == path and contents == original })
    and any patcher.apply(image, header_size, patches, found) returned output {
      image == original
        and output == patched
        and (any container.parse(bytes) returned layout {
          bytes == original and layout.header_size == header_size
        })
        and (any script.parse(_) returned parsed { parsed == patches })
        and any search.find_all(searched, signatures) returned counted {
          searched == original
            and counted == found
            and signatures.size == patches.size
            and every i in 0..patches.size { signatures[i] == patches[i].signature }
        }
    }
}

// The ways that a run can fail. Each one holds what the user is told.
type Failure = refused(reasons: List<Text>) | bad_input(Text) | write_failed(Text)

fn run(options: Options) fails Failure {
  original = io.read(options.image.path()) catch e { fail :bad_input(e.unquoted()) }
  layout = container.parse(original) catch e { fail :bad_input("{options.image.text()}: {e}") }
  source = io.read(options.script.path()) catch e { fail :bad_input(e.unquoted()) }
  patches = script.parse(source) catch e { fail :bad_input("{options.script.text()}: {e}") }

  found = search.find_all(original, patches.map(patch => patch.signature[..])) catch _ {
    fail :bad_input("{options.script.text()}: the signatures are too large to search for")
  }

  io.write_stdout(report.locations(layout, patches, found)) catch e {
    fail :write_failed("the report was lost, so nothing was written: {e.unquoted()}")
  }

  patched = patcher.apply(original, layout.header_size, patches, found) catch refusal {
    fail :refused(refusal.problems.map(it => report.explain(it, original, layout, patches)))
  }

  saving.save(options.image.path(), options.backup.path(), original, patched) catch e {
    fail save_failure(e, options.backup.text())
  }

  // This goes to standard error, so that losing it can't make a finished job look like a failure.
  applied = patches.size.with_noun("patch", "patches")
  io.print_error("sigpatch: applied {applied}; the original is in {options.backup.text()}")
}

fn save_failure(failure: saving.NotSaved, backup: Str) -> Failure {
  match failure {
    :backup_is_image => :bad_input("{backup}: the backup can't be the image itself")
    :backup_exists =>
      :bad_input("{backup}: it exists already, so choose another name for the backup")
    :backup_failed(e) =>
      :write_failed("the backup failed, so the image is unchanged: {e.unquoted()}")
    :replace_failed(e) => {
      :write_failed("the original is in {backup}, but replacing the image failed: {e.unquoted()}")
    }
  }
}

// Prints the message on standard error, with any control characters escaped, and returns the code.
fn report_error(exit_code: u8, message: Str) -> u8 {
  io.report(exit_code, "sigpatch: {system.unquoted_line(message)}")
}

fn main() -> u8 {
  options = cli.read<Options>("sigpatch") catch e { return cli.report(e) }
  run(options) catch failure {
    return match failure {
      :refused(reasons) => {
        for reason in reasons { io.print_error("sigpatch: {reason}") }
        report_error(1, "the script doesn't apply, so nothing was written")
      }
      :bad_input(message) => report_error(2, message)
      :write_failed(message) => report_error(3, message)
    }
  }

  0
}
