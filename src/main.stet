// sigpatch IMAGE SCRIPT [--undo] --backup FILE
// sigpatch IMAGE SCRIPT [--undo] --output FILE
// sigpatch IMAGE SCRIPT --check

must not panic

import cli
import io
import system
import ./container { Layout }
import ./patcher
import ./report { Direction }
import ./saving
import ./script { Patch }
import ./search { TooManySignatures }
import ./status
import ./undo

// Applies a patch script to a firmware image. Nothing is written unless all of it applies.
data Options {
  image: cli.File,
  script: cli.File,
  // save the image here first, as it is now (required without --output or --check)
  backup: cli.File?,
  output: cli.File?,  // write the result here instead, with no backup, and only read the image
  undo: Bool,         // take the script's patches out again
  check: Bool,        // only tell which of the patches are in
}
  where check or backup is not none or output is not none, "--backup or --output is needed",
    output is none or (backup is none and not check), "--output can't go with --backup or --check",
    not check or (backup is none and not undo), "--check can't go with --undo or --backup"

Options is cli.Cli {
  image as "IMAGE", script as "SCRIPT", backup as "--backup FILE", output as "--output FILE"
}

// The kinds of run. The two that write may apply the script or undo it.
type Kind = check | in_place(Direction, backup: cli.File) | to_output(Direction, output: cli.File)

fn Options.kind(self) -> Kind {
  if @check { return :check }

  direction = if @undo { Direction.undo } else { Direction.apply }
  if @output is some(output) { return :to_output(direction, output) }
  :in_place(direction, @backup else panic("Options needs one of the three"))
}

// What the image and the script hold.
data Inputs { image: List<u8>, layout: Layout, patches: List<Patch> }

// The ways that a run can fail. Each one holds what the user is told.
type Failure = refused(Direction, reasons: List<Text>) | bad_input(Text) | write_failed(Text)

// Returns the exit code.
fn run(options: Options) -> u8 fails Failure | TooManySignatures {
  Inputs { image, layout, patches } = read_inputs(options)
  match options.kind() {
    :check => check_script(image, layout, patches)
    :in_place(direction, backup) => {
      changed = change_image(direction, image, layout, patches)
      save_in_place(options, direction, backup, image, changed)
      report_success(report.done(direction, patches, direction.backed_up, backup.text()))
      0
    }
    :to_output(direction, output) => {
      changed = change_image(direction, image, layout, patches)
      save_to_output(options, output, changed)
      report_success(report.done(direction, patches, "the result", output.text()))
      0
    }
  }
}

fn read_inputs(options: Options) -> Inputs fails Failure {
  image = io.read(options.image.path()) catch e { fail Failure.bad_input(e.unquoted()) }
  layout = container.parse(image) catch e { fail Failure.bad_input("{options.image.text()}: {e}") }
  source = io.read(options.script.path()) catch e { fail Failure.bad_input(e.unquoted()) }
  patches = script.parse(source) catch e { fail Failure.bad_input("{options.script.text()}: {e}") }
  Inputs { image, layout, patches }
}

// Reports each patch's state, and returns the verdict's exit code.
fn check_script(image: [u8], layout: Layout, patches: [Patch]) -> u8
    fails Failure | TooManySignatures {
  status = status.examine(image, layout.header_size, patches)
  print_report(report.states(layout, patches, status))
  status.verdict.exit_code
}

fn change_image(direction: Direction, image: [u8], layout: Layout, patches: [Patch]) -> List<u8>
    fails Failure | TooManySignatures {
  match direction {
    :apply => apply_script(image, layout, patches)
    :undo => undo_script(image, layout, patches)
  }
}

// Reports where the signatures are, and returns the patched image.
fn apply_script(image: [u8], layout: Layout, patches: [Patch]) -> List<u8>
    fails Failure | TooManySignatures {
  found = patcher.find_signatures(image, patches)
  print_report(report.locations(:apply, layout, patches, found))
  patcher.apply(image, layout.header_size, patches, found) catch refusal {
    var reasons = refusal.problems.map(it => report.explain(:apply, it, image, layout, patches))
    if undo.is_already_applied(image, layout.header_size, patches) {
      reasons.push("the script is already applied")
    }

    fail Failure.refused(:apply, reasons)
  }
}

// Reports where the patched signatures are, and returns the restored image.
fn undo_script(image: [u8], layout: Layout, patches: [Patch]) -> List<u8>
    fails Failure | TooManySignatures {
  found = patcher.find_signatures(image, undo.inverses(patches))
  print_report(report.locations(:undo, layout, patches, found))
  undo.restore(image, layout.header_size, patches, found) catch undo.Refusal(refusal) {
    fail Failure.refused(:undo, report.explain_undo(refusal, image, layout, patches))
  }
}

fn save_in_place(
  options: Options,
  direction: Direction,
  backup: cli.File,
  original: [u8],
  changed: [u8],
) fails Failure {
  saving.back_up_and_replace(
    options.image.path(),
    options.script.path(),
    backup.path(),
    original,
    changed,
  ) catch e {
    message = report.explain_not_replaced(e, direction, options.file_names(backup))
    if e is :backup_failed(_) | :replace_failed(_) { fail :write_failed(message) }
    fail :bad_input(message)
  }
}

fn save_to_output(options: Options, output: cli.File, changed: [u8]) fails Failure {
  saving.save_output(options.image.path(), options.script.path(), output.path(), changed) catch e {
    message = report.explain_output_not_saved(e, options.file_names(output))
    if e is :output_failed(_) { fail :write_failed(message) }
    fail :bad_input(message)
  }
}

fn Options.file_names(self, destination: cli.File) -> report.FileNames {
  report.FileNames { image: @image.text(), script: @script.text(), destination: destination.text() }
}

fn print_report(text: Str) fails Failure {
  io.write_stdout(text) catch e {
    fail :write_failed("the report was lost, so nothing was written: {e.unquoted()}")
  }
}

// This goes to standard error, so that losing it can't make a finished job look like a failure.
fn report_success(message: Str) { io.print_error("sigpatch: {message}") }

// Prints the message on standard error, with any control characters escaped, and returns the code.
fn report_error(exit_code: u8, message: Str) -> u8 {
  io.report(exit_code, "sigpatch: {system.unquoted_line(message)}")
}

fn main() -> u8 {
  // Each exit code is only given for its own reasons. So a script that can be applied or undone as
  // asked is saved, unless one of the reasons for 2 or 3 gets in the way.
  claim result <= 4 and saving.back_up_and_replace.calls.size + saving.save_output.calls.size <= 1
  claim (result == 0)
    == (saving.back_up_and_replace returned _
      or saving.save_output returned _
      or was_checked(:applicable)
      or cli.read<Options> failed cli.Error { reason: :help, .. })
  claim (result == 4) == was_checked(:already_applied)
  claim if result == 1 {
    any cli.read<Options> returned options { is_script_unfit(options) }
  }

  claim if result == 2 {
    cli.read<Options> failed _
      or (any cli.read<Options> returned options { is_input_bad(options) })
      or search.find_all failed _
      or saving.back_up_and_replace failed (:backup_is_image
        | :backup_exists
        | :name_is_temporary(_))
      or saving.save_output failed (:output_is_image | :output_is_script | :output_is_not_file)
      or saving.save_output failed :name_is_temporary(_)
  }

  claim if result == 3 {
    io.write_stdout failed _
      or saving.back_up_and_replace failed (:backup_failed(_) | :replace_failed(_))
      or saving.save_output failed :output_failed(_)
  }

  claim if result is 1 | 2 | 4 { saving.was_nothing_written() }

  options = cli.read<Options>("sigpatch", reject_repeats: true) catch e { return cli.report(e) }
  run(options) catch failure {
    match failure {
      Failure(:refused(direction, reasons)) => {
        for reason in reasons { io.print_error("sigpatch: {reason}") }
        report_error(1, "the script {direction.refused}, so nothing was written")
      }
      Failure(:bad_input(message)) => report_error(2, message)
      Failure(:write_failed(message)) => report_error(3, message)
      TooManySignatures(_) =>
        report_error(2, "{options.script.text()}: the signatures are too large to search for")
    }
  }
}

// What holds of every run, and the terms that these claims and main's use.

// Files are only written by `back_up_and_replace` and `save_output`.
claim never uses files except [files.read, saving.back_up_and_replace, saving.save_output]

// `back_up_and_replace` is given the files that the command line names, and never by a check. The
// script is by then known to apply to what the image held, or with --undo, to be undone.
claim before saving.back_up_and_replace(image_path, script_path, backup_path, original, changed) {
  any cli.read<Options>(_, _, _, _, _) returned options {
    not options.check
      and options.output is none
      and image_path == options.image.path()
      and script_path == options.script.path()
      and options.backup is some(backup)
      and backup_path == backup.path()
      and is_result(options, changed, original)
  }
}

// `save_output` is given the files that the command line names, and the same result that
// `back_up_and_replace` would be.
claim before saving.save_output(image_path, script_path, output_path, changed) {
  any cli.read<Options>(_, _, _, _, _) returned options {
    not options.check
      and options.backup is none
      and image_path == options.image.path()
      and script_path == options.script.path()
      and options.output is some(output)
      and output_path == output.path()
      and any container.parse(original) returned _ { is_result(options, changed, original) }
  }
}

spec fn was_read(file: cli.File, contents: [u8]) -> Bool {
  any io.read(path, _) returned bytes { path == file.path() and bytes == contents }
}

// The inputs are what the two files held. A script with a zero byte never counts, so it's never
// applied, undone or given a verdict.
spec fn were_read_and_parsed(options: Options, inputs: Inputs) -> Bool {
  was_read(options.image, inputs.image)
    and (any container.parse(image) returned _ { image == inputs.image })
    and any script.parse(source) returned patches {
      was_read(options.script, source) and not source.has(0) and patches == inputs.patches
    }
}

spec fn is_result(options: Options, changed: [u8], original: [u8]) -> Bool {
  any read_inputs returned inputs {
    were_read_and_parsed(options, inputs)
      and original == inputs.image
      and is_as_asked(options, changed, original, inputs.patches)
  }
}

spec fn is_as_asked(options: Options, changed: [u8], image: [u8], patches: [Patch]) -> Bool {
  header_size = container.header_size_of(image)
  if options.undo {
    undo.can_be_undone(image, header_size, patches)
      and undo.is_undone(changed, image, header_size, patches)
  } else {
    patcher.applies_cleanly(image, header_size, patches)
      and patcher.is_patched(changed, image, patches)
  }
}

// The script can't do what was asked. For a check, it can be neither applied nor undone.
spec fn is_script_unfit(options: Options) -> Bool {
  any read_inputs returned inputs {
    header_size = container.header_size_of(inputs.image)
    can_apply = patcher.applies_cleanly(inputs.image, header_size, inputs.patches)
    can_undo = undo.can_be_undone(inputs.image, header_size, inputs.patches)
    were_read_and_parsed(options, inputs)
      and (options.undo or not can_apply)
      and if options.undo or options.check { not can_undo }
  }
}

// A check was asked for and printed, and this is the right verdict on its two files.
spec fn was_checked(verdict: status.Verdict) -> Bool {
  io.write_stdout returned _ and any cli.read<Options> returned options {
    options.check and any read_inputs returned inputs {
      header_size = container.header_size_of(inputs.image)
      were_read_and_parsed(options, inputs)
        and verdict == status.verdict_on(inputs.image, header_size, inputs.patches)
    }
  }
}

spec fn is_input_bad(options: Options) -> Bool {
  (any io.read(path, _) failed _ {
    path == options.image.path() or path == options.script.path()
  })
    or (any container.parse(image) failed _ { was_read(options.image, image) })
    or any script.parse(source) failed _ { was_read(options.script, source) }
}
