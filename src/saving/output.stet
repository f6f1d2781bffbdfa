// Saves the result to another file.

part of saving

pub type OutputNotSaved =
  | output_is_image
  | output_is_script
  | output_is_not_file
  | name_is_temporary(Role)
  | output_failed(io.Error)

// Puts `changed` in the output, and leaves the image and the script alone.
pub fn save_output(image: Path, script: Path, output: Path, changed: [u8]) fails OutputNotSaved {
  claim never uses files except [files.read, Snapshot.replace_if_unchanged, replace_output]

  // Each write is the result going to the output, which has been found to be neither input.
  claim before Snapshot.replace_if_unchanged(seen, path, bytes) {
    path == output
      and bytes == changed
      and seen.bytes is none
      and io.is_same_file(output, image) returned false
      and io.is_same_file(output, script) returned false
      and are_names_ordinary(image, script, output)
  }

  claim before replace_output(path, bytes) {
    path == output
      and bytes == changed
      and io.is_same_file(output, image) returned false
      and io.is_same_file(output, script) returned false
      and are_names_ordinary(image, script, output)
      and any io.stat(seen) returned some(stat) { seen == output and stat.kind is :file }
  }

  claim if succeeds {
    was_written(output, changed) or replace_output(output, changed) returned _
  }

  // It only gives up for the reason that it gives.
  claim if fails :output_is_image {
    io.is_same_file(output, image) returned true and was_nothing_written()
  }

  claim if fails :output_is_script {
    io.is_same_file(output, script) returned true and was_nothing_written()
  }

  claim if fails :output_is_not_file {
    was_nothing_written()
      and any io.stat(path) returned some(stat) { path == output and stat.kind is not :file }
  }

  claim if fails :name_is_temporary(_) {
    was_nothing_written() and [image, script, output].any(file => was_found_temporary(file))
  }

  claim if fails :output_failed(_) { has_disk_failed() }

  {
    if find_temporary(image, script, output) is some(role) {
      fail OutputNotSaved.name_is_temporary(role)
    }

    // Either would be replaced with no backup.
    if io.is_same_file(output, image) { fail OutputNotSaved.output_is_image }
    if io.is_same_file(output, script) { fail OutputNotSaved.output_is_script }

    spare_owner_from_umask()
    match io.stat(output) {
      none => Snapshot { bytes: none }.replace_if_unchanged(output, changed, new_file_mode(image))
      some(stat) if stat.kind is :file => replace_output(output, changed)
      some(_) => fail OutputNotSaved.output_is_not_file
    }
  } catch io.Error(e) {
    fail :output_failed(e)
  }
}

// A Snapshot would have to read the old file, which may be huge or unreadable. `io.save` would
// write in place under /dev or /sys.
fn replace_output(output: Path, changed: [u8]) fails io.Error {
  claim never uses files except [io.save_with]
  claim before io.save_with(path, _, _) { path == output }
  claim succeeds == io.save_with returned _

  io.save_with(output, add => add(changed))
}
