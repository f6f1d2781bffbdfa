// Backs up the original image and then replaces it, or else saves the result to another file.

import file_changes { Snapshot }
import file_details
import file_trees
import io
import unix { ProcessControl }

// One of a run's files. The destination is its backup or its output.
pub type Role = image | script | destination

pub type ImageNotReplaced =
  | backup_is_image
  | backup_exists
  | name_is_temporary(Role)
  | backup_failed(io.Error)
  | replace_failed(io.Error)

pub type OutputNotSaved =
  | output_is_image
  | output_is_script
  | output_is_not_file
  | name_is_temporary(Role)
  | output_failed(io.Error)

// Each file is written under a temporary name, synced and then renamed, so neither is ever partial.
pub fn back_up_and_replace(image: Path, script: Path, backup: Path, original: [u8], changed: [u8])
    fails ImageNotReplaced {
  claim never uses files except [files.read, Snapshot.replace_if_unchanged, io.sync, io.sync_parent]

  // Each write is the original going to the backup, or else comes after the backup is on the disk.
  claim before Snapshot.replace_if_unchanged(seen, path, bytes) {
    is_backup =
      path == backup and bytes == original and (seen.bytes is none or seen.bytes == original)
    is_image = path == image and bytes == changed and seen.bytes == original
    io.is_same_file(backup, image) returned false
      and (is_backup or (is_image and is_backed_up(backup, original)))
  }

  // No write begins while one of the files could be taken for a killed run's leftover.
  claim before Snapshot.replace_if_unchanged { are_names_ordinary(image, script, backup) }

  // Whatever has the backup's name, no more of it is read than the original's size.
  claim before io.read(_, max_bytes) { max_bytes <= original.size }

  claim if succeeds {
    is_backed_up(backup, original) and was_written(image, changed)
  }

  // It only gives up for the reason that it gives.
  claim if fails :backup_is_image {
    io.is_same_file(backup, image) returned true and was_nothing_written()
  }

  claim if fails :backup_exists {
    holds_something_else(backup, original) and was_nothing_written()
  }

  claim if fails :name_is_temporary(_) {
    was_nothing_written() and [image, script, backup].any(file => was_found_temporary(file))
  }

  claim if fails :backup_failed(_) {
    has_disk_failed() and Snapshot.replace_if_unchanged never returned _
  }

  claim if fails :replace_failed(_) {
    is_backed_up(backup, original) and Snapshot.replace_if_unchanged(path: image) failed _
  }

  temporary = find_temporary(image, script, backup) catch e { fail :backup_failed(e) }
  if temporary is some(role) { fail :name_is_temporary(role) }

  write_backup(backup, original, image)
  replace_image(image, original, changed)
}

fn write_backup(backup: Path, original: [u8], image: Path) fails ImageNotReplaced {
  {
    // It would pass for a good backup below, and then be patched.
    if io.is_same_file(backup, image) { fail ImageNotReplaced.backup_is_image }

    // Reading a named pipe would wait forever.
    if io.stat(backup) is some(stat) and stat.kind is not :file {
      fail ImageNotReplaced.backup_exists
    }

    target = file_details.resolve_link(backup)

    // An interrupted run may have left this very backup. It's written again, since that run may not
    // have synced it.
    existing = missing_or_original(backup, original)
    spare_owner_from_umask()
    mode = new_file_mode(image)
    existing.replace_if_unchanged(backup, original, mode) catch e {
      if existing.bytes is none or e.reason is not :denied | :read_only { fail e }

      // It's write-protected, but it holds the original, so it only has to reach the disk.
      io.sync(target)
      io.sync_parent(target)
    }
  } catch io.Error(e) {
    fail :backup_failed(e)
  }
}

// Returns what's at the backup's name, or fails if that's anything other than the original.
fn missing_or_original(backup: Path, original: [u8]) -> Snapshot fails ImageNotReplaced | io.Error {
  existing = file_changes.snapshot(
    backup, original.size,
  ) catch io.Error { reason: :too_large, .. } {
    fail ImageNotReplaced.backup_exists
  }

  if existing.bytes is some(bytes) and bytes != original { fail ImageNotReplaced.backup_exists }
  existing
}

// This save or a later one would remove a file with a temporary name, as a killed run's leftover.
fn find_temporary(image: Path, script: Path, destination: Path) -> Role? fails io.Error {
  if has_or_leads_to_temporary_name(image) { return :image }
  if has_or_leads_to_temporary_name(script) { return :script }
  if has_or_leads_to_temporary_name(destination) or would_create_temporary(destination) {
    return :destination
  }

  none
}

// This follows links as a read does. `resolve_link` follows them as a save does, and so stops at
// /dev/stdin, and warns of a denied write at a link that's fine to read through.
fn has_or_leads_to_temporary_name(file: Path) -> Bool fails io.Error {
  if is_own_name_temporary(file) { return true }

  // Only a link can lead to another name. A plain file may be too deep to have a real path.
  if file_details.metadata(file, follow: false)?.kind is not some(:link) { return false }

  // The limits hide a link's text in /proc, and any links further on. No save removes a link.
  next = file_details.link_target(file) catch io.Error { reason: :denied, .. } { [] }
  if is_link_target_temporary(next) { return true }

  // A link to a pipe, or to nothing, has no real path.
  last = io.real_path(file) catch io.Error { reason: :missing, .. } { return false }
  is_link_target_temporary(last.bytes)
}

fn would_create_temporary(destination: Path) -> Bool fails io.Error {
  if io.stat(destination) is not none { return false }

  // If a save wouldn't follow the link, it fails too, and says why.
  file = file_details.resolve_link(destination) catch io.Error { reason: :denied, .. } {
    return false
  }

  is_own_name_temporary(file)
}

fn is_own_name_temporary(file: Path) -> Bool {
  file.name() is some(name) and file_trees.is_unfinished(name.bytes)
}

fn is_link_target_temporary(target: [u8]) -> Bool {
  file_trees.is_unfinished(target.cut_last('/').1 else target)
}

// A private image gets a private backup or output, which its owner can always read and write.
fn new_file_mode(image: Path) -> Int fails io.Error {
  metadata = file_details.metadata(image, follow: true) else fail io.error(image, :missing)
  (metadata.mode & 0o666) | 0o600
}

// A umask such as 0222 would take the owner's bits off a new file. Its other bits stay as they are.
fn spare_owner_from_umask() {
  umask = ProcessControl.umask(0o077)  // Setting it is the only way to read it.
  _ = ProcessControl.umask(umask & 0o077)
}

// This fails if the image has changed since it was read, since the backup wouldn't have that
// change.
fn replace_image(image: Path, original: [u8], changed: [u8]) fails ImageNotReplaced {
  Snapshot { bytes: original }.replace_if_unchanged(image, changed) catch e {
    fail :replace_failed(e)
  }
}

// Leaves the image and the script alone. The output is renamed into place too, so it's never
// partial.
pub fn save_output(image: Path, script: Path, output: Path, changed: [u8]) fails OutputNotSaved {
  claim never uses files except [files.read, Snapshot.replace_if_unchanged, replace_output]

  // Each write is the result going to the output, which has been found to be neither input.
  claim before Snapshot.replace_if_unchanged(seen, path, bytes) {
    path == output
      and bytes == changed
      and seen.bytes is none
      and io.is_same_file(output, image) returned false
      and io.is_same_file(output, script) returned false
      and are_names_ordinary(image, script, output)
  }

  claim before replace_output(path, bytes) {
    path == output
      and bytes == changed
      and io.is_same_file(output, image) returned false
      and io.is_same_file(output, script) returned false
      and are_names_ordinary(image, script, output)
      and any io.stat(seen) returned some(stat) { seen == output and stat.kind is :file }
  }

  claim if succeeds {
    was_written(output, changed) or replace_output(output, changed) returned _
  }

  // It only gives up for the reason that it gives.
  claim if fails :output_is_image {
    io.is_same_file(output, image) returned true and was_nothing_written()
  }

  claim if fails :output_is_script {
    io.is_same_file(output, script) returned true and was_nothing_written()
  }

  claim if fails :output_is_not_file {
    was_nothing_written()
      and any io.stat(path) returned some(stat) { path == output and stat.kind is not :file }
  }

  claim if fails :name_is_temporary(_) {
    was_nothing_written() and [image, script, output].any(file => was_found_temporary(file))
  }

  claim if fails :output_failed(_) { has_disk_failed() }

  {
    if find_temporary(image, script, output) is some(role) {
      fail OutputNotSaved.name_is_temporary(role)
    }

    // Either would be replaced with no backup.
    if io.is_same_file(output, image) { fail OutputNotSaved.output_is_image }
    if io.is_same_file(output, script) { fail OutputNotSaved.output_is_script }

    spare_owner_from_umask()
    match io.stat(output) {
      none => Snapshot { bytes: none }.replace_if_unchanged(output, changed, new_file_mode(image))
      some(stat) if stat.kind is :file => replace_output(output, changed)
      some(_) => fail OutputNotSaved.output_is_not_file
    }
  } catch io.Error(e) {
    fail :output_failed(e)
  }
}

// A Snapshot would have to read the old file, which may be huge or unreadable. `io.save` would
// write in place under /dev or /sys.
fn replace_output(output: Path, changed: [u8]) fails io.Error {
  claim never uses files except [io.save_with]
  claim before io.save_with(path, _, _) { path == output }
  claim succeeds == io.save_with returned _

  io.save_with(output, add => add(changed))
}

spec fn was_written(path: Path, contents: [u8]) -> Bool {
  any Snapshot.replace_if_unchanged(_, to, bytes) returned _ { to == path and bytes == contents }
}

// The original was written to the backup, or else was found there and synced, along with its name.
spec fn is_backed_up(backup: Path, original: [u8]) -> Bool {
  was_written(backup, original) or (was_found(backup, original) and was_synced(backup))
}

spec fn was_found(backup: Path, original: [u8]) -> Bool {
  any file_changes.snapshot(path, _) returned seen { path == backup and seen.bytes == original }
}

spec fn was_synced(backup: Path) -> Bool {
  any file_details.resolve_link(path) returned target {
    path == backup and io.sync(target) returned _ and io.sync_parent(target) returned _
  }
}

spec fn are_names_ordinary(image: Path, script: Path, destination: Path) -> Bool {
  is_ordinary(image)
    and is_ordinary(script)
    and is_ordinary(destination)
    and would_create_temporary(destination) returned false
}

spec fn is_ordinary(file: Path) -> Bool {
  not is_own_name_temporary(file) and has_or_leads_to_temporary_name(file) returned false
}

spec fn was_found_temporary(file: Path) -> Bool {
  is_own_name_temporary(file)
    or (any file_details.link_target(path) returned next {
      path == file and is_link_target_temporary(next)
    })
    or (any io.real_path(path) returned last {
      path == file and is_link_target_temporary(last.bytes)
    })
    or any file_details.resolve_link(path) returned last {
      path == file and is_own_name_temporary(last)
    }
}

// Not even a write that failed.
pub spec fn was_nothing_written() -> Bool {
  Snapshot.replace_if_unchanged never called and io.save_with never called
}

spec fn holds_something_else(backup: Path, original: [u8]) -> Bool {
  (any io.stat(path) returned some(stat) { path == backup and stat.kind is not :file })
    or file_changes.snapshot(backup, original.size) failed io.Error { reason: :too_large, .. }
    or any file_changes.snapshot(path, _) returned seen {
      path == backup and seen.bytes is some(bytes) and bytes != original
    }
}

spec fn has_disk_failed() -> Bool {
  io.is_same_file failed _
    or io.stat failed _
    or io.real_path failed _
    or file_details.link_target failed _
    or file_details.resolve_link failed _
    or file_changes.snapshot failed _
    or file_details.metadata failed _
    or file_details.metadata returned none
    or Snapshot.replace_if_unchanged failed _
    or io.save_with failed _
    or io.sync failed _
    or io.sync_parent failed _
}
