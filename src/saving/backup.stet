// Backs up the original image, and then replaces it.

part of saving

pub type ImageNotReplaced =
  | backup_is_image
  | backup_exists
  | name_is_temporary(Role)
  | backup_failed(io.Error)
  | replace_failed(io.Error)

// Saves the original as the backup, and only then puts `changed` in the image.
pub fn back_up_and_replace(image: Path, script: Path, backup: Path, original: [u8], changed: [u8])
    fails ImageNotReplaced {
  claim never uses files except [files.read, Snapshot.replace_if_unchanged, io.sync, io.sync_parent]

  // Each write is the original going to the backup, or else comes after the backup is on the disk.
  claim before Snapshot.replace_if_unchanged(seen, path, bytes) {
    is_backup =
      path == backup and bytes == original and (seen.bytes is none or seen.bytes == original)
    is_image = path == image and bytes == changed and seen.bytes == original
    io.is_same_file(backup, image) returned false
      and (is_backup or (is_image and is_backed_up(backup, original)))
  }

  // No write begins while one of the files could be taken for a killed run's leftover.
  claim before Snapshot.replace_if_unchanged { are_names_ordinary(image, script, backup) }

  // Whatever has the backup's name, no more of it is read than the original's size.
  claim before io.read(_, max_bytes) { max_bytes <= original.size }

  claim if succeeds {
    is_backed_up(backup, original) and was_written(image, changed)
  }

  // It only gives up for the reason that it gives.
  claim if fails :backup_is_image {
    io.is_same_file(backup, image) returned true and was_nothing_written()
  }

  claim if fails :backup_exists {
    holds_something_else(backup, original) and was_nothing_written()
  }

  claim if fails :name_is_temporary(_) {
    was_nothing_written() and [image, script, backup].any(file => was_found_temporary(file))
  }

  claim if fails :backup_failed(_) {
    has_disk_failed() and Snapshot.replace_if_unchanged never returned _
  }

  claim if fails :replace_failed(_) {
    is_backed_up(backup, original) and Snapshot.replace_if_unchanged(path: image) failed _
  }

  temporary = find_temporary(image, script, backup) catch e { fail :backup_failed(e) }
  if temporary is some(role) { fail :name_is_temporary(role) }

  write_backup(backup, original, image)
  replace_image(image, original, changed)
}

fn write_backup(backup: Path, original: [u8], image: Path) fails ImageNotReplaced {
  {
    // It would pass for a good backup below, and then be patched.
    if io.is_same_file(backup, image) { fail ImageNotReplaced.backup_is_image }

    // Reading a named pipe would wait forever.
    if io.stat(backup) is some(stat) and stat.kind is not :file {
      fail ImageNotReplaced.backup_exists
    }

    target = file_details.resolve_link(backup)

    // An interrupted run may have left this very backup. It's written again, since that run may not
    // have synced it.
    existing = missing_or_original(backup, original)
    spare_owner_from_umask()
    mode = new_file_mode(image)
    existing.replace_if_unchanged(backup, original, mode) catch e {
      if existing.bytes is none or e.reason is not :denied | :read_only { fail e }

      // It's write-protected, but it holds the original, so it only has to reach the disk.
      io.sync(target)
      io.sync_parent(target)
    }
  } catch io.Error(e) {
    fail :backup_failed(e)
  }
}

// Returns what's at the backup's name, or fails if that's anything other than the original.
fn missing_or_original(backup: Path, original: [u8]) -> Snapshot fails ImageNotReplaced | io.Error {
  existing = file_changes.snapshot(
    backup, original.size,
  ) catch io.Error { reason: :too_large, .. } {
    fail ImageNotReplaced.backup_exists
  }

  if existing.bytes is some(bytes) and bytes != original { fail ImageNotReplaced.backup_exists }
  existing
}

// This fails if the image has changed since it was read, since the backup wouldn't have that
// change.
fn replace_image(image: Path, original: [u8], changed: [u8]) fails ImageNotReplaced {
  Snapshot { bytes: original }.replace_if_unchanged(image, changed) catch e {
    fail :replace_failed(e)
  }
}

// The original was written to the backup, or else was found there and synced, along with its name.
spec fn is_backed_up(backup: Path, original: [u8]) -> Bool {
  was_written(backup, original) or (was_found(backup, original) and was_synced(backup))
}

spec fn was_found(backup: Path, original: [u8]) -> Bool {
  any file_changes.snapshot(path, _) returned seen { path == backup and seen.bytes == original }
}

spec fn was_synced(backup: Path) -> Bool {
  any file_details.resolve_link(path) returned target {
    path == backup and io.sync(target) returned _ and io.sync_parent(target) returned _
  }
}

spec fn holds_something_else(backup: Path, original: [u8]) -> Bool {
  (any io.stat(path) returned some(stat) { path == backup and stat.kind is not :file })
    or file_changes.snapshot(backup, original.size) failed io.Error { reason: :too_large, .. }
    or any file_changes.snapshot(path, _) returned seen {
      path == backup and seen.bytes is some(bytes) and bytes != original
    }
}
