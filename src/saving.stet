// The only module that may write files. Its two parts are the two ways to save a result, and this
// file has what they share. Each file is written under a temporary name, synced and then renamed,
// so none is ever partial.

part saving/backup, saving/output

import file_changes { Snapshot }
import file_details
import io
import unix { ProcessControl }
import ./temporary_names { Role, are_names_ordinary, find_temporary, was_found_temporary }

// A private image gets a private backup or output, which its owner can always read and write.
fn new_file_mode(image: Path) -> Int fails io.Error {
  metadata = file_details.metadata(image, follow: true) else fail io.error(image, :missing)
  (metadata.mode & 0o666) | 0o600
}

// A umask such as 0222 would take the owner's bits off a new file. Its other bits stay as they are.
fn spare_owner_from_umask() {
  umask = ProcessControl.umask(0o077)  // Setting it is the only way to read it.
  _ = ProcessControl.umask(umask & 0o077)
}

spec fn was_written(path: Path, contents: [u8]) -> Bool {
  any Snapshot.replace_if_unchanged(_, to, bytes) returned _ { to == path and bytes == contents }
}

// Not even a write that failed.
pub spec fn was_nothing_written() -> Bool {
  Snapshot.replace_if_unchanged never called and io.save_with never called
}

spec fn has_disk_failed() -> Bool {
  io.is_same_file failed _
    or io.stat failed _
    or io.real_path failed _
    or file_details.link_target failed _
    or file_details.resolve_link failed _
    or file_changes.snapshot failed _
    or file_details.metadata failed _
    or file_details.metadata returned none
    or Snapshot.replace_if_unchanged failed _
    or io.save_with failed _
    or io.sync failed _
    or io.sync_parent failed _
}
