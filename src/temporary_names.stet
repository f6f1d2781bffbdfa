// A save first writes its file under a temporary name, and removes any file that it finds there as
// a killed run's leftover. So none of a run's own files may have such a name.

import file_details
import file_trees
import io

// One of a run's files. The destination is its backup or its output.
pub type Role = image | script | destination

// Returns the first of the files that has a temporary name, or leads to one.
pub fn find_temporary(image: Path, script: Path, destination: Path) -> Role? fails io.Error {
  if has_or_leads_to_temporary_name(image) { return :image }
  if has_or_leads_to_temporary_name(script) { return :script }
  if has_or_leads_to_temporary_name(destination) or would_create_temporary(destination) {
    return :destination
  }

  none
}

// This follows links as a read does. `resolve_link` follows them as a save does, and so stops at
// /dev/stdin, and warns of a denied write at a link that's fine to read through.
fn has_or_leads_to_temporary_name(file: Path) -> Bool fails io.Error {
  if is_own_name_temporary(file) { return true }

  // Only a link can lead to another name. A plain file may be too deep to have a real path.
  if file_details.metadata(file, follow: false)?.kind is not some(:link) { return false }

  // The limits hide a link's text in /proc, and any links further on. No save removes a link.
  next = file_details.link_target(file) catch io.Error { reason: :denied, .. } { [] }
  if is_link_target_temporary(next) { return true }

  // A link to a pipe, or to nothing, has no real path.
  last = io.real_path(file) catch io.Error { reason: :missing, .. } { return false }
  is_link_target_temporary(last.bytes)
}

fn would_create_temporary(destination: Path) -> Bool fails io.Error {
  if io.stat(destination) is not none { return false }

  // If a save wouldn't follow the link, it fails too, and says why.
  file = file_details.resolve_link(destination) catch io.Error { reason: :denied, .. } {
    return false
  }

  is_own_name_temporary(file)
}

fn is_own_name_temporary(file: Path) -> Bool {
  file.name() is some(name) and file_trees.is_unfinished(name.bytes)
}

fn is_link_target_temporary(target: [u8]) -> Bool {
  file_trees.is_unfinished(target.cut_last('/').1 else target)
}

// The terms that the claims about saving use.

pub spec fn are_names_ordinary(image: Path, script: Path, destination: Path) -> Bool {
  is_ordinary(image)
    and is_ordinary(script)
    and is_ordinary(destination)
    and would_create_temporary(destination) returned false
}

spec fn is_ordinary(file: Path) -> Bool {
  not is_own_name_temporary(file) and has_or_leads_to_temporary_name(file) returned false
}

pub spec fn was_found_temporary(file: Path) -> Bool {
  is_own_name_temporary(file)
    or (any file_details.link_target(path) returned next {
      path == file and is_link_target_temporary(next)
    })
    or (any io.real_path(path) returned last {
      path == file and is_link_target_temporary(last.bytes)
    })
    or any file_details.resolve_link(path) returned last {
      path == file and is_own_name_temporary(last)
    }
}
