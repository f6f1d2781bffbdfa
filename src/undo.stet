// Takes a script's patches out of an image again, in memory.

must not panic

import ./script { Patch }

// Returns the patches that would put the expected bytes back. Each has the patched signature, since
// the script may have changed the signature itself.
pub fn inverses(patches: [Patch]) -> List<Patch> {
  var patched_signatures = Map<List<u8>, List<u8>>()
  for patch in patches {
    overlay(edit patched_signatures.get_or_insert(patch.signature, patch.signature), patch)
  }

  patches.map(patch => Patch {
    ..patch,
    signature: patched_signatures[patch.signature],
    expected: patch.replacement,
    replacement: patch.expected,
  })
}

// Writes those of the patch's new bytes that fall inside the signature.
fn overlay(edit signature: [u8], patch: Patch) {
  // The offset may be any Int, so nothing is added to it until it's known to be in range.
  if patch.offset >= signature.size { return }
  for at in max(patch.offset, 0)..min(patch.offset + patch.replacement.size, signature.size) {
    signature[at] = patch.replacement[at - patch.offset]
  }
}
