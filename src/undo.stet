// Takes a script's patches out of an image again, in memory.

must not panic

import ./patcher { Problem }
import ./script { Patch }
import ./search { Occurrences, TooManySignatures }

pub type Refusal =
  | not_applied(List<Problem>)  // These are the inverses' problems.
  | would_not_reapply(restored: List<u8>, problems: List<Problem>)
  | would_reapply_differently(first_difference: Size)

// Returns the image with each patch's expected bytes put back. `found` has the occurrences of each
// patched signature.
pub fn restore(image: [u8], header_size: Size, patches: [Patch], found: [Occurrences]) -> List<u8>
    fails Refusal | TooManySignatures {
  require found.size == patches.size

  restored = patcher.apply(image, header_size, inverses(patches), found) catch refusal {
    fail Refusal.not_applied(refusal.problems)
  }

  // Putting bytes back can make a signature repeat, vanish or turn up somewhere else.
  found_again = patcher.find_signatures(restored, patches)
  reapplied = patcher.apply(restored, header_size, patches, found_again) catch refusal {
    fail Refusal.would_not_reapply(restored, refusal.problems)
  }

  for at, byte in image {
    if reapplied[at] != byte { fail Refusal.would_reapply_differently(at) }
  }

  restored
}

// Returns whether an undo would go through.
pub fn would_succeed(image: [u8], header_size: Size, patches: [Patch], found: [Occurrences]) -> Bool
    fails TooManySignatures {
  require found.size == patches.size

  _ = restore(image, header_size, patches, found) catch Refusal(_) { return false }
  true
}

// Returns the patches that would put the expected bytes back. Each has the patched signature, since
// the script may have changed the signature itself.
pub fn inverses(patches: [Patch]) -> List<Patch> {
  var patched_signatures = Map<List<u8>, List<u8>>()
  for patch in patches {
    overlay(edit patched_signatures.get_or_insert(patch.signature, patch.signature), patch)
  }

  patches.map(patch => Patch {
    ..patch,
    signature: patched_signatures[patch.signature],
    expected: patch.replacement,
    replacement: patch.expected,
  })
}

// Writes those of the patch's new bytes that fall inside the signature.
fn overlay(edit signature: [u8], patch: Patch) {
  // The offset may be any Int, so nothing is added to it until it's known to be in range.
  if patch.offset >= signature.size { return }
  for at in max(patch.offset, 0)..min(patch.offset + patch.replacement.size, signature.size) {
    signature[at] = patch.replacement[at - patch.offset]
  }
}
