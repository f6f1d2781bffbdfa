// Takes a script's patches out of an image again, in memory.

must not panic

import ./patcher { Problem }
import ./script { Patch }
import ./search { Occurrences, TooManySignatures }

pub type Refusal =
  | not_applied(List<Problem>)  // These are the inverses' problems.
  | would_not_reapply(restored: List<u8>, problems: List<Problem>)
  | would_reapply_differently(first_difference: Size)

// Returns the image with each patch's expected bytes put back. `found` has the occurrences of each
// patched signature.
pub fn restore(image: [u8], header_size: Size, patches: [Patch], found: [Occurrences]) -> List<u8>
    fails Refusal | TooManySignatures {
  require found.size == patches.size
  proved require patcher.are_occurrences_of(found, image, inverses_of(patches))
  claim if succeeds { can_be_undone(image, header_size, patches) }
  claim if succeeds { is_undone(result, image, header_size, patches) }
  claim if fails Refusal(refusal) {
    not can_be_undone(image, header_size, patches) and can_be_explained(refusal, image, patches)
  }

  restored = patcher.apply(image, header_size, inverses(patches), found) catch refusal {
    fail Refusal.not_applied(refusal.problems)
  }

  proof patcher.only_one_is_patched(restored, image, inverses_of(patches))

  // Putting bytes back can make a signature repeat, vanish or turn up somewhere else.
  found_again = patcher.find_signatures(restored, patches)
  reapplied = patcher.apply(restored, header_size, patches, found_again) catch refusal {
    fail Refusal.would_not_reapply(restored, refusal.problems)
  }

  proof patcher.only_one_is_patched(reapplied, restored, patches)
  for at, byte in image {
    if reapplied[at] != byte { fail Refusal.would_reapply_differently(at) }
  }

  restored
}

// Returns whether an undo would go through.
pub fn would_succeed(image: [u8], header_size: Size, patches: [Patch], found: [Occurrences]) -> Bool
    fails TooManySignatures {
  require found.size == patches.size
  proved require patcher.are_occurrences_of(found, image, inverses_of(patches))
  claim if succeeds { result == can_be_undone(image, header_size, patches) }

  _ = restore(image, header_size, patches, found) catch Refusal(_) { return false }
  true
}

// Returns whether an undo would go through, doing its own search. If that gives up, so would an
// undo, and the answer is false.
pub fn is_already_applied(image: [u8], header_size: Size, patches: [Patch]) -> Bool {
  claim if result { can_be_undone(image, header_size, patches) }
  claim result or search.find_all failed _ or not can_be_undone(image, header_size, patches)

  {
    found = patcher.find_signatures(image, inverses(patches))
    would_succeed(image, header_size, patches, found)
  } catch TooManySignatures(_) {
    false
  }
}

// Returns the patches that would put the expected bytes back. Each has the patched signature, since
// the script may have changed the signature itself.
pub fn inverses(patches: [Patch]) -> List<Patch> {
  claim result == inverses_of(patches)

  var patched_signatures = Map<List<u8>, List<u8>>()
  for done, patch in patches {
    invariant every i in 0..done { patched_signatures.has(patches[i].signature) }
    invariant every signature, patched in patched_signatures {
      patched == patched_signature(signature, patches[..done])
    }

    overlay(edit patched_signatures.get_or_insert(patch.signature, patch.signature), patch)
  }

  patches.map(patch => Patch {
    ..patch,
    signature: patched_signatures[patch.signature],
    expected: patch.replacement,
    replacement: patch.expected,
  })
}

// Writes those of the patch's new bytes that fall inside the signature.
fn overlay(edit signature: [u8], patch: Patch) {
  claim signature == overlaid(old signature, patch)

  // The offset may be any Int, so nothing is added to it until it's known to be in range.
  if patch.offset >= signature.size { return }
  for at in max(patch.offset, 0)..min(patch.offset + patch.replacement.size, signature.size) {
    signature[at] = patch.replacement[at - patch.offset]
  }
}

// The rules that README.md gives under "Undoing a fix", in terms of the image's bytes.

spec fn overlaid(signature: [u8], patch: Patch) -> [u8] {
  range_list(0, signature.size)
    .map(at => patch.replacement.get(at - patch.offset) else signature[at])
}

// The signature, overlaid in order with the new bytes of each of the patches that have it.
spec fn patched_signature(signature: [u8], patches: [Patch]) -> [u8] {
  claim result.size == signature.size
  claim if every patch in patches { patch.signature != signature } { result == signature }

  last = patches.last() else return signature
  earlier = patched_signature(signature, patches[..patches.size - 1])
  if last.signature == signature { overlaid(earlier, last) } else { earlier }
}

pub spec fn inverses_of(patches: [Patch]) -> [Patch] {
  patches.map(patch => Patch {
    name: patch.name,
    signature: patched_signature(patch.signature, patches),
    offset: patch.offset,
    expected: patch.replacement,
    replacement: patch.expected,
  })
}

pub spec fn can_be_undone(image: [u8], header_size: Int, patches: [Patch]) -> Bool {
  restored = patcher.patched_image(image, inverses_of(patches))
  patcher.applies_cleanly(image, header_size, inverses_of(patches))
    and patcher.applies_cleanly(restored, header_size, patches)
    and patcher.patched_image(restored, patches) == image
}

// The expected bytes are back, nothing else has changed, and the script would give the image again.
pub spec fn is_undone(restored: [u8], image: [u8], header_size: Int, patches: [Patch]) -> Bool {
  patcher.is_patched(restored, image, inverses_of(patches))
    and (every at in 0..min(header_size, image.size) { restored[at] == image[at] })
    and patcher.applies_cleanly(restored, header_size, patches)
    and patcher.is_patched(image, restored, patches)
}

// What the report relies on.
pub spec fn can_be_explained(refusal: Refusal, image: [u8], patches: [Patch]) -> Bool {
  match refusal {
    :not_applied(problems) => patcher.can_all_be_explained(problems, image, inverses_of(patches))
    :would_not_reapply(restored, problems) =>
      patcher.can_all_be_explained(problems, restored, patches)
    :would_reapply_differently(_) => true
  }
}
