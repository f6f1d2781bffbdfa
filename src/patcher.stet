// Decides whether a whole script applies to an image, and applies it in memory.

import ./script { Patch }
import ./search { Occurrences }
import ./spans { Overlap, Span }

// A patch is named by its index in the script.
pub type Problem =
  | no_match(patch: Size)
  | several_matches(patch: Size)
  | outside_sections(patch: Size)
  | unexpected_bytes(Span)
  | overlap(Overlap)

pub data Refusal { problems: List<Problem> }

// Returns the occurrences of each patch's signature.
pub fn find_signatures(image: [u8], patches: [Patch]) -> List<Occurrences>
    fails search.TooManySignatures {
  claim if succeeds { are_occurrences_of(result, image, patches) }

  search.find_all(image, patches.map(patch => patch.signature[..]))
}

// Returns the patched image, or fails with all that's wrong. `found` has the occurrences of each
// patch's signature. Every patch is judged against the original, so their order doesn't matter.
pub fn apply(original: [u8], header_size: Size, patches: [Patch], found: [Occurrences]) -> List<u8>
    fails Refusal {
  require found.size == patches.size
  proved require are_occurrences_of(found, original, patches)
  claim succeeds == applies_cleanly(original, header_size, patches)
  claim if succeeds { is_patched(result, original, patches) }
  claim if fails Refusal { problems } { can_all_be_explained(problems, original, patches) }

  // The container is still the same size, with the same sections.
  claim if succeeds {
    result.size == original.size
      and every at in 0..min(header_size, original.size) { result[at] == original[at] }
  }

  places = place_all(original, header_size, patches, found)
  var patched = copy original
  for index, span in places {
    patched[span.start..span.end].copy_from(patches[index].replacement)
  }

  patched
}

// Returns whether `apply` would succeed.
pub fn would_succeed(
  original: [u8],
  header_size: Size,
  patches: [Patch],
  found: [Occurrences],
) -> Bool {
  require found.size == patches.size
  proved require are_occurrences_of(found, original, patches)
  claim result == applies_cleanly(original, header_size, patches)

  _ = place_all(original, header_size, patches, found) catch _ { return false }
  true
}

// Returns where each patch would start if it were alone in the script, or none if it wouldn't
// apply.
pub fn fitting_starts(
  original: [u8],
  header_size: Size,
  patches: [Patch],
  found: [Occurrences],
) -> List<Size?> {
  require found.size == patches.size
  proved require are_occurrences_of(found, original, patches)
  claim result.size == patches.size and every i in 0..patches.size {
    (result[i] is not none) == fits(original, header_size, patches[i])
      and if result[i] is some(start) { start == start_of(original, patches[i]) }
  }

  List.filled_by(patches.size, index => {
    proof count_decides(original, patches[index].signature, found[index])
    span = place(index, patches[index], found[index], header_size, original.size) catch _ {
      return none
    }

    if original[span.start..span.end] == patches[index].expected { span.start } else { none }
  })
}

// Returns the span of each patch, in the script's order.
fn place_all(
  original: [u8],
  header_size: Size,
  patches: [Patch],
  found: [Occurrences],
) -> List<Span> fails Refusal {
  require found.size == patches.size
  proved require are_occurrences_of(found, original, patches)
  claim succeeds == applies_cleanly(original, header_size, patches)
  claim if succeeds { are_spans_of(result, original, patches) }
  claim if fails Refusal { problems } { can_all_be_explained(problems, original, patches) }

  var places = List<Span>(), problems = List<Problem>()
  for index, patch in patches {
    invariant problems.is_empty() == every i in 0..index { fits(original, header_size, patches[i]) }
    invariant if problems.is_empty() { are_spans_of(places, original, patches[..index]) }
    invariant every span in places { span.patch < index }

    proof count_decides(original, patch.signature, found[index])
    span = place(index, patch, found[index], header_size, original.size) catch problem {
      problems.push(problem)
      continue
    }

    if original[span.start..span.end] != patch.expected { problems.push(:unexpected_bytes(span)) }
    places.push(span)
  }

  problems.append(spans.overlaps(places).map(overlap => Problem.overlap(overlap)))
  if not problems.is_empty() { fail Refusal { problems } }
  places
}

fn place(
  index: Size,
  patch: Patch,
  occurrences: Occurrences,
  header_size: Size,
  image_size: Size,
) -> Span fails Problem {
  if occurrences.count == 0 { fail :no_match(index) }
  if occurrences.count > 1 { fail :several_matches(index) }

  // The offset may be any Int, so it's only added once it's known to be in range.
  anchor = occurrences.first_offsets[0]
  size = patch.replacement.size
  if patch.offset < header_size - anchor or patch.offset > image_size - size - anchor {
    fail :outside_sections(index)
  }

  start = anchor + patch.offset
  Span { patch: index, start, end: start + size }
}

// The rules, in the spec's terms. They speak of the image's bytes, and not of what a search found.

// Where the signature first occurs.
spec fn anchor_of(original: [u8], signature: [u8]) -> Int {
  range_list(0, original.size).find_where(at => appears_at(original, signature, at)) else 0
}

spec fn occurs_once(original: [u8], signature: [u8]) -> Bool {
  anchor = anchor_of(original, signature)
  appears_at(original, signature, anchor) and every at in 0..original.size {
    if appears_at(original, signature, at) { at == anchor }
  }
}

pub spec fn start_of(original: [u8], patch: Patch) -> Int {
  anchor_of(original, patch.signature) + patch.offset
}

spec fn end_of(original: [u8], patch: Patch) -> Int {
  start_of(original, patch) + patch.expected.size
}

// The signature occurs once, and the expected bytes are at the offset from it, past the header.
pub spec fn fits(original: [u8], header_size: Int, patch: Patch) -> Bool {
  start = start_of(original, patch)
  end = end_of(original, patch)
  occurs_once(original, patch.signature)
    and header_size <= start
    and 0 <= start <= end <= original.size
    and original[start..end] == patch.expected
}

// Each patch fits, and no two would touch the same byte.
pub spec fn applies_cleanly(original: [u8], header_size: Int, patches: [Patch]) -> Bool {
  (every i in 0..patches.size { fits(original, header_size, patches[i]) })
    and every j in 0..patches.size {
      every i in 0..j {
        end_of(original, patches[i]) <= start_of(original, patches[j])
          or end_of(original, patches[j]) <= start_of(original, patches[i])
      }
    }
}

spec fn touches(original: [u8], patch: Patch, at: Int) -> Bool {
  start_of(original, patch) <= at < end_of(original, patch)
}

// Every patch's new bytes are in place, and every byte that no patch touches is as it was.
pub spec fn is_patched(image: [u8], original: [u8], patches: [Patch]) -> Bool {
  image.size == original.size
    and (every i in 0..patches.size {
      every at in 0..image.size {
        if touches(original, patches[i], at) {
          image[at] == patches[i].replacement[at - start_of(original, patches[i])]
        }
      }
    })
    and every at in 0..image.size {
      image[at] == original[at] or any i in 0..patches.size { touches(original, patches[i], at) }
    }
}

// What an image becomes, if the patches apply cleanly.
pub spec fn patched_image(original: [u8], patches: [Patch]) -> [u8] {
  range_list(0, original.size).map(at => patched_byte(original, patches, at))
}

spec fn patched_byte(original: [u8], patches: [Patch], at: Int) -> u8 {
  require 0 <= at < original.size

  index = patches.find_where(patch => touches(original, patch, at)) else return original[at]
  patches[index].replacement[at - start_of(original, patches[index])]
}

pub proof fn only_one_is_patched(image: [u8], original: [u8], patches: [Patch]) {
  require is_patched(image, original, patches)
  claim image == patched_image(original, patches)
}

// What the report relies on: the problem's patches are in the script, and any bytes that it calls
// unexpected are in the image, and really differ.
pub spec fn can_be_explained(problem: Problem, original: [u8], patches: [Patch]) -> Bool {
  match problem {
    :no_match(index) | :several_matches(index) | :outside_sections(index) => index < patches.size
    :unexpected_bytes(span) => span.patch < patches.size
      and span.end <= original.size
      and span.end - span.start == patches[span.patch].expected.size
      and original[span.start..span.end] != patches[span.patch].expected
    :overlap(overlap) => overlap.earlier.patch < patches.size and overlap.later.patch < patches.size
  }
}

pub spec fn can_all_be_explained(problems: [Problem], original: [u8], patches: [Patch]) -> Bool {
  every problem in problems { can_be_explained(problem, original, patches) }
}

spec fn are_spans_of(places: [Span], original: [u8], patches: [Patch]) -> Bool {
  places.size == patches.size and every i in 0..places.size {
    places[i].start == start_of(original, patches[i])
      and places[i].end == end_of(original, patches[i])
  }
}

pub spec fn are_occurrences_of(found: [Occurrences], original: [u8], patches: [Patch]) -> Bool {
  found.size == patches.size
    and every i in 0..patches.size { search.is_right(original, patches[i].signature, found[i]) }
}

// This ties what the search found to the rules.
proof fn count_decides(original: [u8], signature: [u8], occurrences: Occurrences) {
  require signature.size > 0, search.is_right(original, signature, occurrences)
  claim (occurrences.count == 1) == occurs_once(original, signature)
  claim if occurrences.count == 1 {
    occurrences.first_offsets[0] == anchor_of(original, signature)
  }
}
