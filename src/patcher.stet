// Decides whether a whole script applies to an image, and applies it in memory.

import ./script { Patch }
import ./search { Occurrences }
import ./spans { Overlap, Span }

// A patch is named by its index in the script.
pub type Problem =
  | no_match(patch: Size)
  | several_matches(patch: Size)
  | outside_sections(patch: Size)
  | unexpected_bytes(Span)
  | overlap(Overlap)

pub data Refusal { problems: List<Problem> }

// Returns the patched image, or fails with all that's wrong. `found` has the occurrences of each
// patch's signature. Every patch is judged against the original, so their order doesn't matter.
pub fn apply(original: [u8], header_size: Size, patches: [Patch], found: [Occurrences]) -> List<u8>
    fails Refusal {
  require found.size == patches.size
  claim never panics
  claim succeeds == applies_cleanly(original, header_size, patches, found)
  claim if succeeds { is_patched(result, original, patches, found) }

  // The container is still the same size, with the same sections.
  claim if succeeds {
    result.size == original.size
      and every at in 0..min(header_size, original.size) { result[at] == original[at] }
  }

  places = place_all(original, header_size, patches, found)
  var patched = copy original
  for index, span in places {
    patched[span.start..span.end].copy_from(patches[index].replacement)
  }

  patched
}

// Returns the span of each patch, in the script's order.
fn place_all(
  original: [u8],
  header_size: Size,
  patches: [Patch],
  found: [Occurrences],
) -> List<Span> fails Refusal {
  require found.size == patches.size
  claim succeeds == applies_cleanly(original, header_size, patches, found)
  claim if succeeds { are_spans_of(result, patches, found) }

  var places = List<Span>(), problems = List<Problem>()
  for index, patch in patches {
    invariant problems.is_empty()
      == every i in 0..index { fits(original, header_size, patches[i], found[i]) }
    invariant if problems.is_empty() { are_spans_of(places, patches[..index], found[..index]) }

    span = place(index, patch, found[index], header_size, original.size) catch problem {
      problems.push(problem)
      continue
    }

    if original[span.start..span.end] != patch.expected { problems.push(:unexpected_bytes(span)) }
    places.push(span)
  }

  problems.append(spans.overlaps(places).map(overlap => Problem.overlap(overlap)))
  if not problems.is_empty() { fail Refusal { problems } }
  places
}

fn place(
  index: Size,
  patch: Patch,
  occurrences: Occurrences,
  header_size: Size,
  image_size: Size,
) -> Span fails Problem {
  if occurrences.count == 0 { fail :no_match(index) }
  if occurrences.count > 1 { fail :several_matches(index) }

  // The offset may be any Int, so it's only added once it's known to be in range.
  anchor = occurrences.first_offsets[0]
  size = patch.replacement.size
  if patch.offset < header_size - anchor or patch.offset > image_size - size - anchor {
    fail :outside_sections(index)
  }

  start = anchor + patch.offset
  Span { patch: index, start, end: start + size }
}

// The rules, in the spec's terms.

spec fn start_of(patch: Patch, occurrences: Occurrences) -> Int {
  (occurrences.first_offsets.first() else 0) + patch.offset
}

spec fn end_of(patch: Patch, occurrences: Occurrences) -> Int {
  start_of(patch, occurrences) + patch.expected.size
}

// The signature occurs once, and the expected bytes are at the offset from it, past the header.
spec fn fits(original: [u8], header_size: Int, patch: Patch, occurrences: Occurrences) -> Bool {
  start = start_of(patch, occurrences)
  end = end_of(patch, occurrences)
  occurrences.count == 1
    and header_size <= start
    and 0 <= start <= end <= original.size
    and original[start..end] == patch.expected
}

// Each patch fits, and no two would touch the same byte.
pub spec fn applies_cleanly(
  original: [u8],
  header_size: Int,
  patches: [Patch],
  found: [Occurrences],
) -> Bool {
  found.size == patches.size
    and (every i in 0..patches.size { fits(original, header_size, patches[i], found[i]) })
    and every j in 0..patches.size {
      every i in 0..j {
        end_of(patches[i], found[i]) <= start_of(patches[j], found[j])
          or end_of(patches[j], found[j]) <= start_of(patches[i], found[i])
      }
    }
}

spec fn touches(patch: Patch, occurrences: Occurrences, at: Int) -> Bool {
  start_of(patch, occurrences) <= at < end_of(patch, occurrences)
}

// Every patch's new bytes are in place, and every byte that no patch touches is as it was.
pub spec fn is_patched(
  image: [u8],
  original: [u8],
  patches: [Patch],
  found: [Occurrences],
) -> Bool {
  found.size == patches.size
    and image.size == original.size
    and (every i in 0..patches.size {
      every at in 0..image.size {
        if touches(patches[i], found[i], at) {
          image[at] == patches[i].replacement[at - start_of(patches[i], found[i])]
        }
      }
    })
    and every at in 0..image.size {
      image[at] == original[at] or any i in 0..patches.size { touches(patches[i], found[i], at) }
    }
}

spec fn are_spans_of(places: [Span], patches: [Patch], found: [Occurrences]) -> Bool {
  places.size == patches.size == found.size and every i in 0..places.size {
    places[i].start == start_of(patches[i], found[i])
      and places[i].end == end_of(patches[i], found[i])
  }
}
