// Finds all of a script's signatures in one pass over the image.

import extra/multi_search

// A signature that's in a stretch of padding can occur millions of times.
const max_listed = 4

// Where a signature occurs. `count` has every occurrence, even those that overlap each other, and
// `first_offsets` has the starts of the first few.
pub data Occurrences { count: Size = 0, first_offsets: List<Size> = [] }
  where count == 0 or first_offsets.size > 0

// The search's tables would need more than 4 GB, which takes megabytes of signatures.
pub data TooManySignatures {}

// Returns the occurrences of each signature, in the order that they were given.
pub fn find_all(image: [u8], signatures: [[u8]]) -> List<Occurrences> fails TooManySignatures {
  require signatures.all(signature => not signature.is_empty())
  claim if succeeds { result.size == signatures.size }

  // Patches often share a signature, which then needs to be counted only once.
  var needles = List<[u8]>(), needle_of = Map<List<u8>, Size>(), indexes = List<Size>()
  for signature in signatures {
    index = needle_of.get_or_insert(signature, needles.size)
    if index == needles.size { needles.push(signature) }
    indexes.push(index)
  }

  searcher = multi_search.compile(needles, :overlapping, ignore_case: false)
    else fail TooManySignatures {}
  var found = List.filled(needles.size, Occurrences {})
  searcher.each_end(image, (end, index) => {
    edit occurrences = found[index]
    if occurrences.count < max_listed { occurrences.first_offsets.push(end - needles[index].size) }
    occurrences.count += 1
  })

  indexes.map(index => found[index])
}
