// Finds where a script's signatures occur in the image.
//
// The library has two searches. `find` is proved, but it's slow for a signature that occurs all
// over the image. `each_end` is quick at that, but it isn't proved. So `find` decides whether a
// signature occurs once, and `each_end` only counts those that repeat, for the report.

import parallel
import extra/multi_search

// A signature that's in a stretch of padding can occur millions of times.
const max_listed = 4

// With many more needles than this, `find` can no longer skip ahead, and slows down sharply.
const batch_size = 2048

// Where a signature occurs. `count` has every occurrence, even those that overlap each other, and
// `first_offsets` has the starts of the first few.
pub data Occurrences { count: Size = 0, first_offsets: List<Size> = [] }
  where count == 0 or first_offsets.size > 0

// The search's tables would need more than 4 GB, which takes megabytes of signatures.
pub data TooManySignatures {}

// Returns the occurrences of each signature, in the order that they were given.
pub fn find_all(image: [u8], signatures: [[u8]]) -> List<Occurrences> fails TooManySignatures {
  require signatures.all(signature => not signature.is_empty())
  claim if succeeds { result.size == signatures.size }
  claim if succeeds { are_right(image, signatures, result) }

  // Patches often share a signature, which then needs to be counted only once.
  var needles = List<[u8]>(), needle_of = Map<List<u8>, Size>(), indexes = List<Size>()
  for done, signature in signatures {
    invariant every n in 0..needles.size { needle_of.has(needles[n]) }
    invariant every key, n in needle_of { n < needles.size and needles[n] == key }
    invariant indexes.size == done and every i in 0..done {
      indexes[i] < needles.size and needles[indexes[i]] == signatures[i]
    }

    index = needle_of.get_or_insert(signature, needles.size)
    if index == needles.size { needles.push(signature) }
    indexes.push(index)
  }

  found = find_in_batches(image, needles)
  indexes.map(index => found[index])
}

fn find_in_batches(image: [u8], needles: [[u8]]) -> List<Occurrences> fails TooManySignatures {
  proved require are_needles(needles)
  claim if succeeds { are_right(image, needles, result) }

  batches = parallel.filled_by(needles.size.ceil_div(batch_size), number => {
    find_batch(image, batch_of(needles, number))
  })

  prove every number in 0..batches.size {
    are_right(image, batch_of(needles, number), batches[number])
  }

  var found = List<Occurrences>()
  for number, batch in batches {
    invariant are_right(image, needles.first_items(number * batch_size), found)

    found.extend(batch)
  }

  found
}

fn batch_of(needles: [[u8]], number: Size) -> [[u8]] {
  require number * batch_size < needles.size

  needles[number * batch_size..].first_items(batch_size)
}

// If no needle repeats, as in any script that applies, this takes one pass over the image.
fn find_batch(image: [u8], needles: [[u8]]) -> List<Occurrences> fails TooManySignatures {
  proved require are_needles(needles)
  claim if succeeds { are_right(image, needles, result) }
  claim if fails { multi_search.compile returned none }

  located = locate(image, needles, stops_at_repeat: true)
  if located.all(it => it.count <= 1) { return located }

  // The quick count is only believed of a needle that's really at the places that it lists.
  var found = count_quickly(image, needles), unsettled = List<Size>()
  for index, needle in needles {
    invariant every k in 0..unsettled.size {
      unsettled[k] < index and every j in 0..k { unsettled[j] < unsettled[k] }
    }

    invariant every n in 0..index { unsettled.has(n) or is_right(image, needles[n], found[n]) }

    if not shows_repeat(image, needle, found[index]) { unsettled.push(index) }
  }

  settled = locate(image, unsettled.map(index => needles[index]), stops_at_repeat: false)
  for done, index in unsettled {
    invariant found.size == needles.size and every n in 0..needles.size {
      is_right(image, needles[n], found[n]) or any k in done..unsettled.size { unsettled[k] == n }
    }

    found[index] = settled[done]
  }

  found
}

// The proved search. If it stops at a needle's second occurrence, the counts are unfinished.
fn locate(image: [u8], needles: [[u8]], stops_at_repeat: Bool) -> List<Occurrences>
    fails TooManySignatures {
  proved require are_needles(needles)
  claim if succeeds { result.size == needles.size }
  claim if succeeds {
    are_right(image, needles, result) or (stops_at_repeat and result.any(it => it.count > 1))
  }

  searcher = multi_search.compile(needles, :longest, ignore_case: false)
    else fail TooManySignatures {}
  var found = List.filled(needles.size, Occurrences {}), from: Size = 0
  while searcher.find(image, from) is some(longest) {
    invariant from <= image.size and found.size == needles.size
    invariant every n in 0..needles.size { is_right_before(image, needles[n], found[n], from) }

    // Shorter needles may start here too. Cutting off each match's last byte uncovers the next.
    start = Size(longest.start)
    var end = longest.end
    while searcher.find(image[..end], start) is some(hit) and hit.start == start {
      invariant start <= end <= image.size and found.size == needles.size
      invariant every n in 0..needles.size {
        is_done = start + needles[n].size > end
        is_right_before(image, needles[n], found[n], if is_done { start + 1 } else { start })
      }

      found[hit.index].add(start)
      if stops_at_repeat and found[hit.index].count > 1 { return found }
      end = hit.end - 1
    }

    from = start + 1
  }

  found
}

// Nothing is proved of these counts, so a match that couldn't be in the image is left out.
fn count_quickly(image: [u8], needles: [[u8]]) -> List<Occurrences> fails TooManySignatures {
  claim if succeeds { result.size == needles.size }

  searcher = multi_search.compile(needles, :overlapping, ignore_case: false)
    else fail TooManySignatures {}
  var found = List.filled(needles.size, Occurrences {})
  searcher.each_end(image, (end, index) => {
    invariant found.size == needles.size

    needle = needles.get(index) else return
    if needle.size <= end <= image.size and found[index].count < image.size {
      found[index].add(end - needle.size)
    }
  })

  found
}

fn shows_repeat(image: [u8], needle: [u8], occurrences: Occurrences) -> Bool {
  claim if result { is_right(image, needle, occurrences) }

  offsets = occurrences.first_offsets
  1 < occurrences.count <= image.size
    and offsets.size == min(occurrences.count, max_listed)
    and (every k in 1..offsets.size { offsets[k - 1] < offsets[k] })
    and offsets.all(at => at < image.size and image[at..].starts_with(needle))
}

inline fn Occurrences.add(edit self, offset: Size) {
  if @count < max_listed { @first_offsets.push(offset) }
  @count += 1
}

// What a search has to find, in terms of the image's bytes.

pub spec fn are_right(image: [u8], signatures: [[u8]], found: [Occurrences]) -> Bool {
  found.size == signatures.size
    and every i in 0..signatures.size { is_right(image, signatures[i], found[i]) }
}

// The signature is at each place that's listed, and those all differ. Unless there are two or more,
// it's nowhere else. So a count of 0 or 1 is exact, and a higher one means that it repeats.
pub spec fn is_right(image: [u8], signature: [u8], occurrences: Occurrences) -> Bool {
  is_right_before(image, signature, occurrences, image.size)
}

// The same, of the occurrences that start before `limit`.
spec fn is_right_before(
  image: [u8],
  signature: [u8],
  occurrences: Occurrences,
  limit: Int,
) -> Bool {
  offsets = occurrences.first_offsets
  occurrences.count <= limit
    and offsets.size == min(occurrences.count, max_listed)
    and (every k in 0..offsets.size {
      offsets[k] < limit and appears_at(image, signature, offsets[k])
    })
    and (every k in 1..offsets.size { offsets[k - 1] < offsets[k] })
    and (occurrences.count > 1 or every at in 0..limit {
      if appears_at(image, signature, at) { offsets.size == 1 and offsets[0] == at }
    })
}

// The library would only report the first of two equal needles.
spec fn are_needles(needles: [[u8]]) -> Bool {
  every n in 0..needles.size {
    needles[n].size > 0 and every m in 0..n { needles[m] != needles[n] }
  }
}
