// Finds the patches that would touch the same byte.

must not panic

// The bytes from `start` up to `end`, which the patch with this index would touch.
pub data Span { patch: Size, start: Size, end: Size } where start < end

// `later` starts inside `earlier`, so its first byte is the first that they share.
pub data Overlap { earlier: Span, later: Span }

pub spec fn are_apart(a: Span, b: Span) -> Bool { a.end <= b.start or b.end <= a.start }

pub spec fn are_all_apart(spans: [Span]) -> Bool {
  every j in 0..spans.size {
    every i in 0..j { are_apart(spans[i], spans[j]) }
  }
}

// The two spans are among these, and share the later one's first byte.
pub spec fn is_among(overlap: Overlap, spans: [Span]) -> Bool {
  spans.has(overlap.earlier)
    and spans.has(overlap.later)
    and overlap.earlier.start <= overlap.later.start < overlap.earlier.end
}

// Every span that overlaps another is in the result, though not every such pair is, since there
// could be far too many to read.
pub fn overlaps(spans: [Span]) -> List<Overlap> {
  claim result.is_empty() == are_all_apart(spans)
  claim every overlap in result { is_among(overlap, spans) }

  if spans.is_empty() { return [] }
  sorted = spans.sorted_by(span => span.start)

  // `furthest` is the span that ends last, of those before the current one.
  var found = List<Overlap>(), furthest = 0
  for index in 1..sorted.size {
    invariant 0 <= furthest < index
      and every i in 0..index { sorted[i].end <= sorted[furthest].end }
    invariant found.is_empty() == are_all_apart(sorted[..index])

    span = sorted[index]
    if span.start < sorted[furthest].end {
      found.push(Overlap { earlier: sorted[furthest], later: span })
    }

    if span.end > sorted[furthest].end { furthest = index }
  }

  found
}
