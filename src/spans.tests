fn spans_of(ranges: [(Size, Size)]) -> List<Span> {
  List.filled_by(ranges.size, i => Span { patch: i, start: ranges[i].0, end: ranges[i].1 })
}

fn pairs(ranges: [(Size, Size)]) -> List<(Size, Size)> {
  overlaps(spans_of(ranges)).map(overlap => (overlap.earlier.patch, overlap.later.patch))
}

test "neighbors don't overlap, but one shared byte does" {
  expect pairs([]) == []
  expect pairs([(4, 6), (0, 4), (6, 7)]) == []
  expect pairs([(3, 6), (0, 4)]) == [(1, 0)]
  expect pairs([(2, 3), (2, 3)]) == [(0, 1)]
}

test "a long span overlaps each of those inside it" {
  expect pairs([(1, 2), (0, 9), (8, 9), (4, 5)]) == [(1, 0), (1, 3), (1, 2)]
}

type Start = Int where 0 <= it <= 20
type Length = Int where 1 <= it <= 6

fn share_a_byte(a: Span, b: Span) -> Bool {
  a.patch != b.patch and max(a.start, b.start) < min(a.end, b.end)
}

test "exactly the spans that share a byte are named" (ranges: List<(Start, Length)>) {
  spans = spans_of(ranges.map(((start, length)) => (Size(start), Size(start + length))))
  found = overlaps(spans)
  expect found.all(overlap => share_a_byte(overlap.earlier, overlap.later))
  for span in spans {
    expect found.any(overlap => span == overlap.earlier or span == overlap.later)
      == spans.any(other => share_a_byte(span, other))
  }
}
