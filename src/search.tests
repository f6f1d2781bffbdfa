import random

// The slow and obvious search.
fn plain_search(image: [u8], signature: [u8]) -> Occurrences {
  var offsets = List<Size>()
  for start in 0..image.size {
    if image[start..].starts_with(signature) { offsets.push(start) }
  }

  Occurrences { count: offsets.size, first_offsets: offsets.first_items(4) }
}

fn found(image: Str, signatures: [Str]) -> List<(Size, List<Size>)> {
  find_all(image, signatures.map(text => text.bytes)).map(it => (it.count, it.first_offsets))
}

test "a signature is found at either end of the image, and nowhere else" {
  expect found("abc", ["a", "c", "abc", "abcd", "A"])
    == [(1, [0]), (1, [2]), (1, [0]), (0, []), (0, [])]
  expect found("", ["a"]) == [(0, [])]
}

test "occurrences that overlap each other all count" {
  expect found("ababa", ["aba"]) == [(2, [0, 2])]
  expect found("aaaaaaa", ["aa"]) == [(6, [0, 1, 2, 3])]
}

test "one signature doesn't hide another that's inside it, or the same" {
  expect found("xabcx", ["abc", "b", "bc", "ab", "abc"])
    == [(1, [1]), (1, [2]), (1, [2]), (1, [1]), (1, [1])]
}

// With only three byte values, signatures often repeat and overlap.
table Symbol | byte: u8 {
  zero       | 0
  letter     | 'a'
  erased     | 0xff
}

type Symbols = List<Symbol> where it.size > 0

test "matches a plain search" (symbols: List<Symbol>, wanted: List<Symbols>) {
  image = symbols.map(symbol => symbol.byte)
  signatures = wanted.map(signature => signature.map(symbol => symbol.byte))
  expect find_all(image, signatures.map(signature => signature[..]))
    == signatures.map(signature => plain_search(image, signature))
}

// The library picks its method by the number of needles, and generated lists are short.
test "matches a plain search on a longer image, with few signatures or many" {
  var rng = random.new(1)
  byte_values = each(2, 16, 256)
  image = List.filled_by(3000, _ => u8(rng.below(byte_values)))
  var signatures = List<[u8]>()
  for _ in 0..each(1, 3, 20, 300) {
    start = rng.below(image.size)
    signatures.push(image[start..].first_items(1 + rng.below(14)))
  }

  expect find_all(image, signatures) == signatures.map(signature => plain_search(image, signature))
}

// Where the quick count looks wrong, `find_all` falls back on the proved one, so its answers could
// hide a fault in either.
test "each of the two searches counts rightly by itself" (
  symbols: List<Symbol>,
  wanted: List<Symbols>,
) {
  image = symbols.map(symbol => symbol.byte)
  needles = Set.of(wanted.map(needle => needle.map(symbol => symbol.byte))).keys()
  counted = needles.map(needle => plain_search(image, needle))
  expect locate(image, needles.map(needle => needle[..]), stops_at_repeat: false) == counted
  expect count_quickly(image, needles.map(needle => needle[..])) == counted
}

test "a quick count is only believed if the image bears it out" {
  expect shows_repeat("abab", "ab", Occurrences { count: 2, first_offsets: [0, 2] })
  expect not shows_repeat("abab", "ab", Occurrences { count: 1, first_offsets: [0] })
  offsets: List<Size> = match each(0..4) {
    0 => [0]
    1 => [0, 0]
    2 => [0, 1]
    else => [0, 9]
  }

  expect not shows_repeat("abab", "ab", Occurrences { count: 2, first_offsets: offsets })
}

test "signatures keep their order across batches, whichever of those has a repeat" {
  set_time_limit(120s)
  count = each(batch_size, batch_size + 1, 2 * batch_size + 1)
  signatures = List.filled_by(count, number => "<{number}>")
  repeated = each(0, count - 1)
  image = "{signatures[count - 2]}{signatures[repeated]}{signatures[repeated]}"
  size = signatures[count - 2].size
  var wanted = List.filled(count, Occurrences {})
  wanted[count - 2] = Occurrences { count: 1, first_offsets: [0] }
  wanted[repeated] = Occurrences {
    count: 2,
    first_offsets: [size, size + signatures[repeated].size],
  }

  expect find_all(image, signatures.map(signature => signature.bytes)) == wanted
}
