import ./fixtures { patch }

// The first two bytes stand for the header.
const image = "HHabcdefcd"

fn patched(patches: [Patch]) -> Text {
  found = find_signatures(image, patches) catch _ { panic("these signatures are short") }
  apply(image, 2, patches, found).utf8_lossy()
}

fn problems(patches: [Patch]) -> List<Problem> {
  _ = patched(patches) catch refusal { return refusal.problems }
  []
}

test "a patch may be before its signature, on it or after it" {
  expect patched([patch("e", -4, "ab", "AB")]) == "HHABcdefcd"
  expect patched([patch("bcd", 1, "c", "C")]) == "HHabCdefcd"
  expect patched([patch("Ha", 7, "cd", "CD")]) == "HHabcdefCD"
}

test "a signature has to occur exactly once" {
  expect problems([patch("z", 0, "z", "Z")]) == [:no_match(0)]

  // Only the first occurrence has the expected byte after it, but that doesn't settle it.
  expect problems([patch("cd", 2, "e", "E")]) == [:several_matches(0)]
}

test "a patch has to stay between the header and the end" {
  offset = each(-1, -3, 7, 8, Int.min_value(), Int.max_value())
  expect problems([patch("a", offset, "Ha", "xx")]) == [:outside_sections(0)]
}

test "every expected byte has to be there" {
  expect problems([patch("a", 0, each("Xbc", "aXc", "abX"), "ABC")])
    == [:unexpected_bytes(Span { patch: 0, start: 2, end: 5 })]
}

test "patches may be side by side, but can't share a byte even if they agree on it" {
  expect patched([patch("a", 2, "cd", "CD"), patch("a", 0, "ab", "AB")]) == "HHABCDefcd"
  expect problems([patch("a", 0, "ab", "Ab"), patch("b", 0, "bc", "bC")]) is [:overlap(_)]
}

test "a patch doesn't see what an earlier one wrote" {
  expect patched([patch("a", 0, "a", "e"), patch("e", 1, "f", "F")]) == "HHebcdeFcd"
  expect patched([patch("a", 4, "e", "E"), patch("e", 1, "f", "F")]) == "HHabcdEFcd"
  expect problems([patch("a", 0, "a", "z"), patch("z", 1, "b", "B")]) == [:no_match(1)]
}

test "all of a script's problems are found at once" {
  script = [patch("z", 0, "z", "Z"), patch("a", 0, "ab", "AB"), patch("b", 0, "x", "X")]
  expect problems(script) is [:no_match(0), :unexpected_bytes(_), :overlap(_)]
}
