import ./fixtures { patch }
import ./model

fn patched_signatures(patches: [Patch]) -> List<Text> {
  inverses(patches).map(inverse => inverse.signature.utf8_lossy())
}

test "an inverse swaps the expected and the new bytes" {
  expect inverses([patch("abc", 1, "b", "B")]) == [patch("aBc", 1, "B", "b")]
}

test "a signature gets just the new bytes that fall inside it" {
  (offset, patched) = each(
    (Int.min_value(), "abc"),
    (-2, "abc"),
    (-1, "Ybc"),
    (0, "XYc"),
    (1, "aXY"),
    (2, "abX"),
    (3, "abc"),
    (Int.max_value(), "abc"),
  )
  expect patched_signatures([patch("abc", offset, "??", "XY")]) == [patched]
}

test "a patch may cover all of its signature, and more" {
  expect patched_signatures([patch("bc", -1, "abcd", "ABCD")]) == ["BC"]
}

test "patches that share a signature share the patched one, and others have no part in it" {
  script = [patch("abc", 0, "a", "A"), patch("ab", 1, "b", "B"), patch("abc", 2, "c", "C")]
  expect patched_signatures(script) == ["AbC", "aB", "AbC"]
}

test "where two patches overlap in their signature, the later one wins" {
  script = [patch("abc", 0, "ab", "XX"), patch("abc", 1, "bc", "YY")]
  expect patched_signatures(script) == ["XYY", "XYY"]
  expect patched_signatures(script.reversed()) == ["XXY", "XXY"]
}

test "signatures are shared by what they were, and not by what they become" {
  expect patched_signatures([patch("ab", 0, "a", "x"), patch("xb", 1, "b", "B")]) == ["xb", "xB"]
}

// With so few signatures, patches often share one.
table Signature | text: Str {
  short         | "a"
  long          | "abcd"
}

test "patched signatures match the model's" (drafts: List<(Signature, Patch)>) {
  patches = drafts.map(((signature, draft)) => Patch { ..draft, signature: signature.text.bytes })
  expect inverses(patches).map(inverse => inverse.signature)
    == patches.map(it => model.patched_signature(it.signature, patches))
}
