import ./fixtures { patch }
import ./model

fn patched_signatures(patches: [Patch]) -> List<Text> {
  inverses(patches).map(inverse => inverse.signature.utf8_lossy())
}

test "an inverse swaps the expected and the new bytes" {
  expect inverses([patch("abc", 1, "b", "B")]) == [patch("aBc", 1, "B", "b")]
}

test "a signature gets just the new bytes that fall inside it" {
  (offset, patched) = each(
    (Int.min_value(), "abc"),
    (-2, "abc"),
    (-1, "Ybc"),
    (0, "XYc"),
    (1, "aXY"),
    (2, "abX"),
    (3, "abc"),
    (Int.max_value(), "abc"),
  )
  expect patched_signatures([patch("abc", offset, "??", "XY")]) == [patched]
}

test "a patch may cover all of its signature, and more" {
  expect patched_signatures([patch("bc", -1, "abcd", "ABCD")]) == ["BC"]
}

test "patches that share a signature share the patched one, and others have no part in it" {
  script = [patch("abc", 0, "a", "A"), patch("ab", 1, "b", "B"), patch("abc", 2, "c", "C")]
  expect patched_signatures(script) == ["AbC", "aB", "AbC"]
}

test "where two patches overlap in their signature, the later one wins" {
  script = [patch("abc", 0, "ab", "XX"), patch("abc", 1, "bc", "YY")]
  expect patched_signatures(script) == ["XYY", "XYY"]
  expect patched_signatures(script.reversed()) == ["XXY", "XXY"]
}

test "signatures are shared by what they were, and not by what they become" {
  expect patched_signatures([patch("ab", 0, "a", "x"), patch("xb", 1, "b", "B")]) == ["xb", "xB"]
}

// With so few signatures, patches often share one.
table Signature | text: Str {
  short         | "a"
  long          | "abcd"
}

test "patched signatures match the model's" (drafts: List<(Signature, Patch)>) {
  patches = drafts.map(((signature, draft)) => Patch { ..draft, signature: signature.text.bytes })
  expect inverses(patches).map(inverse => inverse.signature)
    == patches.map(it => model.patched_signature(it.signature, patches))
}

// The first two bytes of each image stand for the header.
fn undone(image: Str, patches: [Patch]) -> Text {
  found = patcher.find_signatures(image, inverses(patches))
  restore(image, 2, patches, found).utf8_lossy()
}

test "a patch is undone whether it's before its signature, on it or after it" {
  expect undone("HHABcdef", [patch("e", -4, "ab", "AB")]) == "HHabcdef"
  expect undone("HHabCdef", [patch("bcd", 1, "c", "C")]) == "HHabcdef"
  expect undone("HHabcdEF", [patch("Ha", 5, "ef", "EF")]) == "HHabcdef"
}

test "patches that changed the signature that they share are undone together" {
  expect undone("HHAbCd", [patch("abc", 0, "a", "A"), patch("abc", 2, "c", "C")]) == "HHabcd"
}

test "a later fix stays in" {
  expect undone("HHAbcdEf", [patch("ab", 0, "a", "A")]) == "HHabcdEf"
}

test "a patched signature has to occur exactly once" {
  script = [patch("ba", 0, "b", "a")]
  expect undone("HHba", script) fails Refusal.not_applied([:no_match(0)])
  expect undone("HHaaa", script) fails Refusal.not_applied([:several_matches(0)])
}

test "the new bytes have to be there, in the sections, and belong to one patch" {
  expect undone("HHaBc", [patch("a", 1, "bc", "BC")]) fails Refusal.not_applied([
    :unexpected_bytes(_),
  ])
  expect undone("HHa", [patch("a", each(-1, 1), "h", "H")]) fails Refusal.not_applied([
    :outside_sections(0),
  ])
  expect undone("HHaBc", [
    patch("a", 1, "b", "B"),
    patch("c", -1, "b", "B"),
  ]) fails Refusal.not_applied([:overlap(_)])
}

test "a patch can't be undone if one with another signature has altered its own" {
  script = [patch("ab", 2, "c", "C"), patch("d", -3, "a", "A")]
  expect undone("HHAbCd", script) fails Refusal.not_applied([:no_match(0)])
}

test "nothing is undone if a signature would then repeat" {
  expect undone("HHAb-ab", [patch("ab", 0, "a", "A")]) fails Refusal.would_not_reapply(_, [
    :several_matches(0),
  ])
}

test "nothing is undone if a signature would then be gone" {
  expect undone("HHAb", [patch("ab", 0, "x", "A")]) fails Refusal.would_not_reapply(_, [
    :no_match(0),
  ])
}

test "nothing is undone if the script would then apply somewhere else" {
  // Undoing gives "HHaz-ab", whose only "ab" is the one at the end.
  script = [patch("ab", 0, "a", "A"), patch("-", -1, "z", "b")]
  expect undone("HHAb-ab", script) fails Refusal.would_reapply_differently(2)
}
