import ./fixtures { patch }

// The first two bytes of each image stand for the header.
fn status_of(image: Str, patches: [Patch]) -> (List<State>, Verdict) {
  status = examine(image, 2, patches)
  (status.states, status.verdict)
}

test "each patch is pending, applied or unknown, and is placed by its own first byte" {
  script = [patch("ab", 1, "b", "B"), patch("e", -2, "c", "C")]
  expect status_of("HHabcde", script) == ([:pending(3), :pending(4)], :applicable)
  expect status_of("HHaBCde", script) == ([:applied(3), :applied(4)], :already_applied)
  expect status_of("HHaBcde", script) == ([:applied(3), :pending(4)], :partly_applied)
  expect status_of("HHaB?de", script) == ([:applied(3), :unknown], :neither)
  expect status_of("HHa?cde", script) == ([:unknown, :pending(4)], :neither)
}

test "a patch that changes nothing counts as neither pending nor applied" {
  script = [patch("a", 0, "a", "a"), patch("b", 0, "b", "B"), patch("z", 0, "z", "Z")]
  expect status_of("HHab", script) == ([:unchanged(2), :pending(3), :unknown], :neither)
  expect status_of("HHaB", script) == ([:unchanged(2), :applied(3), :unknown], :neither)
}

test "a patch that changes nothing is found by its patched signature too" {
  script = [patch("ab", 0, "a", "a"), patch("ab", 1, "b", "B")]
  expect status_of("HHaB", script) == ([:unchanged(2), :applied(3)], :already_applied)
}

test "where two answers fit, pending and applicable come first" {
  expect status_of("HHAb-ab", [patch("ab", 0, "a", "A")]) == ([:pending(5)], :applicable)
  expect status_of("HHa", [patch("a", 0, "a", "a")]) == ([:unchanged(2)], :applicable)
  expect status_of("HHAb-ab", [patch("ab", 0, "a", "A"), patch("z", 0, "z", "Z")])
    == ([:pending(5), :unknown], :neither)
}

test "a patch is unknown if its signature repeats, or it's outside the sections" {
  expect status_of(each("HHaa", "HHAA"), [patch("a", 0, "a", "A")]) == ([:unknown], :neither)
  offset = each(-1, 1, Int.min_value(), Int.max_value())
  expect status_of("HHa", [patch("a", offset, "H", "h")]) == ([:unknown], :neither)
  expect status_of("HHa", [patch("a", offset, "h", "H")]) == ([:unknown], :neither)
}

test "the verdict is on the whole script, even if its patches are all pending or all applied" {
  overlapping = [patch("a", 1, "b", "B"), patch("c", -1, "b", "B")]
  expect status_of("HHabc", overlapping) == ([:pending(3), :pending(3)], :neither)
  expect status_of("HHaBc", overlapping) == ([:applied(3), :applied(3)], :neither)

  // Undoing this would make its signature repeat.
  expect status_of("HHAb-ab?", [patch("ab", 0, "ab-", "Ab-")]) == ([:applied(2)], :neither)
}
