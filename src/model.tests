// What a whole run should do, worked out a byte at a time from the spec, the notes and the README.
// It calls none of the program's code.
import server/scenarios { CommandResult }
import ./fixtures { image_of }
import ./script { Patch }

// `image` is what the image should hold after the run. Any backup is named `old`.
pub data Outcome { printed: CommandResult, image: List<u8> }

// The bytes that a patch would touch.
data Claimed { name: Text, start: Int, end: Int }

// `output` only counts if there are no `reasons` to refuse.
data Attempt { report: Text, reasons: List<Text>, output: List<u8> }

pub fn run(sections: [(Str, u32, [u8])], patches: [Patch]) -> Outcome {
  image = image_of(sections)
  var applied = try_patches(sections, image, patches, "signature")
  if not applied.reasons.is_empty() and try_undo(sections, patches).reasons.is_empty() {
    applied.reasons.push("the script is already applied")
  }

  outcome(applied, image, "applied {count(patches)}; the original", "doesn't apply")
}

pub fn undo(sections: [(Str, u32, [u8])], patches: [Patch]) -> Outcome {
  undone = try_undo(sections, patches)
  outcome(
    undone,
    image_of(sections),
    "undid {count(patches)}; the patched image",
    "can't be undone",
  )
}

// What the same run does with `--output out` in place of its backup. `image` is then for `out`.
pub fn to_output(with_backup: Outcome) -> Outcome {
  if with_backup.printed.exit_code != 0 { return with_backup }

  (done, _) = with_backup.printed.stderr.cut(';')
  printed = CommandResult { ..with_backup.printed, stderr: "{done}; the result is in out\n" }
  Outcome { printed, image: with_backup.image }
}

pub fn check(sections: [(Str, u32, [u8])], patches: [Patch]) -> Outcome {
  image = image_of(sections)
  var stdout = "", words = Set<Text>()
  for patch in patches {
    patched = patched_signature(patch.signature, patches)
    (word, start) = if find(sections, patch.signature, patch.offset, patch.expected) is some(at) {
      ("pending", at)
    } else if find(sections, patched, patch.offset, patch.replacement) is some(at) {
      ("applied", at)
    } else {
      stdout.add("{patch.name}: unknown\n")
      continue
    }

    shown = if patch.expected == patch.replacement { "unchanged" } else { word }
    words.add(shown)
    stdout.add("{patch.name}: {shown} at {place(sections, start)}\n")
  }

  (exit_code, verdict) = if run(sections, patches).printed.exit_code == 0 {
    (0, "can be applied")
  } else if undo(sections, patches).printed.exit_code == 0 {
    (4, "is already applied")
  } else if words.has("pending") and words.has("applied") {
    (1, "is partly applied")
  } else {
    (1, "can be neither applied nor undone")
  }

  stdout.add("The script {verdict}.\n")
  Outcome { printed: CommandResult { exit_code: u8(exit_code), stdout }, image }
}

// Returns where the bytes are, if the signature occurs once and they're at the offset from it.
fn find(sections: [(Str, u32, [u8])], signature: [u8], offset: Int, bytes: [u8]) -> Int? {
  image = image_of(sections)
  [anchor] = matches_of(image, signature) else return none
  for i, byte in bytes {
    at = anchor + offset + i
    if section_at(sections, at) is none or image[at] != byte { return none }
  }

  anchor + offset
}

fn matches_of(image: [u8], signature: [u8]) -> List<Int> {
  List.filled_by(image.size, at => at).filter(at => image[at..].starts_with(signature))
}

fn count(patches: [Patch]) -> Text {
  if patches.size == 1 { "1 patch" } else { "{patches.size} patches" }
}

fn outcome(attempt: Attempt, image: [u8], success: Str, refusal: Str) -> Outcome {
  stdout = attempt.report
  if attempt.reasons.is_empty() {
    printed = CommandResult { stdout, stderr: "sigpatch: {success} is in old\n" }
    return Outcome { printed, image: attempt.output }
  }

  reasons = attempt.reasons + ["the script {refusal}, so nothing was written"]
  stderr = reasons.map(reason => "sigpatch: {reason}\n").join("")
  Outcome { printed: CommandResult { exit_code: 1, stdout, stderr }, image }
}

fn try_undo(sections: [(Str, u32, [u8])], patches: [Patch]) -> Attempt {
  image = image_of(sections)
  backwards = patches.map(it => Patch {
    name: it.name,
    signature: patched_signature(it.signature, patches),
    offset: it.offset,
    expected: it.replacement,
    replacement: it.expected,
  })

  var undone = try_patches(sections, image, backwards, "patched signature")
  if not undone.reasons.is_empty() { return undone }

  again = try_patches(sections, undone.output, patches, "signature")
  undone.reasons = again.reasons.map(reason => "the script wouldn't apply again: {reason}")
  differences = List.filled_by(image.size, at => at).filter(at => again.output[at] != image[at])
  if again.reasons.is_empty() and differences.first() is some(at) {
    undone.reasons.push(
      "applying the script again would give a different byte at {place(sections, at)}"
    )
  }

  undone
}

// `sections` only gives the layout of the image.
fn try_patches(
  sections: [(Str, u32, [u8])],
  image: [u8],
  patches: [Patch],
  sought: Str,
) -> Attempt {
  var output = copy image, report = "", reasons = List<Text>(), claimed = List<Claimed>()
  for patch in patches {
    matches = matches_of(image, patch.signature)
    report.add("{patch.name}: {sought} {where_found(sections, matches)}\n")
    [anchor] = matches else {
      reason = if matches.is_empty() { "isn't in the image" } else { "occurs more than once" }
      reasons.push("{patch.name}: its {sought} {reason}")
      continue
    }

    start = anchor + patch.offset
    offsets = List.filled_by(patch.expected.size, i => start + i)
    if offsets.any(at => section_at(sections, at) is none) {
      reasons.push("{patch.name}: it would reach outside the sections")
      continue
    }

    if offsets.find_where(at => image[at] != patch.expected[at - start]) is some(i) {
      actual = offsets[i..].map(at => image[at])
      reasons.push(
        "{patch.name}: expected {hex(patch.expected[i..])} at {place(sections, start + i)}, "
          + "but found {hex(actual)}"
      )
    }

    claimed.push(Claimed { name: patch.name, start, end: start + offsets.size })
    for i, at in offsets { output[at] = patch.replacement[i] }
  }

  reasons.append(collisions(sections, claimed))
  Attempt { report, reasons, output }
}

pub fn patched_signature(signature: [u8], patches: [Patch]) -> List<u8> {
  var bytes = copy signature
  for patch in patches.filter(it => it.signature == signature) {
    for i, byte in patch.replacement {
      if patch.offset.checked_add(i) is some(at) and 0 <= at < bytes.size { bytes[at] = byte }
    }
  }

  bytes
}

// A patch that starts inside others is named beside the one of those that reaches furthest.
fn collisions(sections: [(Str, u32, [u8])], claimed: [Claimed]) -> List<Text> {
  in_order = claimed.sorted_by(it => it.start)
  var lines = List<Text>()
  for i, later in in_order {
    around = in_order[..i].filter(it => later.start < it.end).sorted_by(it => -it.end)
    earlier = around.first() else continue
    at = place(sections, later.start)
    lines.push("{earlier.name} and {later.name}: both would touch the byte at {at}")
  }

  lines
}

fn where_found(sections: [(Str, u32, [u8])], matches: [Int]) -> Text {
  places = matches.first_items(4).map(at => place(sections, at)).join(", ")
  match matches.size {
    0 => "not found"
    1 => "found at {places}"
    2..=4 => "found {matches.size} times, at {places}"
    else => "found {matches.size} times, at {places} and {matches.size - 4} more"
  }
}

fn place(sections: [(Str, u32, [u8])], offset: Int) -> Text {
  "0x{offset.hex(6)} ({section_at(sections, offset) else "header"})"
}

// Returns none for an offset that's in the header, or outside the file.
fn section_at(sections: [(Str, u32, [u8])], offset: Int) -> Text? {
  var at = 8 + 16 * sections.size
  for (name, address, contents) in sections {
    for i in 0..contents.size {
      if at == offset { return "{name}, address 0x{(i + address).hex(8)}" }
      at += 1
    }
  }

  none
}

fn hex(bytes: [u8]) -> Text {
  var words = bytes.map(byte => byte.hex(2))
  if words.size > 8 { words = words[..8] + ["..."] }
  words.join(" ")
}
