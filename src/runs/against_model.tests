// Whole runs of every kind, compared with model.tests.
import server/scenarios { read_file_bytes, run_command, write_file }
import ../fixtures { image_of, patch, patch_text }
import ../model
import ../script { Patch }
import ./harness { with_tool }

const sample = "aaabcabdefghijklmn"

// Small numbers, so that generated patches often apply, and often only just fail to. A position
// counts from the sample's first byte, so a negative one is in the header.
type Position = Int where -3 <= it <= 17
type Length = Int where 1 <= it <= 3
type Split = Int where 0 <= it <= 18
type Luck = Int where 0 <= it <= 15

// A patch whose signature and expected bytes are taken from the image, as far as it has them. A few
// values of `luck` spoil one of those, or make the patch long.
data Draft { anchor: Position, signature_size: Length, start: Position, size: Length, luck: Luck }

// The sample in two sections, with an empty one between them. Either of the two may be empty too.
fn sections_of(split: Split, contents: [u8] = sample.bytes) -> List<(Str, u32, [u8])> {
  [("x", 0, contents[..split]), ("gap", 0x80, ""), ("y", 0x100, contents[split..])]
}

fn patch_of(name: Str, draft: Draft, image: [u8]) -> Patch {
  header_size = image.size - sample.size
  size = if draft.luck is 5 | 6 { draft.size + 7 } else { draft.size }
  var signature = copy image[header_size + draft.anchor..].first_items(draft.signature_size)
  var expected = List.filled_by(size, i => image.get(header_size + draft.start + i) else 0)
  if draft.luck == 6 { expected[0] = '?' }
  if draft.luck == 7 { expected[size - 1] = '?' }
  if draft.luck == 8 { signature.push('?') }
  replacement = expected.map(byte => ~byte)
  Patch { name, signature, offset: draft.start - draft.anchor, expected, replacement }
}

// Compares the exit code, all that's printed, the image and the backup.
fn expect_modeled_in_place(options: Str, image: [u8], patches: [Patch], wanted: model.Outcome) {
  texts =
    patches.map(it => patch_text(it.name, it.signature, it.offset, it.expected, it.replacement))
  write_file("fw", image)
  write_file("fix", texts.join(""))
  scenarios.remove_file("old")

  expect run_command("fw fix {options}") == wanted.printed
  expect read_file_bytes("fw") == wanted.image
  if wanted.printed.exit_code == 0 and options != "--check" {
    expect read_file_bytes("old") == image
  } else {
    expect read_file_bytes("old") is none
  }
}

// Runs the script that's there already, first to a new output and then to one that exists.
fn expect_modeled_in_other_file(options: Str, image: [u8], wanted: model.Outcome) {
  write_file("fw", image)
  scenarios.remove_file("out")
  for has_old_output in [false, true] {
    if has_old_output { write_file("out", "older") }
    before = read_file_bytes("out")
    expect run_command("fw fix {options}") == wanted.printed
    expect read_file_bytes("fw") == image
    expect read_file_bytes("out")
      == if wanted.printed.exit_code == 0 { wanted.image } else { before }
  }
}

fn expect_as_modeled(split: Split, drafts: [Draft]) {
  image = image_of(sections_of(split))
  patches = List.filled_by(drafts.size, i => patch_of("p{i}", drafts[i], image))
  expect_modeled_in_place("--backup old", image, patches, model.run(sections_of(split), patches))
}

type Drafts = List<Draft> where 1 <= it.size <= 4

// A patch that's found by the only "e" in the image.
fn draft_at(start: Position, size: Length) -> Draft {
  Draft { anchor: 8, signature_size: 1, start, size, luck: 0 }
}

// Runs each kind of command on an image with these contents.
fn expect_all_as_modeled(split: Split, contents: [u8], patches: [Patch]) {
  sections = sections_of(split, contents)
  image = image_of(sections)
  applied = model.run(sections, patches)
  undone = model.undo(sections, patches)
  expect_modeled_in_place("--backup old", image, patches, applied)
  expect_modeled_in_place("--undo --backup old", image, patches, undone)
  expect_modeled_in_place("--check", image, patches, model.check(sections, patches))
  expect_modeled_in_other_file("--output out", image, model.to_output(applied))
  expect_modeled_in_other_file("--undo --output out", image, model.to_output(undone))
}

// A letter that the sample has already can make a signature repeat, or leave a byte as it is.
type NewBytes = flipped | all_a | all_d | same

// A patch, which is written into the image beforehand unless it's left out.
data Fix { draft: Draft, new_bytes: NewBytes, is_left_out: Bool }

type Fixes = List<Fix> where 1 <= it.size <= 3

fn expect_fixes_as_modeled(split: Split, fixes: [Fix]) {
  var contents = copy sample.bytes, patches = List<Patch>()
  for index, fix in fixes {
    drafted = patch_of("p{index}", fix.draft, image_of(sections_of(split)))
    replacement = drafted.expected.map(byte => match fix.new_bytes {
      :flipped => ~byte
      :all_a => 'a'
      :all_d => 'd'
      :same => byte
    })

    patches.push(Patch { ..drafted, replacement })
    if fix.is_left_out { continue }

    for i, byte in replacement {
      if 0 <= fix.draft.start + i < contents.size { contents[fix.draft.start + i] = byte }
    }
  }

  expect_all_as_modeled(split, contents, patches)
}

test "matches a simple model" (split: Split, drafts: Drafts) with scenarios {
  with_tool(() => expect_as_modeled(split, drafts))
}

test "matches the model for a patch at each place, from the header to past the end" with scenarios {
  run_as_written()
  size = each(1..=3)
  with_tool(() => {
    for start in -3..=17 { expect_as_modeled(8, [draft_at(start, size)]) }
  })
}

test "matches the model for a signature at each place, from the header to the end" with scenarios {
  run_as_written()
  signature_size = each(1..=3)
  with_tool(() => {
    for anchor in -3..=17 {
      expect_as_modeled(8, [Draft { ..draft_at(0, 1), anchor, signature_size }])
    }
  })
}

test "matches the model as one patch slides past another" with scenarios {
  run_as_written()
  size = each(1..=3)
  with_tool(() => {
    for start in 3..=10 {
      expect_as_modeled(8, [draft_at(7, 2), draft_at(start, size)])
    }
  })
}

test "matches the model on an image that has some of the patches" (split: Split, fixes: Fixes)
    with scenarios {
  with_tool(() => expect_fixes_as_modeled(split, fixes))
}

test "matches the model as a patch that's in slides over its signature and another patch"
    with scenarios {
  run_as_written()
  anchor = each(2, 7, 8)  // These are a signature that repeats, the other's, and one beside it.
  other = Fix {
    draft: Draft { ..draft_at(8, 1), anchor: 7, signature_size: 2 },
    new_bytes: :flipped,
    is_left_out: each(false, true),
  }

  with_tool(() => {
    for start in -1..=17 {
      draft = Draft { ..draft_at(start, 2), anchor, signature_size: 2 }
      expect_fixes_as_modeled(8, [other, Fix { draft, new_bytes: :flipped, is_left_out: false }])
    }
  })
}

test "matches the model where the script would apply somewhere else after an undo" with scenarios {
  with_tool(() => {
    patches = [patch("ab", 0, "a", "A"), Patch { ..patch("-", -1, "z", "b"), name: "q" }]
    expect_all_as_modeled(2, "Ab-ab", patches)
  })
}
