// What the technician is told about a script, and about saving its result.

import ./container { Layout }
import ./patcher { Problem }
import ./saving { ImageNotReplaced, OutputNotSaved }
import ./script { Patch }
import ./search { Occurrences }
import ./status { Status }
import ./temporary_names { Role }
import ./undo

const max_bytes_shown = 8

// The words that differ between applying a script and undoing it.
pub table Direction | sought: Str         | done: Str | backed_up: Str      | refused: Str {
  apply             | "signature"         | "applied" | "the original"      | "doesn't apply"
  undo              | "patched signature" | "undid"   | "the patched image" | "can't be undone"
}

// Returns a line for each patch, which says where its signature was found.
pub fn locations(
  direction: Direction,
  layout: Layout,
  patches: [Patch],
  found: [Occurrences],
) -> Text {
  require found.size == patches.size

  var report = ""
  for index, patch in patches {
    report.add("{patch.name}: {direction.sought} {location(layout, found[index])}\n")
  }

  report
}

fn location(layout: Layout, occurrences: Occurrences) -> Text {
  places = occurrences.first_offsets.map(offset => layout.describe(offset)).join(", ")
  unlisted = occurrences.count - occurrences.first_offsets.size
  match occurrences.count {
    0 => "not found"
    1 => "found at {places}"
    _ if unlisted > 0 => "found {occurrences.count} times, at {places} and {unlisted} more"
    else => "found {occurrences.count} times, at {places}"
  }
}

// Returns a line for each patch, which says whether it's in the image, and then the verdict.
pub fn states(layout: Layout, patches: [Patch], status: Status) -> Text {
  require status.states.size == patches.size

  var report = ""
  for index, patch in patches {
    state = match status.states[index] {
      :pending(start) => "pending at {layout.describe(start)}"
      :applied(start) => "applied at {layout.describe(start)}"
      :unchanged(start) => "unchanged at {layout.describe(start)}"
      :unknown => "unknown"
    }

    report.add("{patch.name}: {state}\n")
  }

  report + "{status.verdict.sentence}\n"
}

// Returns lines that say why the script can't be undone.
pub fn explain_undo(
  refusal: undo.Refusal,
  image: [u8],
  layout: Layout,
  patches: [Patch],
) -> List<Text> {
  proved require undo.can_be_explained(refusal, image, patches)

  match refusal {
    :not_applied(problems) => {
      inverses = undo.inverses(patches)
      problems.map(it => explain(:undo, it, image, layout, inverses))
    }
    :would_not_reapply(restored, problems) => problems.map(it => {
      "the script wouldn't apply again: {explain(:apply, it, restored, layout, patches)}"
    })
    :would_reapply_differently(at) => [
      "applying the script again would give a different byte at {layout.describe(at)}",
    ]
  }
}

// Returns a line that says why a patch doesn't apply.
pub fn explain(
  direction: Direction,
  problem: Problem,
  original: [u8],
  layout: Layout,
  patches: [Patch],
) -> Text {
  proved require patcher.can_be_explained(problem, original, patches)

  match problem {
    :no_match(index) => "{patches[index].name}: its {direction.sought} isn't in the image"
    :several_matches(index) => "{patches[index].name}: its {direction.sought} occurs more than once"
    :outside_sections(index) => "{patches[index].name}: it would reach outside the sections"
    :unexpected_bytes(span) => {
      patch = patches[span.patch]
      actual = original[span.start..span.end]
      "{patch.name}: {difference(patch.expected, actual, span.start, layout)}"
    }
    :overlap(overlap) => {
      names = "{patches[overlap.earlier.patch].name} and {patches[overlap.later.patch].name}"
      "{names}: both would touch the byte at {layout.describe(overlap.later.start)}"
    }
  }
}

// A patch can be long, so this shows just a few bytes, from the first that differs.
fn difference(expected: [u8], actual: [u8], start: Size, layout: Layout) -> Text {
  require expected.size == actual.size, expected != actual
  proved require start + actual.size <= Size.largest()

  var same = 0
  while expected[same] == actual[same] { same += 1 }
  place = layout.describe(start + same)
  "expected {excerpt(expected[same..])} at {place}, but found {excerpt(actual[same..])}"
}

fn excerpt(bytes: [u8]) -> Text {
  shown = bytes.first_items(max_bytes_shown).map(byte => byte.hex(2)).join(" ")
  if bytes.size > max_bytes_shown { "{shown} ..." } else { shown }
}

// Returns a line that says what was done, and that `contents` has been saved in `file`.
pub fn done(direction: Direction, patches: [Patch], contents: Str, file: Str) -> Text {
  "{direction.done} {patches.size.with_noun("patch", "patches")}; {contents} is in {file}"
}

// A run's files, as the command line names them. The destination is the backup or the output.
pub data FileNames { image: Text, script: Text, destination: Text }

pub fn explain_not_replaced(
  failure: ImageNotReplaced,
  direction: Direction,
  names: FileNames,
) -> Text {
  backup = names.destination
  match failure {
    :backup_is_image => "{backup}: the backup can't be the image itself"
    :backup_exists => "{backup}: it exists already, so choose another name for the backup"
    :name_is_temporary(role) => explain_temporary_name(role, names, "backup")
    :backup_failed(e) => "the backup failed, so the image is unchanged: {e.unquoted()}"
    :replace_failed(e) =>
      "{direction.backed_up} is in {backup}, but replacing the image failed: {e.unquoted()}"
  }
}

pub fn explain_output_not_saved(failure: OutputNotSaved, names: FileNames) -> Text {
  output = names.destination
  match failure {
    :output_is_image =>
      "{output}: the output can't be the image itself, so use --backup to replace it"
    :output_is_script => "{output}: the output can't be the script"
    :output_is_not_file => "{output}: the output has to be a regular file"
    :name_is_temporary(role) => explain_temporary_name(role, names, "output")
    :output_failed(e) => "writing the result failed: {e.unquoted()}"
  }
}

fn explain_temporary_name(role: Role, names: FileNames, destination_noun: Str) -> Text {
  (name, advice) = match role {
    :image => (names.image, "rename the image")
    :script => (names.script, "rename the script")
    :destination => (names.destination, "choose another for the {destination_noun}")
  }

  "{name}: that name is kept for temporary files, so {advice}"
}
