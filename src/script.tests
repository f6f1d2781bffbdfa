import ./fixtures { patch_text }

const sample = """
  # Fixes for release 2.1
  patch longer-timeout
    signature 4e 71 303C  # nop, and then the move
    offset 4

    expect 00 64
    replace 01 f4
  """

fn sample_patch() -> Patch {
  Patch {
    name: "longer-timeout",
    signature: [0x4e, 0x71, 0x30, 0x3c],
    offset: 4,
    expected: [0, 0x64],
    replacement: [1, 0xf4],
  }
}

// Returns the message for the sample once some of its text has been replaced.
fn message_with(from: Str, to: Str) -> Text {
  _ = parse(sample.replace(from, to)) catch e { return "{e}" }
  "accepted"
}

fn offset_of(text: Str) -> Int { parse(sample.replace("offset 4", "offset {text}"))[0].offset }

test "a script is read, whatever editor wrote it" {
  expect parse(sample) == [sample_patch()]
  expect parse("\u{feff}" + sample.replace("\n", "\r\n").replace(" ", "\t")) == [sample_patch()]
  expect parse(concat(["# 5 ", [0xb5], "s\n", sample])) == [sample_patch()]
}

test "an offset is decimal or hex, and may have a sign" {
  expect offset_of(each("28", "+28", "028", "0x1c", "+0x1C")) == 28
  expect offset_of(each("-28", "-0x1c")) == -28
}

test "anything else isn't an offset" {
  text = each("", "-", "0x", "--1", "-+1", "0x-1", "1c", "1 2", "9223372036854775808")
  expect offset_of(text) fails Invalid { line: 4, mistake: :bad_offset }
}

test "bytes are pairs of hex digits" {
  expect message_with("00 64", each("", "0 0", "006", "0x64", "?? 64", "00,64"))
    == "line 6: expected one or more bytes, each as two hex digits"
}

test "a name is one plain word, and is used once" {
  expect message_with("longer-timeout", each("", "two words", "\u{1b}[2J"))
    == "line 2: a patch's name is one word of letters, digits, `-`, `_` and `.`"
  expect parse("{sample}\n{sample}") fails Invalid { line: 9, mistake: :repeated_name }
}

test "a patch can't change the image's size" {
  expect message_with("01 f4", each("01", "01 f4 00"))
    == "line 7: `replace` must have as many bytes as `expect`"
}

test "a patch has all of its lines, in order" {
  expect message_with("offset 4", "") == "line 6: this line should begin with `offset`"
  expect message_with("patch ", "Patch ") == "line 2: this line should begin with `patch`"
  expect message_with("01 f4", "01 f4\n02") == "line 8: this line should begin with `patch`"
  expect message_with("replace 01 f4", "")
    == "line 2: the script ends before this patch's `replace` line"
  expect message_with(sample, each("", "# Nothing yet\n")) == "the script has no patches"
}

test "a patch that's cut short anywhere is refused" {
  for size in 0..sample.size { expect parse(sample.bytes[..size]) fails Invalid { .. } }
}

test "a comment may hold any byte but zero" {
  for byte in 1..=255 {
    expect parse(concat([sample, " #", [u8(byte)]])) == [sample_patch()]
  }
}

test "any patches can be written out and read back" (parts: List<(Patch, i32)>) {
  var patches: List<Patch> = [sample_patch()]
  var text = "{sample}\n"
  for index, (patch, offset) in parts {
    name = "p{index}"
    patches.push(Patch { ..patch, name, offset })
    text.add(patch_text(name, patch.signature, offset, patch.expected, patch.replacement))
  }

  expect parse(text) == patches
}

table LineEnd | text: Str {
  lf          | "\n"
  cr_lf       | "\r\n"
  cr          | "\r"
}

// What may follow one of a script's lines: a comment, the line's end, and a line of comment.
data Decoration { comment: List<u8>?, end: LineEnd, own_line: List<u8>? }

type Decorations = List<Decoration> where it.size > 0

fn comment_of(bytes: [u8]) -> List<u8> {
  concat(["#", bytes.filter(c => c is not '\0' | '\r' | '\n')])
}

// The decorations are used in turn.
fn decorated(plain: Str, decorations: Decorations) -> List<u8> {
  var script = List<u8>()
  for index, line in plain.lines() {
    decoration = decorations[index % decorations.size]
    script.extend(line)
    if decoration.comment is some(bytes) { script.append(comment_of(bytes)) }
    script.extend(decoration.end.text)
    if decoration.own_line is some(bytes) {
      script.append(concat([comment_of(bytes), decoration.end.text]))
    }
  }

  script
}

test "no comment or line ending hides a patch, or moves a line's number" (
  decorations: Decorations,
) {
  names = ["a", "b", "c"]
  plain = names.map(name => patch_text(name, [0x4e, 0x71, 0x30, 0x3c], 4, [0, 0x64], [1, 0xf4]))
  script = decorated(plain.join(""), decorations)
  expect parse(script) == names.map(name => Patch { ..sample_patch(), name })

  comment_lines =
    List.filled_by(15, i => decorations[i % decorations.size]).count(it => it.own_line is not none)
  expect parse(concat([script, "stray"])) fails Invalid { line, .. } and line == 16 + comment_lines
}

test "the first zero byte is reported by its line, ahead of any other mistake" (
  decorations: Decorations,
  rest: List<u8>,
) {
  script = decorated("\u{feff}stray\n{sample}", decorations)
  var line = 1
  for at, byte in script {
    expect parse(concat([script[..at], [0], rest])) fails Invalid {
      line: reported,
      mistake: :zero_byte,
    } and reported == line

    if byte == '\r' or (byte == '\n' and script[at - 1] != '\r') { line += 1 }
  }
}
