// Patch scripts. A script is a series of patches, each of five lines in this order:
//
//   patch longer-timeout
//     signature 4e 71 30 3c
//     offset 4
//     expect 00 64
//     replace 01 f4
//
// Indentation and blank lines mean nothing, and # starts a comment.

must not panic

import codec

// `offset` counts from the signature's first byte to the patch's, and may be negative.
pub data Patch {
  name: Text,
  signature: List<u8>,
  offset: Int,
  expected: List<u8>,
  replacement: List<u8>,
} where signature.size > 0 and expected.size > 0 and replacement.size == expected.size

pub type Mistake =
  | zero_byte
  | no_patches
  | unfinished(missing_keyword: Text)
  | wrong_keyword(wanted: Text)
  | bad_name
  | repeated_name
  | bad_bytes
  | bad_offset
  | different_sizes

pub data Invalid { line: Int, mistake: Mistake }

pub Invalid is Shown {
  fn text(self) -> Text {
    reason = match @mistake {
      :zero_byte => "there's a zero byte, so the script may be damaged"
      :no_patches => return "the script has no patches"
      :unfinished(keyword) => "the script ends before this patch's `{keyword}` line"
      :wrong_keyword(keyword) => "this line should begin with `{keyword}`"
      :bad_name => "a patch's name is one word of letters, digits, `-`, `_` and `.`"
      :repeated_name => "an earlier patch has this name"
      :bad_bytes => "expected one or more bytes, each as two hex digits"
      :bad_offset => "expected an offset, such as 12, -4 or 0x1c"
      :different_sizes => "`replace` must have as many bytes as `expect`"
    }

    "line {@line}: {reason}"
  }
}

const blanks = ascii_set(" \t")

const name_characters =
  ascii_set_where(c => { c is 'a'..='z' | 'A'..='Z' | '0'..='9' | '-' | '_' | '.' })

// A line that isn't blank, without its comment.
type Line { number: Int, keyword: [u8], value: [u8] }

// It takes bytes, so that an old script's comments may hold any byte but zero.
pub fn parse(script: [u8]) -> List<Patch> fails Invalid {
  claim if script.has(0) { fails Invalid { mistake: :zero_byte, .. } }

  // A damaged copy often ends in zeros. If they began in a comment, they'd hide the later patches.
  if script.find(0) is some(at) {
    fail Invalid { line: split_lines(script[..at + 1]).size, mistake: :zero_byte }
  }

  var patches = List<Patch>(), names = Set<Text>()
  for lines in significant_lines(script).chunks(5) {
    heading = line_for(lines, 0, "patch")
    name = heading.name()
    if names.has(name) { fail heading.invalid(:repeated_name) }
    names.add(name)

    signature = line_for(lines, 1, "signature").bytes()
    offset = line_for(lines, 2, "offset").offset()
    expected = line_for(lines, 3, "expect").bytes()
    last = line_for(lines, 4, "replace")
    replacement = last.bytes()
    if replacement.size != expected.size { fail last.invalid(:different_sizes) }

    patches.push(Patch { name, signature, offset, expected, replacement })
  }

  if patches.is_empty() { fail Invalid { line: 1, mistake: :no_patches } }
  patches
}

fn significant_lines(script: [u8]) -> List<Line> {
  body = script.strip_prefix("\u{feff}") else script
  var lines = List<Line>()
  for index, line in split_lines(body) {
    content = line.cut('#').0.trim()
    if content.is_empty() { continue }
    end = content.find_in(blanks) else content.size
    lines.push(Line { number: index + 1, keyword: content[..end], value: content[end..].trim() })
  }

  lines
}

// A line ends with LF, CR LF or CR. Editors break a line at any of them, so a comment ends there.
fn split_lines(text: [u8]) -> List<[u8]> {
  text.split('\n').list().flat_map(part => (part.strip_suffix("\r") else part).split('\r').list())
}

// Returns the line at this position among one patch's lines, which has to have this keyword.
fn line_for(lines: [Line], position: Size, keyword: Str) -> Line fails Invalid {
  require lines.size > 0

  line = lines.get(position) else fail lines[0].invalid(:unfinished(keyword))
  if line.keyword != keyword.bytes { fail line.invalid(:wrong_keyword(keyword)) }
  line
}

fn Line.invalid(self, take mistake: Mistake) -> Invalid { Invalid { line: @number, mistake } }

fn Line.name(self) -> Text fails Invalid {
  if @value.is_empty() or @value.any(c => not name_characters.has(c)) { fail @invalid(:bad_name) }
  @value.utf8_lossy()
}

// Spaces may come between bytes, but not inside one, so `1 2` is never taken for 0x12.
fn Line.bytes(self) -> List<u8> fails Invalid {
  claim if succeeds { result.size > 0 }

  var bytes = List<u8>()
  for word in @value.words() {
    bytes.append(codec.from_hex(word) else fail @invalid(:bad_bytes))
  }

  if bytes.is_empty() { fail @invalid(:bad_bytes) }
  bytes
}

fn Line.offset(self) -> Int fails Invalid {
  (sign, number) = if @value.strip_prefix("-") is some(rest) {
    (-1, rest)
  } else {
    (1, @value.strip_prefix("+") else @value)
  }

  (radix, digits) = if number.strip_prefix("0x") is some(rest) { (16, rest) } else { (10, number) }
  sign * (digits.parse_digits(radix) else fail @invalid(:bad_offset))
}
