// The firmware container. Numbers are big-endian.
//
//   4 bytes   "ICFW"
//   2 bytes   the format's version, which is 1
//   2 bytes   the number of sections
//   then, for each section:
//     8 bytes   its name, in printable ASCII without spaces, padded with zeros
//     4 bytes   the address that it's loaded at
//     4 bytes   its size
//   then each section's contents, in the same order, up to the very end of the file
//
// All that comes before the contents is the header.

must not panic

const magic = "ICFW"
const supported_version = 1
const table_start = 8
const entry_size = 16
const name_size = 8

// `start` is an offset in the file.
type Section { name: Text, address: u32, start: Size }

pub type Layout { pub readonly header_size: Size, sections: List<Section> }

pub type Malformed =
  | not_an_image
  | unknown_version(u16)
  | bad_section_name(number: Int)
  | truncated
  | trailing_bytes(count: Size)

pub Malformed is Shown {
  fn text(self) -> Text {
    match self {
      :not_an_image => "not a firmware image: it doesn't begin with {magic}"
      :unknown_version(version) => "format version {version} isn't supported"
      :bad_section_name(number) => "section {number} has an invalid name"
      :truncated => "the image is cut short"
      :trailing_bytes(count) => "the image has {count.with_noun("byte", "bytes")} too many"
    }
  }
}

// The header is the fixed fields and the whole section table.
pub spec fn header_size_of(image: [u8]) -> Int {
  if image.size < 8 { 8 } else { 8 + 16 * big_endian(image[6..8]) }
}

pub fn parse(image: [u8]) -> Layout fails Malformed {
  claim if succeeds { result.header_size == header_size_of(image) <= image.size }

  if not image.starts_with(magic) { fail :not_an_image }
  if image.size < table_start { fail :truncated }
  version = image.load_be16(4)
  if version != supported_version { fail :unknown_version(version) }

  section_count = Int(image.load_be16(6))
  header_size = table_start + section_count * entry_size
  if header_size > image.size { fail :truncated }

  var sections = List<Section>()
  var start: Size = header_size
  for index in 0..section_count {
    entry = table_start + index * entry_size
    name = parse_name(image[entry..entry + name_size]) else fail :bad_section_name(index + 1)
    size = image.load_be32(entry + 12)
    if size > image.size - start { fail :truncated }

    sections.push(Section { name, address: image.load_be32(entry + 8), start })
    start += size
  }

  if start < image.size { fail :trailing_bytes(image.size - start) }
  Layout { header_size, sections }
}

fn parse_name(field: [u8]) -> Str? {
  (name, padding) = field.cut(0)
  if name.is_empty() or name.any(byte => byte is not '!'..='~') { return none }
  if padding is some(zeros) and zeros.any(byte => byte != 0) { return none }
  name.utf8()
}

// Describes an offset in the file, with the section that it's in and the address that it's loaded
// at, so that it can be found in both a hex editor and a disassembly.
pub fn Layout.describe(self, offset: Size) -> Text {
  // An empty section starts where the next one does, so the last of those that have begun is it.
  begun = @sections.partition_point(section => section.start <= offset)
  section = @sections[..begun].last() else return "0x{offset.hex(6)} (header)"
  address = offset - section.start + section.address
  "0x{offset.hex(6)} ({section.name}, address 0x{address.hex(8)})"
}
