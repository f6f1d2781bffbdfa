import ./fixtures { image_of }

fn sample() -> List<u8> {
  image_of([("boot", 0, "ab"), ("empty", 0x10, ""), ("maincode", 0x8000, "cde")])
}

fn sample_with(offset: Int, byte: u8) -> List<u8> {
  var image = sample()
  image[offset] = byte
  image
}

test "the format, worked by hand" {
  layout = parse(concat(["ICFW", [0, 1, 0, 1], "code\0\0\0\0", [1, 2, 3, 4, 0, 0, 0, 2], "xy"]))
  expect layout.header_size == 24
  expect layout.describe(25) == "0x000019 (code, address 0x01020305)"
  expect parse(image_of([])).header_size == 8
}

test "an offset is described by the section that holds it" {
  layout = parse(sample())
  expect layout.describe(55) == "0x000037 (header)"
  expect layout.describe(56) == "0x000038 (boot, address 0x00000000)"
  expect layout.describe(57) == "0x000039 (boot, address 0x00000001)"
  expect layout.describe(58) == "0x00003a (maincode, address 0x00008000)"
  expect layout.describe(60) == "0x00003c (maincode, address 0x00008002)"
}

test "an image that's cut short anywhere is refused" {
  image = sample()
  for size in 0..4 { expect parse(image[..size]) fails :not_an_image }
  for size in 4..image.size { expect parse(image[..size]) fails :truncated }
}

test "a damaged header is refused" {
  expect parse(sample_with(0, 'X')) fails :not_an_image
  expect parse(sample_with(5, 2)) fails :unknown_version(2)
  expect parse(sample_with(6, 0xff)) fails :truncated
  expect parse(sample_with(20, 0xff)) fails :truncated
  expect parse(sample_with(23, 1)) fails :trailing_bytes(1)
}

test "a section's name is printable, and padded with zeros" {
  expect parse(sample_with(24, each(0, 0x1b, ' ', 0x7f, 0xff))) fails :bad_section_name(2)
  expect parse(sample_with(15, 'x')) fails :bad_section_name(1)
  expect parse(image_of([("", 0, "a")])) fails :bad_section_name(1)
}

test "any sections can be read back" (contents: List<List<u8>>) {
  layout = parse(image_of(contents.map(bytes => ("code", u32(0), bytes[..]))))
  expect layout.sections.size == contents.size
  for index, section in layout.sections {
    expect section.start == layout.header_size + contents[..index].sum(bytes => bytes.size)
  }
}
