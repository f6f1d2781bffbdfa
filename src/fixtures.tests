// Builds the inputs that several modules' tests use.
import codec
import fnv
import ./script { Patch }

// Returns an image with these sections, each given as its name, its address and its contents.
pub fn image_of(sections: [(Str, u32, [u8])]) -> List<u8> {
  var image = copy "ICFW".bytes
  image.put_be16(1)
  image.put_be16(u16(sections.size))
  for (name, address, contents) in sections {
    image.extend(name.pad_end(8, '\0'))
    image.put_be32(address)
    image.put_be32(u32(contents.size))
  }

  for (_, _, contents) in sections { image.extend(contents) }
  image
}

// Returns the lines of a script for one patch.
pub fn patch_text(name: Str, signature: [u8], offset: Int, from: [u8], to: [u8]) -> Text {
  "patch {name}\nsignature {codec.hex(signature)}\noffset {offset}\n"
    + "expect {codec.hex(from)}\nreplace {codec.hex(to)}\n"
}

pub fn patch(signature: Str, offset: Int, from: Str, to: Str) -> Patch {
  Patch {
    name: "p",
    signature: signature.bytes,
    offset,
    expected: from.bytes,
    replacement: to.bytes,
  }
}

// The name that Stet's library first writes a file under. Its digits are a hash of the file's own
// name. A test in runs/temporary_names.tests checks this against the names that a run uses.
pub fn temporary_name_of(name: Str) -> Text { ".{name}.{fnv.hash_64(name).hex(16)}.saving~" }
