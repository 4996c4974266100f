// The parts of an image's format that its writer and its reader share. FORMAT.md describes it.
import parallel
import sha256

pub const magic = "LHEAPIM"
pub const version: u8 = 1

// The objects come straight after the header, so no object has the offset 0.
pub const objects_start = 28
pub const link_size = 8
pub const export_size = 8
pub const digest_size = 32

// An offset has 32 bits.
pub const max_image_size = (1 << 32) - 1

// An object with more fields or bytes than these has its counts after its header.
pub const max_short_fields = (1 << 11) - 1
pub const max_short_bytes = (1 << 12) - 1
pub const long_flag: u32 = 1 << 8

const digest_chunk_size = 1 << 18

pub type Digest = [u8; digest_size]

// An image that another depends on, as it was when that one was sealed.
pub data Import { name: Text, digest: Digest }

// An object of an imported image. `from` is that image's position among the imports.
pub data Link { from: u32, offset: u32 }

// What a field of a sealed object holds. It has no way to say "a working object".
//
//   ...1   an integer, as in a Word
//   ..00   the offset of an object in this image
//   ..10   the position of a Link
pub data Field { bits: u32 }

pub fn Field.of_local(offset: Size) -> Field {
  claim if offset % 4 == 0 { result.is_local() and result.offset() == offset }

  Field { bits: u32(offset) }
}

pub fn Field.of_link(index: Size) -> Field {
  claim result.is_link() and result.link_index() == index

  Field { bits: u32(4 * index + 2) }
}

pub fn Field.is_int(self) -> Bool { (@bits & 1) == 1 }
pub fn Field.is_local(self) -> Bool { (@bits & 3) == 0 }
pub fn Field.is_link(self) -> Bool { (@bits & 3) == 2 }

pub fn Field.offset(self) -> u32 { @bits }
pub fn Field.link_index(self) -> Size { @bits >> 2 }

pub fn short_header(kind: u8, field_count: Size, byte_count: Size) -> u32 {
  require is_short(field_count, byte_count)

  u32(kind) | (u32(field_count) << 9) | (u32(byte_count) << 20)
}

pub fn is_short(field_count: Size, byte_count: Size) -> Bool {
  field_count <= max_short_fields and byte_count <= max_short_bytes
}

// Returns the number of bytes that an object takes in an image.
pub fn object_size(field_count: u32, byte_count: u32) -> Size {
  header_size = if is_short(field_count, byte_count) { 4 } else { 12 }
  header_size + 4 * Int(field_count) + ((Int(byte_count) + 3) & ~3)
}

// Hashes chunks separately, and then their hashes, so that a large image uses every core.
pub fn digest_of(body: [u8]) -> Digest {
  chunk_digests = parallel.filled_by(body.size.ceil_div(digest_chunk_size), number => {
    sha256.sha256(body.chunk_up_to(number, digest_chunk_size))
  })

  var hash = sha256.Sha256.new()
  for chunk_digest in chunk_digests { hash.add(chunk_digest) }
  hash.digest()
}
