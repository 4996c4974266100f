// The parts of an image's format that its writer and its reader share. FORMAT.md describes it.
import leb128
import parallel
import sha256

pub const magic = "LHEAPIM"
pub const version: u8 = 1

// Where the header has its version, its count of objects, and the offset of each later part.
pub const version_at = 7
pub const object_count_at = 8
pub const links_start_at = 12
pub const exports_start_at = 16
pub const names_start_at = 20
pub const manifest_start_at = 24

// The objects come straight after the header, so no object has the offset 0.
pub const objects_start = 28
pub const link_size = 8
pub const export_size = 8
pub const digest_size = 32

// An offset has 32 bits.
pub const max_image_size = (1 << 32) - 1

// An object with more fields or bytes than these has its counts after its header.
pub const max_short_fields = (1 << 11) - 1
pub const max_short_bytes = (1 << 12) - 1
pub const long_flag: u32 = 1 << 8

const digest_chunk_size = 1 << 18

pub type Digest = [u8; digest_size]

// An image that another depends on, as it was when that one was sealed.
pub data Import { name: Text, digest: Digest }

// An object of an imported image. `from` is that image's position among the imports.
pub data Link { from: u32, offset: u32 }

pub data Export { name: Str, field: Field }

// What a field of a sealed object holds. It has no way to say "a working object".
//
//   ...1   an integer, as in a Word
//   ..00   the offset of an object in this image
//   ..10   the position of a Link
pub data Field { bits: u32 }

pub fn Field.of_local(offset: Size) -> Field {
  claim if offset % 4 == 0 { result.is_local() and result.offset() == offset }

  Field { bits: u32(offset) }
}

pub fn Field.of_link(index: Size) -> Field {
  claim result.is_link() and result.link_index() == index

  Field { bits: u32(4 * index + 2) }
}

pub fn Field.is_int(self) -> Bool { (@bits & 1) == 1 }
pub fn Field.is_local(self) -> Bool { (@bits & 3) == 0 }
pub fn Field.is_link(self) -> Bool { (@bits & 3) == 2 }

pub fn Field.offset(self) -> u32 { @bits }
pub fn Field.link_index(self) -> Size { @bits >> 2 }

pub fn short_header(kind: u8, field_count: Size, byte_count: Size) -> u32 {
  require is_short(field_count, byte_count)
  claim result == kind + 512 * field_count + 1_048_576 * byte_count

  u32(kind) | (u32(field_count) << 9) | (u32(byte_count) << 20)
}

pub fn is_short(field_count: Size, byte_count: Size) -> Bool {
  field_count <= max_short_fields and byte_count <= max_short_bytes
}

// Returns the number of bytes that an object takes in an image.
pub fn object_size(field_count: u32, byte_count: u32) -> Size {
  header_size = if is_short(field_count, byte_count) { 4 } else { 12 }
  header_size + 4 * Int(field_count) + ((Int(byte_count) + 3) & ~3)
}

// Hashes chunks separately, and then their hashes, so that a large image uses every core.
pub fn digest_of(body: [u8]) -> Digest {
  claim result == expected_digest(body)

  chunk_digests = parallel.filled_by(body.size.ceil_div(digest_chunk_size), number => {
    sha256.sha256(body.chunk_up_to(number, digest_chunk_size))
  })

  var hash = sha256.Sha256.new()
  for number, chunk_digest in chunk_digests {
    invariant hash.has_input(chunk_hashes(body, number))

    hash.add(chunk_digest)
  }

  hash.digest()
}

// The rest of this file is FORMAT.md in the words of claims. It uses none of the code or the
// constants above, so that a slip in those can't change it too.

// The SHA-256s of the first `count` chunks, end to end.
pub spec fn chunk_hashes(body: [u8], count: Int) -> [u8] {
  claim result.size == 32 * max(count, 0)

  if count <= 0 { return [] }
  chunk_hashes(body, count - 1) + sha256.sha256_of(chunk_at(body, count - 1))
}

spec fn chunk_at(body: [u8], number: Int) -> [u8] {
  require number >= 0

  body[min(number * 262_144, body.size)..min((number + 1) * 262_144, body.size)]
}

pub spec fn expected_digest(body: [u8]) -> [u8] {
  opaque

  claim result.size == 32

  sha256.sha256_of(chunk_hashes(body, (body.size + 262_143) / 262_144))
}

// An image's last 32 bytes are the digest of all the others.
pub spec fn is_intact(image: [u8]) -> Bool {
  image.size >= 60 and image[image.size - 32..] == expected_digest(image[..image.size - 32])
}

pub spec fn has_signature(image: [u8]) -> Bool {
  image.size >= 8 and image[..7] == "LHEAPIM".bytes and image[7] == 1
}

// The header's offsets are in order, and lie between the header and the digest.
pub spec fn has_ordered_parts(image: [u8]) -> Bool {
  image.size >= 60
    and 28 <= image.load_le32(12) <= image.load_le32(16) <= image.load_le32(20)
    and image.load_le32(20) <= image.load_le32(24) <= image.size - 32
}

pub spec fn name_bytes(name: Str) -> [u8] { leb128.encoding(name.size) + name.bytes }

pub spec fn import_bytes(imported: Import) -> [u8] { name_bytes(imported.name) + imported.digest }

pub spec fn manifest_bytes(name: Str, imports: [Import]) -> [u8] {
  name_bytes(name) + imports.flat_map(import_bytes)
}

// The header and the manifest are those of a module with this name and these imports.
pub spec fn describes(image: [u8], name: Str, imports: [Import]) -> Bool {
  has_ordered_parts(image)
    and image[image.load_le32(24)..image.size - 32] == manifest_bytes(name, imports)
}

pub spec fn is_image_of(image: [u8], name: Str, imports: [Import]) -> Bool {
  has_signature(image) and is_intact(image) and describes(image, name, imports)
}

// Two images have the same header, objects, exports and exports' names.
pub spec fn differ_only_in_links(a: [u8], b: [u8]) -> Bool {
  has_ordered_parts(a)
    and a.load_le32(24) <= b.size
    and a[..a.load_le32(12)] == b[..a.load_le32(12)]
    and a[a.load_le32(16)..a.load_le32(24)] == b[a.load_le32(16)..a.load_le32(24)]
}

// Each different value once, in the order that they're first met.
pub spec fn first_uses<T: Exact + Equal>(values: [T]) -> [T] {
  claim result.size <= values.size and every value in values { result.has(value) }
  claim every at, value in result {
    values.has(value) and every earlier in 0..at { result[earlier] != value }
  }

  value = values.last() else return []
  before = first_uses(values[..values.size - 1])
  if before.has(value) { before } else { before + [value] }
}
