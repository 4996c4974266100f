// The working heap. Objects lie end to end in one list of bytes, and an address is an offset in it.
// Each has a 64-bit header, then a Word for each field, then its bytes, padded with zeros to 8.
import ./word { Word }

// These limits are the widths of the header's counts.
pub const max_fields = (1 << 27) - 1
pub const max_bytes = (1 << 28) - 1

pub type FieldCount = Int where 0 <= it <= max_fields
pub type ByteCount = Int where 0 <= it <= max_bytes

// From the lowest bit: a 1, the kind (8 bits), the number of fields (27) and of bytes (28).
pub type Header { bits: u64 }

pub fn Header.new(kind: u8, field_count: FieldCount, byte_count: ByteCount) -> Header {
  claim result.kind() == kind
  claim result.field_count() == field_count and result.byte_count() == byte_count

  Header { bits: 1 | (u64(kind) << 1) | (u64(field_count) << 9) | (u64(byte_count) << 36) }
}

pub fn Header.kind(self) -> u8 { u8.wrap(@bits >> 1) }
pub fn Header.field_count(self) -> FieldCount { Int((@bits >> 9) & max_fields) }
pub fn Header.byte_count(self) -> ByteCount { Int(@bits >> 36) }

// Returns the number of bytes that the whole object takes.
pub fn Header.size(self) -> Size { 8 + 8 * @field_count() + ((@byte_count() + 7) & ~7) }

pub type Space { memory: List<u8> }

pub fn Space.new() -> Space { Space { memory: [] } }

pub fn Space.size(self) -> Size { @memory.size }

// Adds an object whose fields are given by `field_at`, and returns its address.
pub fn Space.allocate(
  edit self,
  kind: u8,
  field_count: FieldCount,
  bytes: [u8],
  field_at: fn(Int) -> Word,
) -> Size {
  require bytes.size <= max_bytes

  address = @memory.size
  @memory.put_le64(Header(kind, field_count, bytes.size).bits)
  for index in 0..field_count { @memory.put_le64(field_at(index).bits) }
  if not bytes.is_empty() {
    whole = bytes.size & ~7
    @memory.extend(bytes[..whole])
    if whole < bytes.size { @memory.put_le64(bytes[whole..].load_le64_padded()) }
  }

  address
}

pub fn Space.header(self, address: Size) -> Header { Header { bits: @memory.load_le64(address) } }

pub fn Space.field(self, address: Size, index: Int) -> Word {
  require 0 <= index < @header(address).field_count()

  Word { bits: @memory.load_le64(address + 8 + 8 * index) }
}

pub fn Space.set_field(edit self, address: Size, index: Int, word: Word) {
  require 0 <= index < @header(address).field_count()

  @memory.store_le64(address + 8 + 8 * index, word.bits)
}

pub fn Space.bytes(self, address: Size) -> [u8] {
  header = @header(address)
  start = address + 8 + 8 * header.field_count()
  @memory[start..start + header.byte_count()]
}
