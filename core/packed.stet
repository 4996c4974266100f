// The commonest objects take at most 16 bytes in an image, so sealing keeps them in two registers.
import splitmix
import ./format { Field }
import ./proofs/items { Item }

// The bits beyond the object's size are 0.
pub data Packed { low: u64, high: u64, size: Int where 4 <= it <= 16, item: ProofOnly<Item> }

// The 16 bytes are the item, and then zeros.
pub spec fn Packed.is_exact(self) -> Bool {
  opaque

  bytes = bytes_of(@low) + bytes_of(@high)
  @size == @item.size()
    and items.encodes(bytes[..@size], @item)
    and every at in @size..16 { bytes[at] == 0 }
}

pub spec fn bytes_of(n: u64) -> [u8] {
  claim result.size == 8 and result.load_le64(0) == n

  [
    u8.wrap(n),
    u8.wrap(n >> 8),
    u8.wrap(n >> 16),
    u8.wrap(n >> 24),
    u8.wrap(n >> 32),
    u8.wrap(n >> 40),
    u8.wrap(n >> 48),
    u8.wrap(n >> 56),
  ]
}

pub proof fn Packed.is_unique(self, other: Packed) {
  require @is_exact(), other.is_exact(), @item == other.item
  claim @low == other.low and @high == other.high

  items.same_bytes(
    (bytes_of(@low) + bytes_of(@high))[..@size],
    (bytes_of(other.low) + bytes_of(other.high))[..@size],
    @item,
  )
}

// These keep the bits of `low` and `high` that an object of 0 to 4 words has.
const half: u64 = (1 << 32) - 1
const full = u64.max_value()
const masks: [(u64, u64); 5] = [(0, 0), (half, 0), (full, 0), (full, half), (full, full)]

pub fn is_leaf(field_count: Size, byte_count: Size) -> Bool { field_count == 0 and byte_count <= 8 }

pub fn is_branch(field_count: Size, byte_count: Size) -> Bool {
  1 <= field_count <= 3 and byte_count == 0
}

// `bytes` has to be padded with zeros.
pub inline fn Packed.leaf(kind: u8, byte_count: Size, bytes: u64) -> Packed {
  require byte_count <= 8
  claim result.item == Item { kind, fields: [], bytes: bytes_of(bytes)[..byte_count] }
  claim if every at in byte_count..8 { bytes_of(bytes)[at] == 0 } { result.is_exact() }

  header = u64(format.short_header(kind, 0, byte_count))
  Packed {
    low: header | (bytes <<% 32),
    high: bytes >> 32,
    size: (byte_count + 7) & ~3,
    item: proof_only(Item { kind, fields: [], bytes: bytes_of(bytes)[..byte_count] }),
  }
}

pub inline fn Packed.branch(kind: u8, field_count: Size, fields: [Field; 3]) -> Packed {
  require 1 <= field_count <= 3
  claim result.item == Item { kind, fields: fields[..field_count], bytes: [] } and result.is_exact()

  low = u64(format.short_header(kind, field_count, 0)) | (u64(fields[0].bits) << 32)
  high = u64(fields[1].bits) | (u64(fields[2].bits) << 32)
  Packed {
    low,
    high: high & masks[field_count + 1].1,
    size: 4 + 4 * field_count,
    item: proof_only(Item { kind, fields: fields[..field_count], bytes: [] }),
  }
}

// Returns a branch's fields, and repeats the last if there are fewer than three. Code that uses
// these needs no jump that depends on their number.
pub inline fn three_fields(field_count: Size, field_at: fn(Int) -> Field) -> [Field; 3] {
  require 1 <= field_count <= 3

  [field_at(0), field_at(field_count / 2), field_at(field_count - 1)]
}

pub inline fn Packed.is_at(self, image: [u8], offset: u32) -> Bool {
  require Int(offset) + 16 <= image.size
  claim never panics
  claim if @is_exact() { result == items.is_at(image, offset, @item) }

  found = image[offset..Int(offset) + 16]
  spec own = (bytes_of(@low) + bytes_of(@high))[..@size]
  proof if @is_exact() and items.is_at(image, offset, @item) {
    items.same_bytes(found[..@size], own, @item)
  }

  (low_mask, high_mask) = masks[@size / 4]
  ((found.load_le64(0) & low_mask) == @low) & ((found.load_le64(8) & high_mask) == @high)
}

// Objects often differ in just a few bits, or by the same bits in two fields, so each half is mixed
// fully. Otherwise they'd crowd together in the table.
pub inline fn Packed.hash(self) -> u32 { u32.wrap(splitmix.mix(splitmix.mix(@low) ^ @high)) }
