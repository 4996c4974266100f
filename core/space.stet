// The working heap. Objects lie end to end in one list of bytes, and an address is an offset in it.
// Each has a 64-bit header, then a Word for each field, then its bytes, padded with zeros to 8.
import ./word { Word }

// These limits are the widths of the header's counts.
pub const max_fields = (1 << 27) - 1
pub const max_bytes = (1 << 28) - 1

pub type FieldCount = Int where 0 <= it <= max_fields
pub type ByteCount = Int where 0 <= it <= max_bytes

// From the lowest bit: a 1, the kind (8 bits), the number of fields (27) and of bytes (28).
// While a collection runs, an object that has moved has its new address here, which is even.
pub type Header { bits: u64 }

pub fn Header.new(kind: u8, field_count: FieldCount, byte_count: ByteCount) -> Header {
  claim result.kind() == kind
  claim result.field_count() == field_count and result.byte_count() == byte_count

  Header { bits: 1 | (u64(kind) << 1) | (u64(field_count) << 9) | (u64(byte_count) << 36) }
}

pub fn Header.kind(self) -> u8 { u8.wrap(@bits >> 1) }
pub fn Header.field_count(self) -> FieldCount { Int((@bits >> 9) & max_fields) }
pub fn Header.byte_count(self) -> ByteCount { Int(@bits >> 36) }

// Returns the number of bytes that the whole object takes.
pub fn Header.size(self) -> Size { 8 + 8 * @field_count() + ((@byte_count() + 7) & ~7) }

// A collection copies into `spare`. It's kept from one to the next, since fresh pages are slow.
// `peak_size` is the most that either list has held since they were last trimmed.
pub type Space { memory: List<u8>, spare: List<u8>, peak_size: Size = 0 }

pub fn Space.new() -> Space { Space { memory: [], spare: [] } }

pub fn Space.size(self) -> Size { @memory.size }

// Adds an object whose fields are given by `field_at`, and returns its address.
pub inline fn Space.allocate(
  edit self,
  kind: u8,
  field_count: FieldCount,
  bytes: [u8],
  field_at: fn(Int) -> Word,
) -> Size {
  require bytes.size <= max_bytes

  address = @memory.size
  @memory.put_le64(Header(kind, field_count, bytes.size).bits)
  for index in 0..field_count { @memory.put_le64(field_at(index).bits) }
  if not bytes.is_empty() {
    whole = bytes.size & ~7
    @memory.extend(bytes[..whole])
    if whole < bytes.size { @memory.put_le64(bytes[whole..].load_le64_padded()) }
  }

  address
}

pub fn Space.header(self, address: Size) -> Header { Header { bits: @memory.load_le64(address) } }

pub fn Space.field(self, address: Size, index: Int) -> Word {
  require 0 <= index < @header(address).field_count()

  Word { bits: @memory.load_le64(address + 8 + 8 * index) }
}

pub fn Space.set_field(edit self, address: Size, index: Int, word: Word) {
  require 0 <= index < @header(address).field_count()

  @memory.store_le64(address + 8 + 8 * index, word.bits)
}

pub fn Space.bytes(self, address: Size) -> [u8] {
  header = @header(address)
  start = address + 8 + 8 * header.field_count()
  @memory[start..start + header.byte_count()]
}

// Copies what the roots reach into the spare memory, which then becomes the heap, and updates the
// roots. This is Cheney's algorithm, so it needs no stack. Returns the number of objects kept.
//
// It stops at a sealed object, and only notes that image's slot in `is_pointed_into`. It isn't
// given the images, so it couldn't trace one.
pub fn Space.collect(edit self, edit roots: [Word], edit is_pointed_into: [Bool]) -> Size {
  for edit root in roots {
    if root.is_working() {
      root = evacuate(edit @memory, edit @spare, root.address())
    } else if root.is_sealed() {
      is_pointed_into[root.slot()] = true
    }
  }

  var scan = 0, kept = 0
  while scan < @spare.size {
    header = Header { bits: @spare.load_le64(scan) }
    for index in 0..header.field_count() {
      at = scan + 8 + 8 * index
      word = Word { bits: @spare.load_le64(at) }
      if word.is_working() {
        moved = evacuate(edit @memory, edit @spare, word.address())
        @spare.store_le64(at, moved.bits)
      } else if word.is_sealed() {
        is_pointed_into[word.slot()] = true
      }
    }

    scan += header.size()
    kept += 1
  }

  @peak_size = max(@peak_size, @memory.size)
  swap(edit @memory, edit @spare)
  @spare.clear()
  kept
}

// Gives the unused memory back, if there's far more than the heap is expected to need.
pub fn Space.trim_if_oversized(edit self, expected_size: Size) {
  if @peak_size / 4 <= expected_size { return }
  @spare = []
  @memory.shrink_to_fit()
  @peak_size = @memory.size
}

// Moves an object unless it has moved already, and returns where it is now.
inline fn evacuate(edit from: [u8], edit to: List<u8>, address: Size) -> Word {
  bits = from.load_le64(address)
  if (bits & 1) == 0 { return Word { bits } }

  moved = Word.of_working(to.size)
  to.extend(from[address..address + Header { bits }.size()])
  from.store_le64(address, moved.bits)
  moved
}
