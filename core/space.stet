// The working heap. Objects lie end to end in one list of bytes, and an address is an offset in it.
// Each has a 64-bit header, then a Word for each field, then its bytes, padded with zeros to 8.
import ./proofs/layout { Object }
import ./word { Address, Word }

// These limits are the widths of the header's counts.
pub const max_fields = (1 << 27) - 1
pub const max_bytes = (1 << 28) - 1

pub type FieldCount = Int where 0 <= it <= max_fields
pub type ByteCount = Int where 0 <= it <= max_bytes

// From the lowest bit: a 1, the kind (8 bits), the number of fields (27) and of bytes (28).
// While a collection runs, an object that has moved has its new address here, which is even.
pub data Header { bits: u64 }

pub fn Header.new(kind: u8, field_count: FieldCount, byte_count: ByteCount) -> Header {
  claim (result.bits & 1) == 1 and result.kind() == kind
  claim result.field_count() == field_count and result.byte_count() == byte_count

  Header { bits: 1 | (u64(kind) << 1) | (u64(field_count) << 9) | (u64(byte_count) << 36) }
}

pub fn Header.kind(self) -> u8 { u8.wrap(@bits >> 1) }
pub fn Header.field_count(self) -> FieldCount { Int((@bits >> 9) & max_fields) }
pub fn Header.byte_count(self) -> ByteCount { Int(@bits >> 36) }

// Returns the number of bytes that the whole object takes.
pub fn Header.size(self) -> Size { object_size(@field_count(), @byte_count()) }

fn object_size(field_count: FieldCount, byte_count: ByteCount) -> Size {
  claim result == 8 + 8 * field_count + (byte_count + 7) / 8 * 8

  8 + 8 * field_count + ((byte_count + 7) & ~7)
}

// The memory is cleared this far ahead of its use, which is near enough to stay in the cache.
const growth_step = 16 << 10

// The objects end at `top`, and the rest of `memory` is room for more. Those before
// `survivors_end` have been through a collection.
pub type Space {
  pub memory: List<u8> = [],
  top: Size = 0,
  pub readonly survivors_end: Size = 0,
  pub readonly objects: ProofOnly<List<Object?>> = proof_only([]),
}

// The memory really has `objects` in it. That's false while a collection runs.
pub spec fn Space.is_sound(self) -> Bool {
  @objects.size == @top and layout.holds(@memory, @objects)
}

pub proof fn Space.read_back(self, address: Int) {
  claim if @is_sound() and layout.object_at(@objects, address) is some(object) {
    layout.reads_as(@memory, address, object)
  }

  if @is_sound() and layout.object_at(@objects, address) is some(object) {
    layout.read_back(@memory, address, object)
  }
}

pub fn Space.new() -> Space {
  claim result.is_sound() and result.objects.is_empty()

  Space {}
}

pub fn Space.size(self) -> Size { @top }

// Adds an object whose fields are given by `field_at`, and returns its address.
pub inline fn Space.allocate(
  edit self,
  kind: u8,
  field_count: FieldCount,
  bytes: [u8],
  field_at: fn(Int) -> Word,
) -> Address {
  require bytes.size <= max_bytes
  claim layout.object_at(@objects, old @objects.size) is some(made)
    and @objects == old @objects + layout.cells_of(made)
    and made.kind == kind
    and made.bytes == bytes
    and made.fields.size == field_count
    and every index, word in made.fields { word == field_at(index) }
  claim if (old self).is_sound() { @is_sound() and result == old @objects.size }

  address = copy @top
  size = object_size(field_count, bytes.size)
  if address + size > @memory.size { grow(edit @memory, address + size) }
  edit object = @memory[address..address + size]
  object.store_le64(0, Header(kind, field_count, bytes.size).bits)
  spec var words: [Word] = []
  for index in 0..field_count {
    invariant words.size == index
      and object.load_le64(0) == Header(kind, field_count, bytes.size).bits
    invariant every done, word in words {
      word == field_at(done) and object.load_le64(8 + 8 * done) == word.bits
    }

    word = field_at(index)
    object.store_le64(8 + 8 * index, word.bits)
    spec words = words + [word]
  }

  spec made = Object { kind, fields: words, bytes }
  if bytes.size > 8 {
    object.store_le64(size - 8, 0)
    object[8 + 8 * field_count..][..bytes.size].copy_from(bytes)
  } else if bytes.size > 0 {
    object.store_le64(8 + 8 * field_count, bytes.load_le64_padded())
  }

  prove layout.encodes(object, made)
  proof if (old self).is_sound() { layout.append(old @memory, @memory, @objects, made) }
  @objects = proof_only(@objects + layout.cells_of(made))
  @top = address + size
  address
}

// Gives a list of bytes at least this size, and some room beyond it.
pub fn grow(edit memory: List<u8>, size: Int) { memory.grow_to(size + min(size, growth_step), 0) }

pub fn Space.header(self, address: Address) -> Header {
  claim if @is_sound() and layout.object_at(@objects, address) is some(object) {
    layout.describes(result, object)
  }

  Header { bits: @memory.load_le64(address) }
}

// Asks for an object's descendants to be brought into the cache. They're usually made just before
// it, and a collection puts them just after it.
pub fn Space.prefetch_term(self, address: Address) {
  start = if address < @survivors_end { address - 4 * 64 } else { address - 23 * 64 }
  for line in 0..24 { @memory.prefetch(start + 64 * line) }
}

pub fn Space.field(self, address: Address, index: Int) -> Word {
  require 0 <= index < @header(address).field_count()
  claim if @is_sound() and layout.object_at(@objects, address) is some(object) {
    object.fields.get(index) == result
  }

  proof @read_back(address)
  Word { bits: @memory.load_le64(address + 8 + 8 * index) }
}

pub fn Space.set_field(edit self, address: Address, index: Int, word: Word) {
  require 0 <= index < @header(address).field_count()
  spec is_proper = (old self).is_sound() and layout.object_at(old @objects, address) is not none
  claim @objects == layout.with_field(old @objects, address, index, word)
  claim if is_proper {
    @is_sound()
      and layout.object_at(old @objects, address) is some(object)
      and index < object.fields.size
  }

  @memory.store_le64(address + 8 + 8 * index, word.bits)
  proof if is_proper {
    layout.change_field(old @memory, @memory, @objects, address, index, word)
  }

  @objects = proof_only(layout.with_field(@objects, address, index, word))
}

pub fn Space.bytes(self, address: Address) -> [u8] {
  claim if @is_sound() and layout.object_at(@objects, address) is some(object) {
    result == object.bytes
  }

  header = @header(address)
  start = address + 8 + 8 * header.field_count()
  @memory[start..start + header.byte_count()]
}

// Frees all the objects from `start` on, and puts these there instead.
pub fn Space.replace_from(edit self, start: Size, objects: [u8], placed: ProofOnly<List<Object?>>) {
  require start + objects.size <= @top
  spec low = (old @objects)[..min(start, old @objects.size)]
  spec is_proper = low.size == start
    and layout.holds(old @memory, low)
    and placed.size == objects.size
    and layout.holds(objects, placed)
  claim @objects == low + placed and if is_proper { @is_sound() }

  @top = start + objects.size
  @survivors_end = @top
  @memory[start..@top].copy_from(objects)
  @objects = proof_only(low + placed)
}

// Gives the unused memory back, if there's far more than the heap is expected to need, and says
// whether it did.
pub fn Space.trim_if_oversized(edit self, expected_size: Size) -> Bool {
  claim @objects == old @objects and if (old self).is_sound() { @is_sound() }

  if @memory.size / 4 <= expected_size { return false }
  @memory = copy @memory[..@top]
  true
}
