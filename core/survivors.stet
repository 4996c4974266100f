// Copies the objects that survive a collection, and notes which images they point into.
import ./space { Header, Space }
import ./word { Word }

const small_fields = 3
const small_size = 8 + 8 * small_fields

pub type Survivors {
  // The copies are made in the first `size` bytes of `buffer`, and will go to `start` in the heap.
  // The buffer is kept from one collection to the next, since fresh pages are slow.
  buffer: List<u8> = [],
  size: Size = 0,
  start: Size = 0,
  // This is room for a stack of the fields in `buffer` that haven't been followed yet.
  pending: List<Size> = [],
  // These three also cover the objects below `start`. The slots are in the order they were met.
  pub readonly object_count: Size = 0,
  pub readonly slots: List<u32> = [],
  pub readonly is_pointed_into: List<Bool> = [],
}

pub fn Survivors.new() -> Survivors { Survivors {} }

// Starts a collection that leaves the heap alone below `start`. That part has `object_count`
// objects, which point into the first `slots_kept` of `slots`.
pub fn Survivors.begin(
  edit self,
  start: Size,
  object_count: Size,
  slots_kept: Size,
  slot_count: Size,
) {
  (@start, @size, @object_count) = (start, 0, object_count)
  for slot in @slots[slots_kept..] { @is_pointed_into[slot] = false }
  @slots.truncate(slots_kept)
  @is_pointed_into.grow_to(slot_count, false)
}

pub fn Survivors.copies(self) -> [u8] { @buffer[..@size] }

// Returns the address that the next copy will have.
pub fn Survivors.end(self) -> Size { @start + @size }

pub fn Survivors.trim(edit self) { (@buffer, @size, @pending) = ([], 0, []) }

// Copies all that an object reaches, and returns where it will be. It goes depth first, which keeps
// each term together, and stops at a sealed object.
pub inline fn Survivors.keep(edit self, edit heap: Space, root: Word) -> Word {
  require not root.is_int()

  edit from = heap.memory[..]
  var depth = 0
  moved = @keep_one(edit from, root, edit depth)
  while depth > 0 {
    depth -= 1
    at = copy @pending[depth]
    word = @keep_one(edit from, Word { bits: @buffer.load_le64(at) }, edit depth)
    @buffer.store_le64(at, word.bits)
  }

  moved
}

// Copies one object unless it stays put or has moved already, and returns where it will be.
inline fn Survivors.keep_one(edit self, edit from: [u8], word: Word, edit depth: Int) -> Word {
  if not word.is_working() {
    if not replace(edit @is_pointed_into[word.slot()], true) { @slots.push(word.slot()) }
    return word
  }

  address = word.address()
  if address < @start { return word }
  header = Header { bits: from.load_le64(address) }
  if (header.bits & 1) == 0 { return Word { bits: header.bits } }

  moved = Word.of_working(@end())
  @add_copy(header, from[address..], edit depth)
  from.store_le64(address, moved.bits)
  moved
}

// Copies the object that `source` starts with, and pushes its fields that aren't integers.
inline fn Survivors.add_copy(edit self, header: Header, source: [u8], edit depth: Int) {
  (at, size, field_count) = (@size, header.size(), header.field_count())
  if at + size + small_size > @buffer.size { space.grow(edit @buffer, at + size + small_size) }
  if depth + field_count + small_fields > @pending.size { @pending.grow_by(field_count + 64, 0) }

  // All small objects take the same steps, since a branch on their shapes is hard to predict.
  if size <= small_size <= source.size {
    @buffer[at..at + small_size].copy_from(source[..small_size])
    for index in 0..small_fields {
      @pending[depth] = at + 8 + 8 * index
      depth += Int((index < field_count) & ((source[8 + 8 * index] & 1) == 0))
    }
  } else {
    @buffer[at..at + size].copy_from(source[..size])
    for index in 0..field_count {
      @pending[depth] = at + 8 + 8 * index
      depth += Int((source[8 + 8 * index] & 1) == 0)
    }
  }

  @size = at + size
  @object_count += 1
}
