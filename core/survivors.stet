// Copies the objects that survive a collection, and notes which images they point into.
import ./proofs/layout { Object }
import ./proofs/tracing { Trace }
import ./space { Header, Space }
import ./word { Word }

const small_fields = 3
const small_size = 8 + 8 * small_fields

pub type Survivors {
  // The copies are made in the first `size` bytes of `buffer`, and will go to `start` in the heap.
  // The buffer is kept from one collection to the next, since fresh pages are slow.
  buffer: List<u8> = [],
  size: Size = 0,
  start: Size = 0,
  // This is room for a stack of the fields in `buffer` that haven't been followed yet.
  pending: List<Size> = [],
  // These three also cover the objects below `start`. The slots are in the order they were met.
  pub readonly object_count: Size = 0,
  pub readonly slots: List<u32> = [],
  pub readonly is_pointed_into: List<Bool> = [],
  pub readonly trace: ProofOnly<Trace> = proof_only(Trace {}),
}
  claim every slot, is_set in @is_pointed_into {
    is_set == any it in @slots { it == slot }
  }
  claim every at, slot in @slots {
    slot < @is_pointed_into.size and every earlier in 0..at { @slots[earlier] != slot }
  }

// The trace is faithful, and is what the buffer, the stack and the heap's memory really hold.
pub spec fn Survivors.is_tracing(self, from: [u8], depth: Int) -> Bool {
  @trace.is_faithful()
    and @trace.start == @start
    and @trace.slots == @slots
    and @trace.copies.size == @size
    and layout.holds(@buffer, @trace.copies)
    and is_stack_of(@pending, depth, @trace.pending)
    and is_forwarded(from, @trace.heap, @trace.moved, @start)
}

pub spec fn Survivors.is_between_roots(self, from: [u8]) -> Bool {
  @is_tracing(from, 0) and @trace.is_settled()
}

spec fn is_stack_of(pending: [Size], depth: Int, spots: [tracing.Spot]) -> Bool {
  spots.size == depth <= pending.size
    and every at, spot in spots { pending[at] == spot.offset + 8 + 8 * spot.index }
}

// Each object is still in its place, or else has its new address there.
spec fn is_forwarded(from: [u8], heap: [Object?], moved: [Int], start: Int) -> Bool {
  opaque

  moved.size == heap.size <= from.size and layout.is_spaced(heap) and every address, cell in heap {
    if cell is some(object) {
      if moved[address] < 0 {
        layout.is_at(from, address, object)
      } else {
        from.load_le64(address) == 4 * (start + moved[address])
      }
    }
  }
}

pub fn Survivors.new() -> Survivors { Survivors {} }

// Starts a collection that leaves the heap alone below `start`. That part has `object_count`
// objects, which point into the first `slots_kept` of `slots`.
pub fn Survivors.begin(
  edit self,
  start: Size,
  object_count: Size,
  slots_kept: Size,
  slot_count: Size,
  heap: Space,
) {
  claim @trace == Trace.begin(heap.objects, start, (old @slots)[..slots_kept])
    and @slots == @trace.slots
  claim @is_pointed_into.size == max(slot_count, old @is_pointed_into.size)
  claim if heap.is_sound() and layout.is_closed(heap.objects) and start <= heap.objects.size {
    @is_between_roots(heap.memory)
  }

  (@start, @size, @object_count) = (start, 0, object_count)
  for at, slot in @slots[slots_kept..] {
    invariant every other, is_set in @is_pointed_into {
      is_set
        == ((old @is_pointed_into)[other]
          and every done in slots_kept..slots_kept + at { @slots[done] != other })
    }

    @is_pointed_into[slot] = false
  }

  @slots.truncate(slots_kept)
  @is_pointed_into.grow_to(slot_count, false)
  @trace = proof_only(Trace.begin(heap.objects, start, @slots))
}

pub fn Survivors.copies(self) -> [u8] { @buffer[..@size] }

// Puts the copies in the place of all that was above `start`.
pub fn Survivors.finish(self, edit heap: Space) {
  spec is_proper = @is_between_roots(old heap.memory)
    and old heap.objects == @trace.heap
    and @start <= @trace.heap.size
    and layout.is_spaced(@trace.heap[..@start])
  claim if is_proper { heap.is_sound() and heap.objects == @trace.kept() }

  heap.replace_from(@start, @copies(), proof_only(@trace.copies))
}

// Returns the address that the next copy will have.
pub fn Survivors.end(self) -> Size { @start + @size }

pub fn Survivors.trim(edit self) {
  claim @trace == old @trace and @slots == old @slots and @is_pointed_into == old @is_pointed_into

  (@buffer, @size, @pending) = ([], 0, [])
}

// Copies all that an object reaches, and returns where it will be. It goes depth first, which keeps
// each term together, and stops at a sealed object.
pub inline fn Survivors.keep(edit self, edit heap: Space, root: Word) -> Word {
  require not root.is_int()
  spec is_proper =
    (old self).is_between_roots(old heap.memory) and layout.has_target(old @trace.heap, root)
  claim heap.objects == old heap.objects
  claim if is_proper {
    @is_between_roots(heap.memory)
      and @trace.extends(old @trace)
      and @trace.becomes(root, result)
      and @trace.adds_no_garbage(old @trace, result)
  }

  edit from = heap.memory[..]
  var depth = 0
  moved = @keep_one(edit from, root, edit depth)
  while depth > 0 {
    invariant if is_proper {
      @is_tracing(from, depth)
        and @trace.current is none
        and @trace.extends(old @trace)
        and @trace.becomes(root, moved)
        and @trace.adds_no_garbage(old @trace, moved)
        and every spot in @trace.pending { spot.offset >= old @trace.copies.size }
    }

    spec before = @trace
    (at, field) = @pop(edit depth, from)
    word = @keep_one(edit from, field, edit depth)
    proof if is_proper {
      before.following_adds_no_garbage(@trace, word, old @trace, moved)
    }

    @set_popped(at, word, from, depth)
  }

  moved
}

// Takes a field off the stack, and returns where it is and what it holds.
inline fn Survivors.pop(edit self, edit depth: Int, _from: [u8]) -> (Size, Word) {
  claim @trace == (old @trace).popped()
  claim if (old self).is_tracing(_from, old depth) and old @trace.current is none {
    @is_tracing(_from, depth)
      and @trace.current is some(spot)
      and result.0 == spot.offset + 8 + 8 * spot.index
      and @trace.current_word() == result.1
      and layout.has_target(@trace.heap, result.1)
      and not result.1.is_int()
  }

  proof if @is_tracing(_from, depth) and @trace.current is none {
    @trace.popping_is_faithful()
    if @trace.pending.last() is some(spot)
        and layout.object_at(@trace.copies, spot.offset) is some(object) {
      layout.read_back(@buffer, spot.offset, object)
    }
  }

  @trace = proof_only(@trace.popped())
  depth -= 1
  at = @pending[depth]
  (at, Word { bits: @buffer.load_le64(at) })
}

inline fn Survivors.set_popped(edit self, at: Size, word: Word, _from: [u8], _depth: Int) {
  spec is_proper = (old self).is_tracing(_from, _depth)
    and old @trace.current is some(spot)
    and at == spot.offset + 8 + 8 * spot.index
    and (old @trace).current_word() is some(was)
    and (old @trace).becomes(was, word)
  claim @trace == (old @trace).with_current_set(word)
  claim if is_proper { @is_tracing(_from, _depth) }

  @buffer.store_le64(at, word.bits)
  proof if is_proper and @trace.current is some(spot) {
    @trace.setting_is_faithful(word)
    layout.change_field(old @buffer, @buffer, @trace.copies, spot.offset, spot.index, word)
  }

  @trace = proof_only(@trace.with_current_set(word))
}

// Copies one object unless it stays put or has moved already, and returns where it will be.
inline fn Survivors.keep_one(edit self, edit from: [u8], word: Word, edit depth: Int) -> Word {
  spec is_proper = (old self).is_tracing(old from, old depth)
    and layout.has_target(old @trace.heap, word)
    and not word.is_int()
  claim if is_proper {
    @is_tracing(from, depth)
      and @trace.extends(old @trace)
      and @trace.becomes(word, result)
      and @trace.current == old @trace.current
      and @trace.adds_only(old @trace, result)
  }

  if not word.is_working() {
    if not replace(edit @is_pointed_into[word.slot()], true) {
      @slots.push(word.slot())
      @trace = proof_only(@trace.with_slot(word.slot()))
    }

    return word
  }

  address = word.address()
  if address < @start { return word }
  proof if is_proper { read_original(from, @trace, address) }
  header = Header { bits: from.load_le64(address) }
  if (header.bits & 1) == 0 { return Word { bits: header.bits } }

  moved = Word.of_working(@end())
  @add_copy(header, from[address..], edit depth, proof_only(address))
  from.store_le64(address, moved.bits)
  proof if is_proper {
    (old @trace).copying_is_faithful(address)
    forward(old from, from, old @trace, address)
  }

  moved
}

// Copies the object that `source` starts with, and pushes its fields that aren't integers.
inline fn Survivors.add_copy(
  edit self,
  header: Header,
  source: [u8],
  edit depth: Int,
  address: ProofOnly<Int>,
) {
  spec object = layout.object_at(old @trace.heap, address)
    else Object { kind: 0, fields: [], bytes: [] }
  spec is_proper = layout.object_at(old @trace.heap, address) is not none
    and address < old @trace.moved.size
    and layout.is_at(source, 0, object)
    and layout.describes(header, object)
    and old @trace.copies.size == old @size
    and layout.holds(old @buffer, old @trace.copies)
    and is_stack_of(old @pending, old depth, old @trace.pending)
  claim @trace == (old @trace).with_copy(address)
  claim if is_proper {
    @trace.copies.size == @size
      and layout.holds(@buffer, @trace.copies)
      and is_stack_of(@pending, depth, @trace.pending)
  }

  (at, size, field_count) = (@size, header.size(), header.field_count())
  if at + size + small_size > @buffer.size { space.grow(edit @buffer, at + size + small_size) }
  if depth + field_count + small_fields > @pending.size { @pending.grow_by(field_count + 64, 0) }

  // All small objects take the same steps, since a branch on their shapes is hard to predict.
  if size <= small_size <= source.size {
    @buffer[at..at + small_size].copy_from(source[..small_size])
    for index in 0..small_fields {
      invariant if is_proper {
        is_stack_of(
          @pending,
          depth,
          @trace.pending + tracing.spots_of(at, object.fields, min(index, field_count)),
        )
      }

      @pending[depth] = at + 8 + 8 * index
      depth += Int((index < field_count) & ((source[8 + 8 * index] & 1) == 0))
    }
  } else {
    @buffer[at..at + size].copy_from(source[..size])
    for index in 0..field_count {
      invariant if is_proper {
        is_stack_of(@pending, depth, @trace.pending + tracing.spots_of(at, object.fields, index))
      }

      @pending[depth] = at + 8 + 8 * index
      depth += Int((source[8 + 8 * index] & 1) == 0)
    }
  }

  proof if is_proper { layout.append(old @buffer, @buffer, @trace.copies, object) }
  @trace = proof_only(@trace.with_copy(address))
  @size = at + size
  @object_count += 1
}

// An object's first word says whether it has moved.
proof fn read_original(from: [u8], trace: Trace, address: Int) {
  require is_forwarded(from, trace.heap, trace.moved, trace.start),
    layout.object_at(trace.heap, address) is not none
  claim trace.moved.size == trace.heap.size and address + 8 <= from.size
  claim if trace.moved[address] >= 0 {
    from.load_le64(address) == 4 * (trace.start + trace.moved[address])
  } else {
    trace.heap[address] is some(object)
      and layout.is_at(from[address..], 0, object)
      and layout.describes(Header { bits: from.load_le64(address) }, object)
  }
}

proof fn forward(before: [u8], after: [u8], trace: Trace, address: Int) {
  require is_forwarded(before, trace.heap, trace.moved, trace.start),
    layout.object_at(trace.heap, address) is not none
  require after.size == before.size,
    after.load_le64(address) == 4 * (trace.start + trace.copies.size)
  require after[..address] == before[..address], after[address + 8..] == before[address + 8..]
  claim is_forwarded(after, trace.heap, trace.with_copy(address).moved, trace.start)
}
