// A collection as claims see it, in objects and not in bytes. Nothing here is compiled.
import ../word { Word }
import ./layout { Object, Target }

// A field of the copy that's at this offset.
pub spec data Spot { offset: Int, index: Int }

pub spec data Trace {
  // The heap as the collection found it. What's below `start` stays put, and the copies follow it.
  heap: [Object?] = [],
  start: Int = 0,
  copies: [Object?] = [],
  // The offset of the copy of the object at each address, or -1, and the way back.
  moved: [Int] = [],
  origins: [Int] = [],
  // The fields that still have their old values: those on the stack, and the one just popped.
  pending: [Spot] = [],
  current: Spot? = none,
  // The slots of the images that are pointed into.
  slots: [u32] = [],
}

pub spec fn Trace.begin(heap: [Object?], start: Int, slots: [u32]) -> Trace {
  Trace { heap, start, slots, moved: heap.map(_ => -1) }
}

// The heap that the collection would leave if it ended now.
pub spec fn Trace.kept(self) -> [Object?] { @heap[..max(0, min(@start, @heap.size))] + @copies }

// What `word` referred to has been kept, and `now` refers to it.
pub spec fn Trace.becomes(self, word: Word, now: Word) -> Bool {
  if word.is_working() and word.address() >= @start {
    now.is_working()
      and now.address() >= @start
      and @moved.get(word.address()) == now.address() - @start
  } else {
    now == word and (not word.is_sealed() or @slots.has(word.slot()))
  }
}

pub spec fn look_alike(a: Object, b: Object) -> Bool {
  a.kind == b.kind and a.bytes == b.bytes and a.fields.size == b.fields.size
}

pub spec fn Trace.is_open(self, spot: Spot) -> Bool { @pending.has(spot) or @current == spot }

pub spec fn Trace.has_spot(self, spot: Spot) -> Bool {
  layout.object_at(@copies, spot.offset) is some(object) and 0 <= spot.index < object.fields.size
}

// Each copy is like its original, and each of its fields has been followed or is still to be.
pub spec fn Trace.is_faithful(self) -> Bool {
  opaque

  0 <= @start <= @heap.size == @moved.size
    and @origins.size == @copies.size
    and layout.is_closed(@heap)
    and (every address, offset in @moved {
      offset < 0 or (layout.object_at(@copies, offset) is not none and @origins[offset] == address)
    })
    and (every offset, cell in @copies {
      if cell is some(object) { @is_copy(offset, object) }
    })
    and (@current is none
      or (@current is some(spot) and @has_spot(spot) and not @pending.has(spot)))
    and every at, spot in @pending {
      @has_spot(spot) and every earlier in 0..at { @pending[earlier] != spot }
    }
}

pub spec fn Trace.is_copy(self, offset: Int, object: Object) -> Bool {
  @origins.get(offset) is some(address)
    and address >= @start
    and @moved.get(address) == offset
    and layout.object_at(@heap, address) is some(original)
    and look_alike(original, object)
    and every index, field in object.fields {
      if @is_open(Spot { offset, index }) {
        field == original.fields[index] and not field.is_int()
      } else {
        @becomes(original.fields[index], field)
      }
    }
}

pub spec fn Trace.is_settled(self) -> Bool { @pending.is_empty() and @current is none }

// All that had been decided earlier still stands.
pub spec fn Trace.extends(self, earlier: Trace) -> Bool {
  @heap == earlier.heap
    and @start == earlier.start
    and earlier.slots.is_prefix_of(@slots)
    and earlier.copies.is_prefix_of(@copies)
    and @moved.size == earlier.moved.size
    and every address, offset in earlier.moved { offset < 0 or @moved[address] == offset }
}

// A field that has been followed, in a copy below `limit`, points at the target.
pub spec fn Trace.has_parent(self, target: Target, limit: Int) -> Bool {
  any offset in 0..limit {
    layout.object_at(@copies, offset) is some(object) and any index, field in object.fields {
      not @is_open(Spot { offset, index }) and layout.points_at(field, target)
    }
  }
}

// Each copy and slot that has been added since `earlier` is the root's, or has a parent.
pub spec fn Trace.adds_no_garbage(self, earlier: Trace, root: Word) -> Bool {
  opaque

  (every offset in earlier.copies.size..@copies.size {
    target = Target.object(@start + offset)
    @copies[offset] is none or layout.points_at(root, target) or @has_parent(target, offset)
  })
    and every at in earlier.slots.size..@slots.size {
      layout.points_at(root, :image(@slots[at])) or @has_parent(:image(@slots[at]), @copies.size)
    }
}

// All that has been added since `earlier` is what this word points at.
pub spec fn Trace.adds_only(self, earlier: Trace, word: Word) -> Bool {
  (every offset in earlier.copies.size..@copies.size {
    @copies[offset] is none or layout.points_at(word, :object(@start + offset))
  })
    and (every at in earlier.slots.size..@slots.size { layout.points_at(word, :image(@slots[at])) })
    and every spot in @pending {
      earlier.pending.has(spot) or spot.offset >= earlier.copies.size
    }
}

// Following a field gives a parent to whatever that adds.
pub proof fn Trace.following_adds_no_garbage(
  self,
  kept: Trace,
  word: Word,
  first: Trace,
  root: Word,
) {
  spec after = kept.with_current_set(word)

  require @is_faithful(), @current is none, not @pending.is_empty(), @adds_no_garbage(first, root)
  require kept.extends(@popped()),
    kept.adds_only(@popped(), word),
    kept.current == @popped().current

  claim after.adds_no_garbage(first, root)

  prove after.has_spot(@pending[@pending.size - 1])
    and not after.is_open(@pending[@pending.size - 1])
  prove every offset in 0..@copies.size {
    if @copies[offset] is some(object) {
      after.copies[offset] is some(now)
        and now.fields.size == object.fields.size
        and every index, field in object.fields {
          @is_open(Spot { offset, index })
            or (not after.is_open(Spot { offset, index }) and now.fields[index] == field)
        }
    }
  }
}

pub proof fn Trace.keeps_no_garbage(self, earlier: Trace, roots: [Word], root: Word) {
  require 0 <= @start <= @heap.size, @extends(earlier), @adds_no_garbage(earlier, root)
  require layout.has_no_garbage(earlier.kept(), earlier.slots, roots)
  claim layout.has_no_garbage(@kept(), @slots, roots + [root])
}

// Those of the first `count` fields that aren't integers.
pub spec fn spots_of(offset: Int, fields: [Word], count: Int) -> [Spot] {
  require 0 <= count <= fields.size
  claim result.size <= count
  claim every at, spot in result {
    spot.offset == offset
      and 0 <= spot.index < count
      and not fields[spot.index].is_int()
      and every earlier in 0..at { result[earlier].index < spot.index }
  }

  claim every index in 0..count { fields[index].is_int() or result.has(Spot { offset, index }) }

  if count == 0 { return [] }
  before = spots_of(offset, fields, count - 1)
  if fields[count - 1].is_int() { before } else { before + [Spot { offset, index: count - 1 }] }
}

// A collection takes four kinds of step, and each keeps the trace faithful.

pub spec fn Trace.with_slot(self, slot: u32) -> Trace {
  claim if @is_faithful() { result.is_faithful() }

  Trace { ..self, slots: @slots + [slot] }
}

pub spec fn Trace.with_copy(self, address: Int) -> Trace {
  object = layout.object_at(@heap, address) else return self
  if @moved.get(address) is none { return self }
  Trace {
    ..self,
    copies: @copies + layout.cells_of(object),
    moved: @moved.with_item_at(address, @copies.size),
    origins: @origins + layout.cells_of(object).map(_ => address),
    pending: @pending + spots_of(@copies.size, object.fields, object.fields.size),
  }
}

pub proof fn Trace.copying_is_faithful(self, address: Int) {
  require @is_faithful(), address >= @start, layout.object_at(@heap, address) is not none
  require @moved.get(address) is some(offset) and offset < 0
  claim @with_copy(address).is_faithful()
}

pub spec fn Trace.popped(self) -> Trace {
  spot = @pending.last() else return self
  Trace { ..self, pending: @pending[..@pending.size - 1], current: spot }
}

pub proof fn Trace.popping_is_faithful(self) {
  require @is_faithful(), @current is none
  claim @popped().is_faithful()
}

// Returns the old value of the field that has been popped.
pub spec fn Trace.current_word(self) -> Word? {
  spot = try @current
  (try layout.object_at(@copies, spot.offset)).fields.get(spot.index)
}

pub spec fn Trace.with_current_set(self, word: Word) -> Trace {
  spot = @current else return self
  Trace { ..self, copies: layout.with_field(@copies, spot.offset, spot.index, word), current: none }
}

pub proof fn Trace.setting_is_faithful(self, now: Word) {
  require @is_faithful(), @current_word() is some(word) and @becomes(word, now)
  claim @with_current_set(now).is_faithful()
}

// Once no field is pending, what's been kept needs nothing else.
pub proof fn Trace.keeps_enough(self) {
  require @is_faithful(), @is_settled(), layout.is_spaced(@copies)
  require 0 <= @start <= @heap.size, layout.is_self_contained(@heap[..@start], @slots)
  claim layout.is_self_contained(@kept(), @slots)
}

// The trace is of a finished collection, which turned one heap into the other.
pub spec fn Trace.is_whole(self, before: [Object?], after: [Object?]) -> Bool {
  @is_faithful()
    and @is_settled()
    and @heap == before
    and @kept() == after
    and 0 <= @start <= before.size
    and layout.is_self_contained(before[..@start], @slots)
    and layout.is_self_contained(after, @slots)
}

// Returns the word that's reached by taking these fields in turn, as long as they're working
// objects' fields.
pub spec fn follow(objects: [Object?], word: Word, path: [Int]) -> Word? {
  index = path.last() else return word
  parent = try follow(objects, word, path[..path.size - 1])
  if not parent.is_working() { return none }
  (try layout.object_at(objects, parent.address())).fields.get(index)
}

// The two are the same integer or sealed object, or working objects with the same kind, bytes and
// number of fields.
pub spec fn read_alike(before: [Object?], word: Word, after: [Object?], now: Word) -> Bool {
  if not word.is_working() { return now == word }
  now.is_working()
    and layout.object_at(before, word.address()) is some(original)
    and layout.object_at(after, now.address()) is some(kept)
    and look_alike(original, kept)
}

// Nothing that can be reached from a root is lost or altered, and its images are noted.
pub proof fn Trace.loses_nothing(self, after: [Object?], root: Word, now: Word, path: [Int]) {
  require @is_whole(@heap, after), layout.has_target(@heap, root), @becomes(root, now)
  claim if follow(@heap, root, path) is some(word) {
    follow(after, now, path) is some(found)
      and @becomes(word, found)
      and read_alike(@heap, word, after, found)
  } else {
    follow(after, now, path) is none
  }

  if not path.is_empty() { @loses_nothing(after, root, now, path[..path.size - 1]) }
}

// No two objects are merged, and none is split in two.
pub proof fn Trace.keeps_identity(self, a: Word, a_now: Word, b: Word, b_now: Word) {
  require @is_faithful(), @becomes(a, a_now), @becomes(b, b_now)
  claim (a == b) == (a_now == b_now)
}
