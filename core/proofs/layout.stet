// The working heap as claims see it. Nothing here is compiled.
//
// A layout has an item for each byte of the heap, which is the object that starts there, or none.
// So the heap below an address is just a prefix of the list.
import ../space { Header }
import ../word { Word }

pub spec data Object { kind: u8, fields: [Word], bytes: [u8] }

pub spec fn Object.size(self) -> Int {
  claim result >= 8 + 8 * @fields.size + @bytes.size

  8 + 8 * @fields.size + (@bytes.size + 7) / 8 * 8
}

pub spec fn Object.with_field(self, index: Int, word: Word) -> Object {
  require 0 <= index < @fields.size

  Object { ..self, fields: @fields.with_item_at(index, word) }
}

// The layout of one object.
pub spec fn cells_of(object: Object) -> [Object?] {
  opaque

  claim result.size == object.size() and result[0] == object
  claim every at in 1..result.size { result[at] is none }

  range_list(0, object.size()).map(at => if at == 0 { some(object) } else { none })
}

pub spec fn object_at(layout: [Object?], address: Int) -> Object? {
  if 0 <= address < layout.size { layout[address] } else { none }
}

// No object overlaps another, or runs past the end.
pub spec fn is_spaced(layout: [Object?]) -> Bool {
  every address, cell in layout {
    if cell is some(object) {
      address + object.size() <= layout.size
        and every inside in address + 1..address + object.size() { layout[inside] is none }
    }
  }
}

// The word isn't a working object, or else it's one of these.
pub spec fn has_target(layout: [Object?], word: Word) -> Bool {
  not word.is_working() or object_at(layout, word.address()) is not none
}

// No field dangles.
pub spec fn is_closed(layout: [Object?]) -> Bool {
  every cell in layout {
    if cell is some(object) {
      every field in object.fields { has_target(layout, field) }
    }
  }
}

// These bytes are exactly that object.
pub spec fn encodes(bytes: [u8], object: Object) -> Bool {
  opaque

  start = 8 + 8 * object.fields.size
  bytes.size == object.size()
    and describes(Header { bits: bytes.load_le64(0) }, object)
    and (every index, field in object.fields { bytes.load_le64(8 + 8 * index) == field.bits })
    and bytes[start..start + object.bytes.size] == object.bytes
    and every at in start + object.bytes.size..bytes.size { bytes[at] == 0 }
}

pub spec fn describes(header: Header, object: Object) -> Bool {
  (header.bits & 1) == 1
    and header.kind() == object.kind
    and header.field_count() == object.fields.size
    and header.byte_count() == object.bytes.size
}

pub spec fn is_at(memory: [u8], address: Int, object: Object) -> Bool {
  0 <= address <= memory.size - object.size()
    and encodes(memory[address..address + object.size()], object)
}

// The memory starts with these objects.
pub spec fn holds(memory: [u8], layout: [Object?]) -> Bool {
  layout.size <= memory.size and is_spaced(layout) and every address, cell in layout {
    if cell is some(object) { is_at(memory, address, object) }
  }
}

// This is `is_at`, in terms of the loads that code makes.
pub spec fn reads_as(memory: [u8], address: Int, object: Object) -> Bool {
  start = address + 8 + 8 * object.fields.size
  0 <= address <= memory.size - object.size()
    and describes(Header { bits: memory.load_le64(address) }, object)
    and (every index, field in object.fields {
      memory.load_le64(address + 8 + 8 * index) == field.bits
    })
    and memory[start..start + object.bytes.size] == object.bytes
    and every at in start + object.bytes.size..address + object.size() { memory[at] == 0 }
}

pub proof fn read_back(memory: [u8], address: Int, object: Object) {
  require is_at(memory, address, object)
  claim reads_as(memory, address, object)
}

pub proof fn append(before: [u8], after: [u8], layout: [Object?], object: Object) {
  require holds(before, layout), is_at(after, layout.size, object)
  require after[..layout.size] == before[..layout.size]
  claim holds(after, layout + cells_of(object))
}

// `after` is `before` with a word stored in one field.
pub proof fn change_field(
  before: [u8],
  after: [u8],
  layout: [Object?],
  address: Int,
  index: Int,
  word: Word,
) {
  spec at = address + 8 + 8 * index

  require holds(before, layout),
    object_at(layout, address) is some(object) and 0 <= index < object.fields.size
  require after.size == before.size, after.load_le64(at) == word.bits
  require after[..at] == before[..at], after[at + 8..] == before[at + 8..]

  claim holds(after, with_field(layout, address, index, word))
}

pub spec fn with_field(layout: [Object?], address: Int, index: Int, word: Word) -> [Object?] {
  object = object_at(layout, address) else return layout
  if not 0 <= index < object.fields.size { return layout }
  layout.with_item_at(address, object.with_field(index, word))
}

// The word is an integer, one of these objects, or an object of an image in one of these slots.
pub spec fn covers(layout: [Object?], slots: [u32], word: Word) -> Bool {
  has_target(layout, word) and (not word.is_sealed() or slots.has(word.slot()))
}

// These objects point only to each other, and into the images in these slots.
pub spec fn is_self_contained(layout: [Object?], slots: [u32]) -> Bool {
  is_spaced(layout) and every cell in layout {
    if cell is some(object) {
      every field in object.fields { covers(layout, slots, field) }
    }
  }
}

pub spec type Target = object(Int) | image(u32)

pub spec fn points_at(word: Word, target: Target) -> Bool {
  match target {
    :object(address) => word.is_working() and word.address() == address
    :image(slot) => word.is_sealed() and word.slot() == slot
  }
}

// A root points at the target, or else an object below `limit` does.
pub spec fn is_referred_to(target: Target, layout: [Object?], limit: Int, roots: [Word]) -> Bool {
  (any root in roots { points_at(root, target) }) or any address in 0..limit {
    object_at(layout, address) is some(object)
      and any field in object.fields { points_at(field, target) }
  }
}

// The roots reach every object, since each has a parent below it unless a root holds it. And each
// of these slots is really pointed into.
pub spec fn has_no_garbage(layout: [Object?], slots: [u32], roots: [Word]) -> Bool {
  opaque

  (every address, cell in layout {
    cell is none or is_referred_to(:object(address), layout, address, roots)
  }) and every slot in slots { is_referred_to(:image(slot), layout, layout.size, roots) }
}

pub proof fn more_roots(layout: [Object?], slots: [u32], roots: [Word], more: [Word]) {
  require has_no_garbage(layout, slots, roots), every root in roots { more.has(root) }
  claim has_no_garbage(layout, slots, more)
}
