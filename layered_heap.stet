// A garbage-collected heap whose finished parts are sealed into read-only images.

pub module

import ./core/space { Space }
import ./core/word { Word }

// An integer that a field can hold directly, from -2^30 to 2^30 - 1. Keep larger ones in bytes.
pub type Small = word.Small

// The most fields, and the most bytes, that one object can have.
pub const max_fields = space.max_fields
pub const max_bytes = space.max_bytes

// A small integer, or a reference to an object. `==` says whether two references are to the same
// object. Use a reference only with the session that it came from.
pub type Value { word: Word }

pub Value is Equal

pub fn Value.of_int(n: Small) -> Value {
  claim result.to_int() == n

  Value { word: Word.of_int(n) }
}

// Returns none if this is an object.
pub fn Value.to_int(self) -> Small? {
  if @word.is_int() { @word.int() } else { none }
}

// A working heap. Each object has a kind, which is yours to define, some fields and some bytes.
pub type Session { space: Space }

pub fn Session.new() -> Session { Session { space: Space() } }

// Returns the number of bytes in the working heap, garbage included.
pub fn Session.working_bytes(self) -> Size { @space.size() }

// Makes an object in the working heap.
pub fn Session.allocate(edit self, kind: u8, fields: [Value] = [], bytes: [u8] = []) -> Value {
  require fields.size <= max_fields, bytes.size <= max_bytes

  address = @space.allocate(kind, fields.size, bytes, index => fields[index].word)
  Value { word: Word.of_working(address) }
}

pub fn Session.kind(self, object: Value) -> u8 { @space.header(address_of(object)).kind() }

pub fn Session.field_count(self, object: Value) -> Size {
  @space.header(address_of(object)).field_count()
}

// It panics if the object has no such field.
pub fn Session.field(self, object: Value, index: Int) -> Value {
  Value { word: @space.field(address_of(object), index) }
}

// Returns the object's bytes in place, without copying them.
pub fn Session.bytes(self, object: Value) -> [u8] { @space.bytes(address_of(object)) }

pub fn Session.set_field(edit self, object: Value, index: Int, value: Value) {
  @space.set_field(address_of(object), index, value.word)
}

fn address_of(object: Value) -> Size {
  if not object.word.is_working() { panic("this value is an integer, and not an object") }
  object.word.address()
}
