// What a field, a root or an export holds.
part of layered_heap

// An integer that a field can hold directly, from -2^30 to 2^30 - 1. Keep larger ones in bytes.
pub type Small = word.Small

// A small integer, or a reference to an object. `==` says whether two references are to the same
// object.
//
// A collection moves the working objects, so references to them expire. To keep one across a
// collection, give it a Root. A reference to a sealed object lasts until its image is detached.
// Using an expired reference, or another session's, panics, and never reads some other object.
pub type Value { word: Word, era: Int }

pub Value is Equal

pub fn Value.of_int(n: Small) -> Value {
  claim result.to_int() == n

  Value { word: Word.of_int(n), era: 0 }
}

// Returns none if this is an object.
pub fn Value.to_int(self) -> Small? {
  if @word.is_int() { @word.int() } else { none }
}

// Says whether this refers to an object in an image, which can't be changed.
pub fn Value.is_sealed(self) -> Bool { @word.is_sealed() }
