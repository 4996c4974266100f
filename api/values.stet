// What a field, a root or an export holds, and how a session checks that a reference is live.
part of layered_heap

// A small integer, or a reference to an object. `==` says whether two references are to the same
// object.
//
// A collection moves the working objects, so references to them expire. To keep one across a
// collection, give it a Root. A reference to a sealed object lasts until its image is detached.
// Using an expired reference, or another session's, panics, and never reads some other object.
pub type Value { word: Word, era: Int }

pub Value is Equal

pub fn Value.of_int(n: Small) -> Value {
  claim result.to_int() == n

  Value { word: Word.of_int(n), era: 0 }
}

// Returns none if this is an object.
pub fn Value.to_int(self) -> Small? {
  if @word.is_int() { @word.int() } else { none }
}

// Says whether this refers to an object in an image, which can't be changed.
pub fn Value.is_sealed(self) -> Bool { @word.is_sealed() }

// Returns false for a reference that has expired, or is another session's. Each call claims that
// the values it was given were live, which means that it doesn't return if one wasn't.
pub fn Session.is_live(self, value: Value) -> Bool {
  if value.word.is_working() { return value.era == @era }
  value.word.is_int() or @attached.has(value.word.slot(), value.era)
}

const expired = "this reference is another session's, or expired in a collection for want of a Root"

fn Session.check_live(self, value: Value) {
  if not @is_live(value) { panic(expired) }
}

// Checks a reference to a working object, and returns its address.
inline fn Session.address_of(self, object: Value) -> Address {
  if object.era != @era { panic(expired) }
  object.word.address()
}

// Checks a value that isn't a working object, and returns the image that it points into.
inline fn Session.home_of(self, object: Value) -> read Attachment {
  if object.word.is_int() { panic("this value is an integer, and not an object") }
  if not @attached.has(object.word.slot(), object.era) { panic(expired) }
  @attached.at(object.word.slot())
}

inline fn Session.value_of(self, word: Word) -> Value {
  if word.is_working() { return Value { word, era: @era } }
  if word.is_int() { Value { word, era: 0 } } else { @enter_image(word) }
}

// Makes a reference to a sealed object that was reached from outside its image, and so is unlikely
// to be in the cache.
inline fn Session.enter_image(self, word: Word) -> Value {
  image = @attached.at(word.slot())
  image.contents.prefetch_term(word.offset())
  Value { word, era: image.serial }
}
