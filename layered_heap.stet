// A garbage-collected heap whose finished parts are sealed into read-only images.

pub module

import ./core/contents { Contents }
import ./core/format
import ./core/sealing { NamedWord }
import ./core/space { Space }
import ./core/word { Word }
import ./core/writer

// An integer that a field can hold directly, from -2^30 to 2^30 - 1. Keep larger ones in bytes.
pub type Small = word.Small

// The most fields, and the most bytes, that one object can have.
pub const max_fields = space.max_fields
pub const max_bytes = space.max_bytes

// The most bytes that an image can have, which is one less than 4 GiB.
pub const max_image_size = format.max_image_size

// A heap that's smaller than this isn't worth collecting.
const first_collection_size = 4 << 20

// A small integer, or a reference to an object. `==` says whether two references are to the same
// object. Use a reference only with the session that it came from.
//
// A collection moves the working objects, so references to them expire. Using one then panics, and
// never reads some other object. To keep an object across a collection, give it a Root.
pub type Value { word: Word, era: Int }

pub Value is Equal

pub fn Value.of_int(n: Small) -> Value {
  claim result.to_int() == n

  Value { word: Word.of_int(n), era: 0 }
}

// Returns none if this is an object.
pub fn Value.to_int(self) -> Small? {
  if @word.is_int() { @word.int() } else { none }
}

// Keeps a value alive until it's passed to `release`. If it's dropped instead, the value stays.
pub unique type Root { index: Size }

// What one collection did.
pub data Collection { objects_kept: Size, bytes_kept: Size, bytes_freed: Size }

// A module's exports and all that they reach, in a form that never changes. Copies of an Image
// share its bytes.
pub type Image { contents: Frozen<Contents> }

pub type LoadError = contents.LoadError

// Takes over bytes that came from `Image.bytes`. It hashes them, on all cores, and refuses them if
// they've changed. It doesn't decode, copy or relocate any object.
pub fn Image.load(take bytes: List<u8>) -> Image fails LoadError {
  Image { contents: Frozen.of(Contents.load(bytes)) }
}

// Returns the whole image, ready to be saved.
pub fn Image.bytes(self) -> [u8] { @contents.bytes }

pub fn Image.name(self) -> Str { @contents.name }

// Returns the hash that identifies this version of the module.
pub fn Image.digest(self) -> [u8; 32] { @contents.digest }

pub fn Image.object_count(self) -> Size { @contents.object_count }

pub type SealError = too_large(max_size: Size) | cyclic

pub SealError is Shown {
  fn text(self) -> Text {
    match self {
      :too_large(max_size) => "the image would be larger than max_size, which is {max_size} bytes"
      :cyclic => "the exports reach a cycle"
    }
  }
}

// A working heap. Each object has a kind, which is yours to define, some fields and some bytes.
pub type Session {
  space: Space,
  roots: List<Word> = [],
  vacant_roots: List<Size> = [],
  // This counts the collections. A reference to a working object is good for one era.
  era: Int = 0,
  next_collection_size: Size = first_collection_size,
}

pub fn Session.new() -> Session { Session { space: Space() } }

// Makes an object in the working heap. It never collects, so no reference expires.
pub fn Session.allocate(edit self, kind: u8, fields: [Value] = [], bytes: [u8] = []) -> Value {
  require fields.size <= max_fields, bytes.size <= max_bytes

  for field in fields { @check_live(field) }
  address = @space.allocate(kind, fields.size, bytes, index => fields[index].word)
  Value { word: Word.of_working(address), era: @era }
}

pub fn Session.kind(self, object: Value) -> u8 { @space.header(@address_of(object)).kind() }

pub fn Session.field_count(self, object: Value) -> Size {
  @space.header(@address_of(object)).field_count()
}

// It panics if the object has no such field.
pub fn Session.field(self, object: Value, index: Int) -> Value {
  @value_of(@space.field(@address_of(object), index))
}

// Returns the object's bytes in place, without copying them.
pub fn Session.bytes(self, object: Value) -> [u8] { @space.bytes(@address_of(object)) }

pub fn Session.set_field(edit self, object: Value, index: Int, value: Value) {
  @check_live(value)
  @space.set_field(@address_of(object), index, value.word)
}

// Returns false for a reference that has expired.
pub fn Session.is_live(self, value: Value) -> Bool { value.word.is_int() or value.era == @era }

pub fn Session.root(edit self, value: Value) -> Root {
  @check_live(value)
  if @vacant_roots.pop() is some(index) {
    @roots[index] = value.word
    return Root { index }
  }

  @roots.push(value.word)
  Root { index: @roots.size - 1 }
}

// Returns a fresh reference to what the root holds.
pub fn Session.get(self, root: Root) -> Value { @value_of(@roots[root.index]) }

pub fn Session.set(edit self, root: Root, value: Value) {
  @check_live(value)
  @roots[root.index] = value.word
}

pub fn Session.release(edit self, take root: Root) {
  @roots[root.index] = Word.of_int(0)
  @vacant_roots.push(root.index)
}

// Returns the number of bytes in the working heap, garbage included.
pub fn Session.working_bytes(self) -> Size { @space.size() }

// Says whether the working heap has doubled since the last collection. If you collect only then,
// collecting costs a constant amount for each byte allocated.
pub fn Session.is_collection_due(self) -> Bool { @space.size() >= @next_collection_size }

// Frees the working objects that no root reaches.
pub fn Session.collect(edit self) -> ignorable Collection {
  size_before = @space.size()
  objects_kept = @space.collect(edit @roots)
  bytes_kept = @space.size()
  @era += 1
  @next_collection_size = max(2 * bytes_kept, first_collection_size)
  Collection { objects_kept, bytes_kept, bytes_freed: size_before - bytes_kept }
}

// Copies what the exports reach into a new image, and stores equal objects once. The session is
// left as it was.
pub fn Session.seal(
  self,
  name: Str,
  exports: Map<Text, Value>,
  max_size: Size = max_image_size,
) -> Image fails SealError {
  require max_size <= max_image_size

  var words = List<NamedWord>()
  for export_name, value in exports {
    @check_live(value)
    words.push(NamedWord { name: export_name, word: value.word })
  }

  words.sort_by(entry => entry.name)
  bytes = sealing.seal(@space, name, words, max_size) catch e {
    match e {
      writer.TooLarge(_) => fail :too_large(max_size)
      sealing.Cyclic(_) => fail :cyclic
    }
  }

  Image.load(bytes) catch e { panic("a new image has to load, but {e}") }
}

fn Session.check_live(self, value: Value) {
  if not @is_live(value) {
    panic("this reference expired in a collection: keep it in a Root")
  }
}

fn Session.value_of(self, word: Word) -> Value {
  Value { word, era: if word.is_int() { 0 } else { @era } }
}

fn Session.address_of(self, object: Value) -> Size {
  @check_live(object)
  if not object.word.is_working() { panic("this value is an integer, and not an object") }
  object.word.address()
}
