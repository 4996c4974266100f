// Images, and the two ways to get one: sealing some exports, and loading saved bytes.
part of layered_heap

// The most bytes that an image can have, which is one less than 4 GiB.
pub const max_image_size = format.max_image_size

// A module's exports and all that they reach, in a form that never changes. Copies of an Image
// share its bytes.
pub type Image { contents: Frozen<Contents> }

// Takes over bytes that came from `Image.bytes`. It hashes them, on all cores, and refuses them if
// they've changed. It doesn't decode, copy or relocate any object.
pub fn Image.load(take bytes: List<u8>) -> Image fails LoadError {
  claim never panics
  claim if succeeds { result.bytes() == old bytes }

  // What's accepted ends in the digest of all the rest, and that's the digest that importers check.
  claim if succeeds { format.has_signature(bytes) and format.is_intact(bytes) }
  claim if succeeds {
    result.digest() == format.expected_digest(bytes[..bytes.size - 32])
  }

  // Whatever follows FORMAT.md is accepted, with the name and the imports that were written.
  claim every name: Text {
    every imports: List<Import> {
      if format.is_image_of(bytes, name, imports) {
        succeeds and result.name() == name and result.contents.imports == imports
      }
    }
  }

  // So loading a sealed image's bytes gives the same image again.
  claim every saved: Image {
    if saved.is_well_formed() and saved.bytes() == bytes { succeeds and identical(result, saved) }
  }

  Image { contents: Frozen.of(Contents.load(bytes)) }
}

// Returns the whole image, ready to be saved.
pub fn Image.bytes(self) -> [u8] { @contents.bytes }

pub fn Image.name(self) -> Str { @contents.name }

// Returns the hash that identifies this version of the module.
pub fn Image.digest(self) -> [u8; 32] { @contents.digest }

pub fn Image.object_count(self) -> Size { @contents.object_count }

// Returns the names of the images that this one points into.
pub fn Image.imports(self) -> List<Text> { @contents.imports.map(imported => imported.name) }

// Returns the names of the exports, in byte order.
pub fn Image.export_names(self) -> List<Text> {
  List.filled_by(@contents.export_count(), index => @contents.export_text(index))
}

pub type SealError = too_large(max_size: Size) | imports_itself(module: Text)

pub SealError is Shown {
  fn text(self) -> Text {
    match self {
      :too_large(max_size) => "the image would be larger than max_size, which is {max_size} bytes"
      :imports_itself(module) => "{module} would depend on an image that has its own name"
    }
  }
}

// Copies what the exports reach into a new image, and stores equal objects once. A sealed object
// isn't copied: the image gets a link to it, and imports the image that it's in. The session is
// left as it was.
pub fn Session.seal(
  self,
  name: Str,
  exports: Map<Text, Value>,
  max_size: Size = max_image_size,
) -> Image fails SealError {
  require max_size <= max_image_size
  claim every _, value in exports { @is_live(value) }

  // If the exports reach no cycle, then the bytes depend only on the names and the terms.
  claim if succeeds and @is_sound() and @has_terms(exports) {
    parts.for_exports(name, @named_terms(exports)).are_in(result.bytes())
  }

  // And `lookup` will find those terms in them.
  claim if succeeds and @is_sound() and @has_terms(exports) {
    result.contents.has_exports(@named_terms(exports))
  }

  // `Image.load` will take the bytes back, cycles or not.
  claim if succeeds { result.name() == name and result.is_well_formed() }

  for _, value in exports { @check_live(value) }
  words = in_name_order(exports)
  prove sealing.terms_of(words, @world()) == @named_terms(exports)
  bytes = sealing.seal(@space, @attached, name, words, max_size) catch e {
    match e {
      writer.TooLarge(_) => fail :too_large(max_size)
      sealing.ImportsItself(_) => fail :imports_itself(name)
    }
  }

  sealed = Contents.of_hashed(bytes) catch e { panic("a new image has to load, but {e}") }
  proof if @is_sound() and @has_terms(exports) { sealed.read_back(@named_terms(exports)) }
  Image { contents: Frozen.of(sealed) }
}

fn in_name_order(exports: Map<Text, Value>) -> List<NamedWord> {
  claim result.map(entry => entry.name) == names_of(exports)
  claim every entry in result {
    exports.get(entry.name) is some(value) and value.word == entry.word
  }

  var words = List<NamedWord>()
  for name, value in exports { words.push(NamedWord { name, word: value.word }) }
  prove words.map(entry => entry.name) == exports.keys()
  words.sort_by(entry => entry.name)
  proof same_members_sorted(words.map(entry => entry.name), names_of(exports), (a, b) => a < b)
  words
}
