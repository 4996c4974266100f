// A garbage-collected heap whose finished parts are sealed into read-only images.

pub module

part proofs/layered_heap

import splitmix
import ./core/attachments { Attachment, Attachments }
import ./core/audit
import ./core/collector { Collector }
import ./core/contents { Contents }
import ./core/format { Field, Import }
import ./core/layout { Object }
import ./core/loading
import ./core/old_library
import ./core/parts { NamedTerm }
import ./core/sealing { NamedWord }
import ./core/space { Space }
import ./core/stepping { Progress }
import ./core/terms { Term, World }
import ./core/updating { Outcome }
import ./core/word { Address, Word }
import ./core/writer

// An integer that a field can hold directly, from -2^30 to 2^30 - 1. Keep larger ones in bytes.
pub type Small = word.Small

// The most fields, and the most bytes, that one object can have.
pub const max_fields = space.max_fields
pub const max_bytes = space.max_bytes

// The most bytes that an image can have, which is one less than 4 GiB.
pub const max_image_size = format.max_image_size

// A heap that's smaller than this isn't worth collecting.
const first_collection_size = 4 << 20

// A small integer, or a reference to an object. `==` says whether two references are to the same
// object.
//
// A collection moves the working objects, so references to them expire. To keep one across a
// collection, give it a Root. A reference to a sealed object lasts until its image is detached.
// Using an expired reference, or another session's, panics, and never reads some other object.
pub type Value { word: Word, era: Int }

pub Value is Equal

pub fn Value.of_int(n: Small) -> Value {
  claim result.to_int() == n

  Value { word: Word.of_int(n), era: 0 }
}

// Returns none if this is an object.
pub fn Value.to_int(self) -> Small? {
  if @word.is_int() { @word.int() } else { none }
}

// Says whether this refers to an object in an image, which can't be changed.
pub fn Value.is_sealed(self) -> Bool { @word.is_sealed() }

// Keeps a value alive until it's passed to `release`. If it's dropped instead, the value stays.
pub unique type Root {
  // This is the session's id plus an index, so that a long list of roots takes little of the cache.
  key: Int,
}

// What one collection did. The numbers are of the working heap, and `detached` has images' names.
pub data Collection {
  objects_kept: Size,
  bytes_kept: Size,
  bytes_freed: Size,
  detached: List<Text>,
}

// A module's exports and all that they reach, in a form that never changes. Copies of an Image
// share its bytes.
pub type Image { contents: Frozen<Contents> }

pub type LoadError = contents.LoadError

// Takes over bytes that came from `Image.bytes`. It hashes them, on all cores, and refuses them if
// they've changed. It doesn't decode, copy or relocate any object.
pub fn Image.load(take bytes: List<u8>) -> Image fails LoadError {
  claim never panics
  claim if succeeds { result.bytes() == old bytes }

  // What's accepted ends in the digest of all the rest, and that's the digest that importers check.
  claim if succeeds { format.has_signature(bytes) and format.is_intact(bytes) }
  claim if succeeds {
    result.digest() == format.expected_digest(bytes[..bytes.size - 32])
  }

  // Whatever follows FORMAT.md is accepted, with the name and the imports that were written.
  claim every name: Text {
    every imports: List<Import> {
      if format.is_image_of(bytes, name, imports) {
        succeeds and result.name() == name and result.contents.imports == imports
      }
    }
  }

  // So loading a sealed image's bytes gives the same image again.
  claim every saved: Image {
    if saved.is_well_formed() and saved.bytes() == bytes { succeeds and identical(result, saved) }
  }

  Image { contents: Frozen.of(Contents.load(bytes)) }
}

// Returns the whole image, ready to be saved.
pub fn Image.bytes(self) -> [u8] { @contents.bytes }

pub fn Image.name(self) -> Str { @contents.name }

// Returns the hash that identifies this version of the module.
pub fn Image.digest(self) -> [u8; 32] { @contents.digest }

pub fn Image.object_count(self) -> Size { @contents.object_count }

// Returns the names of the images that this one points into.
pub fn Image.imports(self) -> List<Text> { @contents.imports.map(imported => imported.name) }

// Returns the names of the exports, in byte order.
pub fn Image.export_names(self) -> List<Text> {
  List.filled_by(@contents.export_count(), index => @contents.export_text(index))
}

// What an update says about an old module. It gets the first of these that applies.
pub type Verdict =
  // These imports have no current version.
  | waiting(imports: List<Text>)
  // Each import's current version is the one that it was sealed against.
  | unchanged
  // Some of its links into these imports can't be carried over.
  | recheck(imports: List<Text>)
  // This is its new image, with every link carried over.
  | relinked(image: Image)

pub type UpdateError = updating.UpdateError

// Works out what some new versions of modules mean for the rest of a library. It returns a verdict
// for each old module that wasn't replaced. Those, and the names in each, are in byte order.
//
// A module's current version is its new one, or else its unchanged or relinked image. Each new
// version has to have been sealed against the current versions of its imports.
pub fn update(library: [Image], new_versions: [Image]) -> Map<Text, Verdict> fails UpdateError {
  claim if succeeds {
    result.keys().strictly_sorted((a, b) => a < b) and every name: Text {
      result.has(name) == (has_module(library, name) and not has_module(new_versions, name))
    }
  }

  // Relinking changes no object, export or name, and `Image.load` will take the bytes back.
  claim if succeeds {
    every image in library {
      if result.get(image.name()) is some(:relinked(relinked)) and image.is_well_formed() {
        relinked.is_well_formed() and old_library.is_relinked(image.contents, relinked.contents)
      }
    }
  }

  // One session can hold all the current versions. By the claims on Attachments, each of those was
  // then sealed against the others.
  claim if succeeds {
    any full: Attachments {
      (every image in new_versions { full.version_of(image.name()) == image.digest() })
        and every image in library {
          (if result.get(image.name()) is some(:unchanged) {
            full.version_of(image.name()) == image.digest()
          })
            and if result.get(image.name()) is some(:relinked(relinked)) {
              full.version_of(relinked.name()) == relinked.digest()
            }
        }
    }
  }

  outcome = updating.update(contents_of(library), contents_of(new_versions))
  verdicts_of(outcome, outcome.statuses.keys())
}

// An update that stays open, so that it can take more new versions, one at a time.
pub type Update { progress: Progress }

// Opens an update. Its verdicts, or its refusal, are those that `update` gives.
pub fn Update.new(library: [Image], new_versions: [Image]) -> Update fails UpdateError {
  claim if succeeds {
    every image in new_versions { result.version_of(image.name()) == image.digest() }
  }

  claim if succeeds {
    every name: Text {
      (result.verdict_of(name) is not none)
        == (has_module(library, name) and not has_module(new_versions, name))
    }
  }

  claim if succeeds and every image in library { image.is_well_formed() } { result.is_sound() }

  Update { progress: Progress(contents_of(library), contents_of(new_versions)) }
}

// Returns the verdict of each old module that hasn't been replaced so far, in byte order.
pub fn Update.verdicts(self) -> Map<Text, Verdict> {
  claim result.keys().strictly_sorted((a, b) => a < b)
  claim every name: Text { result.get(name) == @verdict_of(name) }

  verdicts_of(@progress.outcome, @progress.outcome.statuses.keys().sorted())
}

// Makes this image its module's current version, whether that's an old module or a wholly new one.
// It returns the other modules' verdicts that this changed, in byte order. A module that was
// waiting and still is isn't among them, but `verdicts` says what it's waiting for now.
//
// It fails with `not_current`, and changes nothing, if the image wasn't sealed against the current
// versions of its imports, or if an earlier new version depends on the one that it would replace.
pub fn Update.hand_in(edit self, image: Image) -> Map<Text, Verdict> fails UpdateError {
  claim if fails { identical(self, old self) }
  claim if succeeds {
    (every needed in image.contents.imports { (old self).version_of(needed.name) == needed.digest })
      and @version_of(image.name()) == image.digest()
      and @verdict_of(image.name()) is none
  }

  // A caller who only looks at what the steps return just misses what a module is still waiting
  // for.
  claim if succeeds {
    result.keys().strictly_sorted((a, b) => a < b) and every name: Text {
      (before, after) = ((old self).verdict_of(name), @verdict_of(name))
      is_still_waiting = before is some(:waiting(_)) and after is some(:waiting(_))
      result.get(name) == if after == before or is_still_waiting { none } else { after }
    }
  }

  // No other module gains or loses a verdict, and no other new version stops being current.
  claim every name: Text {
    name == image.name() or (@verdict_of(name) is none) == ((old self).verdict_of(name) is none)
  }

  claim every name: Text {
    if name != image.name()
        and @verdict_of(name) is none
        and (old self).version_of(name) is some(digest) {
      @version_of(name) == digest
    }
  }

  claim if (old self).is_sound() { @is_sound() }

  changed = @progress.hand_in(image.contents)
  verdicts_of(@progress.outcome, changed)
}

fn verdicts_of(outcome: Outcome, modules: [Text]) -> Map<Text, Verdict> {
  proved require modules.strictly_sorted((a, b) => a < b)
  claim result.keys() == modules
    and every name, verdict in result { identical(verdict_in(outcome, name), some(verdict)) }

  var verdicts = Map<Text, Verdict>()
  for at, name in modules {
    invariant verdicts.keys() == modules[..at]

    verdicts[name] = match outcome.statuses[name] {
      :waiting => :waiting(outcome.awaited_by(outcome.library.image_of(name)))
      :unchanged => :unchanged
      :recheck(imports) => :recheck(imports)
      :relinked(contents) => :relinked(Image { contents })
    }
  }

  verdicts
}

fn contents_of(images: [Image]) -> List<Frozen<Contents>> {
  claim every name: Text {
    updating.has_module(result, name) == has_module(images, name)
  }

  claim result.size == images.size
    and every at, image in images { identical(result[at], image.contents) }

  images.map(image => image.contents)
}

// Keeps an image attached until it's passed to `close`. If it's dropped instead, the image stays.
pub unique type Module { slot: u32, session_id: Int }

pub type AttachError = attachments.AttachError

pub type Malformed = audit.Malformed

pub type SealError = too_large(max_size: Size) | imports_itself(module: Text)

pub SealError is Shown {
  fn text(self) -> Text {
    match self {
      :too_large(max_size) => "the image would be larger than max_size, which is {max_size} bytes"
      :imports_itself(module) => "{module} would depend on an image that has its own name"
    }
  }
}

// A working heap, and the images that are attached to it.
//
// Each object has a kind, which is yours to define, some fields and some bytes.
//
// It can't be copied, since the copy would take the original's references for its own.
pub unique type Session {
  // Eras, serial numbers and roots' keys count up from this. Two sessions' ids are far apart, so
  // the test that a reference hasn't expired, or that a root exists, also tells whose it is.
  id: Int,
  space: Space = Space(),
  attached: Attachments,
  collector: Collector = Collector(),
  // This counts the collections. A reference to a working object has the era that it was made in.
  // One to a sealed object has its attachment's serial number instead.
  era: Int,
  next_collection_size: Size = first_collection_size,
}
  // What's claimed about working objects is for a sound session. A new one is sound, and each call
  // keeps it so if it's given values and roots that came from that session.
  claim every pub method except [allocate, set_field, root, set, release] {
    if (old self).is_sound() { @is_sound() }
  }
  claim every pub method except [allocate, set_field, collect] { identical(@space, old @space) }
  claim every pub method except [root, set, release, collect] {
    every root: Root { @held_by(root) == (old self).held_by(root) }
  }
  claim every pub method {
    every value: Value {
      if (old self).gave(value) { @gave(value) }
    }
  }
  // Only a collection ends a reference, and one that has ended never comes to mean another object.
  claim every pub method except [collect] {
    every value: Value {
      if (old self).is_live(value) { @is_live(value) }
    }
  }
  claim every pub method {
    every value: Value {
      (if (old self).is_live(value) { @is_live(value) or @has_expired(value) })
        and if (old self).has_expired(value) { @has_expired(value) }
    }
  }
  // No call replaces an attached image, and only a collection detaches one.
  claim every pub method except [collect] { @attached.keeps_all_of(old @attached) }
  // A hold on an image is only taken by making a Module, and only given up by closing one.
  claim every pub method except [attach, attach_with_imports, close] {
    every slot: u32 { @attached.holds_on(slot) == (old @attached).holds_on(slot) }
  }

// The random number only tells this session from others, and affects no answer.
pub fn Session.new() -> Session uses Random.below {
  Session.numbered(Random.below(Int.max_value()))
}

// This is like `new`, for code that can't use Random, such as a parallel loop. Sessions that you
// give the same number can't tell their references, roots and modules apart.
pub fn Session.numbered(number: Int) -> Session {
  claim result.is_sound()

  id = Int(splitmix.mix(u64.wrap(number)) >> 2)
  Session { id, attached: Attachments(id), era: id }
}

// Makes an object in the working heap. It never collects, so no reference expires.
pub inline fn Session.allocate(
  edit self,
  kind: u8,
  fields: [Value] = [],
  bytes: [u8] = [],
) -> Value {
  require fields.size <= max_fields, bytes.size <= max_bytes
  claim @is_live(result) and every field in fields { (old self).is_live(field) }
  spec made = Object { kind, fields: fields.map(field => field.word), bytes }
  claim @space.objects == old @space.objects + layout.cells_of(made)
  claim if (old self).is_sound() and every field in fields { (old self).gave(field) } {
    @is_sound()
      and @gave(result)
      and @object_of(result) == made
      and (old self).object_of(result) is none
  }

  // So whatever is built from the bottom up has a term, which is the one that was meant.
  claim every value: Value {
    (old self).term_of(value) is none or @term_of(value) == (old self).term_of(value)
  }

  claim if (old self).is_sound()
      and every field in fields { (old self).term_of(field) is not none } {
    @term_of(result) == :node(kind, (old self).world().terms_of(made.fields), bytes)
  }

  for field in fields { @check_live(field) }
  address = @space.allocate(kind, fields.size, bytes, index => fields[index].word)
  proof { (old self).world().keeps_terms(@world()) }
  proof if (old self).is_sound()
      and every field in fields { (old self).term_of(field) is not none } {
    (old self).world().add_object(@world(), Word.of_working(address), made)
  }

  Value { word: Word.of_working(address), era: @era }
}

pub inline fn Session.kind(self, object: Value) -> u8 {
  claim @can_read(object)
  claim if @is_sound() and @object_of(object) is some(found) { result == found.kind }
  claim every term: Term {
    if @reads_as(object, term) and term is :node(kind, _, _) { result == kind }
  }

  if object.word.is_working() { return @space.header(@address_of(object)).kind() }
  @home_of(object).contents.kind(object.word.offset())
}

pub inline fn Session.field_count(self, object: Value) -> Size {
  claim @can_read(object)
  claim if @is_sound() and @object_of(object) is some(found) { result == found.fields.size }
  claim every term: Term {
    if @reads_as(object, term) and term is :node(_, children, _) { result == children.size }
  }

  if object.word.is_working() { return @space.header(@address_of(object)).field_count() }
  @home_of(object).contents.shape(object.word.offset()).field_count
}

// It panics if the object has no such field.
pub inline fn Session.field(self, object: Value, index: Int) -> Value {
  claim @can_read(object) and @is_live(result)
  claim if object.is_sealed() { not result.word.is_working() }
  claim if @is_sound() and @object_of(object) is some(found) {
    found.fields.get(index) == result.word
  }

  claim if @is_sound() and @gave(object) { @gave(result) }
  claim every term: Term {
    if @reads_as(object, term) and term is :node(_, children, _) {
      children.get(index) is some(child) and @reads_as(result, child)
    }
  }

  word = object.word
  if word.is_working() { return @value_of(@space.field(@address_of(object), index)) }
  image = @home_of(object)
  shape = image.contents.shape(word.offset())
  field = image.contents.field(shape, index)
  if index + 1 < shape.field_count { @attached.prefetch_field(image, shape, index + 1) }
  target = image.resolve(word.slot(), field)
  if field.is_local() { return Value { word: target, era: object.era } }
  if field.is_int() { return Value { word: target, era: 0 } }

  // Links are numbered in the order of a walk, so a reader often wants the next ones soon.
  value = @enter_image(target)
  @attached.prefetch_links(image, field.link_index() + 1, 2)
  value
}

// Returns the object's bytes in place, without copying them.
pub inline fn Session.bytes(self, object: Value) -> [u8] {
  claim @can_read(object)
  claim if @is_sound() and @object_of(object) is some(found) { result == found.bytes }
  claim every term: Term {
    if @reads_as(object, term) and term is :node(_, _, bytes) { result == bytes }
  }

  if object.word.is_working() { return @space.bytes(@address_of(object)) }
  image = @home_of(object).contents
  image.object_bytes(image.shape(object.word.offset()))
}

// Changes a working object. It panics if the object is sealed, or has no such field.
pub fn Session.set_field(edit self, object: Value, index: Int, value: Value) {
  claim object.word.is_working() and (old self).is_live(object) and (old self).is_live(value)
  claim identical(@attached, old @attached)
  claim @space.objects
    == layout.with_field(old @space.objects, object.word.address(), index, value.word)
  claim if (old self).is_sound() and (old self).gave(object) and (old self).gave(value) {
    @is_sound()
  }

  if not object.word.is_working() {
    _ = @home_of(object)
    panic("a sealed object can't be changed")
  }

  address = @address_of(object)
  @check_live(value)
  @space.set_field(address, index, value.word)
  @collector.note_change(address)
}

// Returns false for a reference that has expired, or is another session's. Each call claims that
// the values it was given were live, which means that it doesn't return if one wasn't.
pub fn Session.is_live(self, value: Value) -> Bool {
  if value.word.is_working() { return value.era == @era }
  value.word.is_int() or @attached.has(value.word.slot(), value.era)
}

pub fn Session.root(edit self, value: Value) -> Root {
  claim (old self).is_live(value)
  claim if (old self).is_sound() and (old self).gave(value) {
    @is_sound() and @held_by(result) == value.word and (old self).held_by(result) is none
  }

  claim @keeps_other_roots(old self, result)

  @check_live(value)
  Root { key: @id + @collector.add_root(value.word) }
}

// Returns a fresh reference to what the root holds.
pub fn Session.get(self, root: Root) -> Value {
  claim @owns(root)
  claim if @is_sound() and @held_by(root) is some(word) {
    result.word == word and @gave(result) and @is_live(result)
  }

  word = @collector.root(@index_of(root))

  // A new term is likely to be in the cache already.
  if word.is_working() and word.address() < @space.survivors_end {
    @space.prefetch_term(word.address())
  }

  @value_of(word)
}

pub fn Session.set(edit self, root: Root, value: Value) {
  claim (old self).is_live(value)
  claim @owns(root) and @keeps_other_roots(old self, root)
  claim if (old self).is_sound()
      and (old self).gave(value)
      and (old self).held_by(root) is not none {
    @is_sound() and @held_by(root) == value.word
  }

  @check_live(value)
  @collector.set_root(@index_of(root), value.word)
}

pub fn Session.release(edit self, take root: Root) {
  claim @owns(root) and @keeps_other_roots(old self, root)
  claim if (old self).is_sound() and (old self).held_by(root) is not none { @is_sound() }
  claim @held_by(root) is none

  @collector.release_root(@index_of(root))
}

// Returns the number of bytes in the working heap, garbage included.
pub fn Session.working_bytes(self) -> Size { @space.size() }

// Says whether the working heap has grown enough to be worth collecting. If you collect only then,
// collecting costs a constant amount for each byte allocated.
pub fn Session.is_collection_due(self) -> Bool { @space.size() >= @next_collection_size }

// Frees the working objects that no root reaches, and detaches the images that nothing needs. An
// image is needed if a Module holds it, if a root or a surviving working object points into it, or
// if an image that's needed imports it. No sealed object is visited.
pub fn Session.collect(edit self) -> ignorable Collection {
  // Whichever fields are followed from a root, they lead to the same kinds, bytes, integers and
  // sealed objects as before. Two paths meet if they did before, and only then.
  claim if (old self).is_sound() {
    every root: Root {
      if (old self).held_by(root) is some(before) {
        @held_by(root) is some(after) and @collector.last_trace().becomes(before, after)
      }
    }
  }

  claim if (old self).is_sound() {
    @collector.last_trace().is_whole(old @space.objects, @space.objects)
  }

  claim every root: Root {
    (@held_by(root) is none) == ((old self).held_by(root) is none)
  }

  // All the rest is freed, and an image only counts as pointed into if it really is.
  claim if (old self).is_sound() {
    layout.has_no_garbage(@space.objects, @collector.last_trace().slots, @collector.words())
      and every slot: u32 {
        @collector.last_trace().slots.has(slot) == (@collector.is_pointed_into().get(slot) == true)
      }
  }

  // An image that a root or a survivor points into stays.
  claim if (old self).is_sound() {
    every slot in @collector.last_trace().slots {
      identical(@attached.in_slot(slot), (old @attached).in_slot(slot))
    }
  }

  claim (old @attached).keeps_all_of(@attached)
  claim every slot: u32 {
    if (old @attached).in_slot(slot) is not none {
      (@attached.in_slot(slot) is not none)
        == @attached.is_needed(slot, @collector.is_pointed_into())
    }
  }

  size_before = @space.size()
  objects_kept = @collector.collect(edit @space, @attached.slot_count())
  detached = @attached.detach_unneeded(@collector.is_pointed_into())
  bytes_kept = @space.size()
  @era += 1

  // Each collection also looks at every root and every slot, so the next waits for those too.
  overhead = 8 * (@collector.root_count() + @attached.slot_count())
  @next_collection_size = max(2 * bytes_kept + overhead, first_collection_size)
  if @space.trim_if_oversized(@next_collection_size) { @collector.trim() }
  Collection { objects_kept, bytes_kept, bytes_freed: size_before - bytes_kept, detached }
}

// Copies what the exports reach into a new image, and stores equal objects once. A sealed object
// isn't copied: the image gets a link to it, and imports the image that it's in. The session is
// left as it was.
pub fn Session.seal(
  self,
  name: Str,
  exports: Map<Text, Value>,
  max_size: Size = max_image_size,
) -> Image fails SealError {
  require max_size <= max_image_size
  claim every _, value in exports { @is_live(value) }

  // If the exports reach no cycle, then the bytes depend only on the names and the terms.
  claim if succeeds and @is_sound() and @has_terms(exports) {
    parts.for_exports(name, @named_terms(exports)).are_in(result.bytes())
  }

  // And `lookup` will find those terms in them.
  claim if succeeds and @is_sound() and @has_terms(exports) {
    result.contents.has_exports(@named_terms(exports))
  }

  // `Image.load` will take the bytes back, cycles or not.
  claim if succeeds { result.name() == name and result.is_well_formed() }

  for _, value in exports { @check_live(value) }
  words = in_name_order(exports)
  prove sealing.terms_of(words, @world()) == @named_terms(exports)
  bytes = sealing.seal(@space, @attached, name, words, max_size) catch e {
    match e {
      writer.TooLarge(_) => fail :too_large(max_size)
      sealing.ImportsItself(_) => fail :imports_itself(name)
    }
  }

  sealed = Contents.of_hashed(bytes) catch e { panic("a new image has to load, but {e}") }
  proof if @is_sound() and @has_terms(exports) { sealed.read_back(@named_terms(exports)) }
  Image { contents: Frozen.of(sealed) }
}

fn in_name_order(exports: Map<Text, Value>) -> List<NamedWord> {
  claim result.map(entry => entry.name) == names_of(exports)
  claim every entry in result {
    exports.get(entry.name) is some(value) and value.word == entry.word
  }

  var words = List<NamedWord>()
  for name, value in exports { words.push(NamedWord { name, word: value.word }) }
  prove words.map(entry => entry.name) == exports.keys()
  words.sort_by(entry => entry.name)
  proof same_members_sorted(words.map(entry => entry.name), names_of(exports), (a, b) => a < b)
  words
}

// Makes an image's exports available. Its imports have to be attached already, exactly as they were
// when it was sealed. The time that this takes depends only on how many imports it has.
pub fn Session.attach(edit self, image: Image) -> Module fails AttachError {
  claim succeeds == (old @attached).can_attach(image.contents)
  claim if fails { identical(self, old self) } else { @version_of(image.name()) == image.digest() }
  claim if succeeds { @holds_one_more(old self, result, image) }

  Module { slot: @attached.attach(image.contents), session_id: @id }
}

// Attaches an image, along with all that it depends on. It calls `find` once with the name of each
// of those that isn't attached yet. If any is missing or has changed, it attaches nothing.
//
// An attached version is used ahead of any that `find` has, even once it's closed.
pub fn Session.attach_with_imports<E>(
  edit self,
  image: Image,
  find: fn(Str) -> Image? fails E,
) -> Module fails E | AttachError {
  claim if fails { identical(self, old self) } else { @holds_one_more(old self, result, image) }

  // By the claims on Attachments, the imports' own imports are then right too.
  claim if succeeds {
    @version_of(image.name()) == image.digest()
      and every needed in image.contents.imports { @version_of(needed.name) == needed.digest }
  }

  // It succeeds if the images that are attached and those that `find` has could all be in a
  // session.
  claim every full: Attachments {
    if full.has_image(image.contents) and every name: Text {
      if full.named(name) is some(known) {
        if (old self).version_of(name) is some(digest) {
          digest == known.contents.digest
        } else {
          find(name) returns some(found) and identical(found.contents, known.contents)
        }
      }
    } {
      succeeds
    }
  }

  absent = loading.absent_imports(@attached, image.contents, name => (try find(name)).contents)
  loading.attach_all(edit @attached, absent)
  @attach(image)
}

// Gives up a hold on an image. The next collection detaches it, unless something else needs it.
pub fn Session.close(edit self, take module: Module) {
  claim module.session_id == @id
  claim every slot: u32 {
    @attached.holds_on(slot)
      == (old @attached).holds_on(slot) - if slot == module.slot { 1 } else { 0 }
  }

  @attached.let_go(@slot_of(module))
}

// Returns the names of the attached images, in byte order.
pub fn Session.attached_names(self) -> List<Text> { @attached.names() }

// Returns the digest of the attached image that has this name.
pub fn Session.version_of(self, name: Str) -> [u8; 32]? { @attached.version_of(name) }

// Finds an export, by a binary search.
pub fn Session.lookup(self, module: Module, name: Str) -> Value? {
  claim module.session_id == @id
  claim if result is some(value) { not value.word.is_working() and @is_live(value) }
  claim every exports: List<NamedTerm> {
    if @attached.in_slot(module.slot) is some(home) and home.contents.has_exports(exports) {
      if result is some(value) {
        any entry in exports { entry.name == name and @reads_as(value, entry.term) }
      } else {
        every entry in exports { entry.name != name }
      }
    }
  }

  slot = @slot_of(module)
  image = @attached.at(slot)
  @value_of(image.resolve(slot, try image.contents.find_export(name)))
}

// Checks every object and link of every attached image. Call it before you read images whose maker
// you don't trust, since anyone can put a correct digest on nonsense, and reading that may panic.
pub fn Session.audit(self) fails Malformed { audit.audit(@attached) }

const expired = "this reference is another session's, or expired in a collection for want of a Root"

inline fn Session.index_of(self, root: Root) -> Size {
  index = root.key - @id
  if not 0 <= index < @collector.root_count() { panic("this root is another session's") }
  index
}

inline fn Session.slot_of(self, module: Module) -> u32 {
  if module.session_id != @id { panic("this module is another session's") }
  module.slot
}

fn Session.check_live(self, value: Value) {
  if not @is_live(value) { panic(expired) }
}

// Checks a reference to a working object, and returns its address.
inline fn Session.address_of(self, object: Value) -> Address {
  if object.era != @era { panic(expired) }
  object.word.address()
}

// Checks a value that isn't a working object, and returns the image that it points into.
inline fn Session.home_of(self, object: Value) -> read Attachment {
  if object.word.is_int() { panic("this value is an integer, and not an object") }
  if not @attached.has(object.word.slot(), object.era) { panic(expired) }
  @attached.at(object.word.slot())
}

inline fn Session.value_of(self, word: Word) -> Value {
  if word.is_working() { return Value { word, era: @era } }
  if word.is_int() { Value { word, era: 0 } } else { @enter_image(word) }
}

// Makes a reference to a sealed object that was reached from outside its image, and so is unlikely
// to be in the cache.
inline fn Session.enter_image(self, word: Word) -> Value {
  image = @attached.at(word.slot())
  image.contents.prefetch_term(word.offset())
  Value { word, era: image.serial }
}
