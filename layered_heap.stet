// A garbage-collected heap whose finished parts are sealed into read-only images.

pub module

part api/values, api/images, api/updates
part proofs/layered_heap

import splitmix
import ./core/attachments { Attachment, Attachments }
import ./core/audit
import ./core/collector { Collector }
import ./core/contents { Contents }
import ./core/format { Field, Import }
import ./core/layout { Object }
import ./core/loading
import ./core/old_library
import ./core/parts { NamedTerm }
import ./core/sealing { NamedWord }
import ./core/space { Space }
import ./core/stepping { Progress }
import ./core/terms { Term, World }
import ./core/updating { Outcome }
import ./core/word { Address, Word }
import ./core/writer

// The most fields, and the most bytes, that one object can have.
pub const max_fields = space.max_fields
pub const max_bytes = space.max_bytes

// A heap that's smaller than this isn't worth collecting.
const first_collection_size = 4 << 20

// Keeps a value alive until it's passed to `release`. If it's dropped instead, the value stays.
pub unique type Root {
  // This is the session's id plus an index, so that a long list of roots takes little of the cache.
  key: Int,
}

// What one collection did. The numbers are of the working heap, and `detached` has images' names.
pub data Collection {
  objects_kept: Size,
  bytes_kept: Size,
  bytes_freed: Size,
  detached: List<Text>,
}

// Keeps an image attached until it's passed to `close`. If it's dropped instead, the image stays.
pub unique type Module { slot: u32, session_id: Int }

pub type AttachError = attachments.AttachError

pub type Malformed = audit.Malformed

// A working heap, and the images that are attached to it.
//
// Each object has a kind, which is yours to define, some fields and some bytes.
//
// It can't be copied, since the copy would take the original's references for its own.
pub unique type Session {
  // Eras, serial numbers and roots' keys count up from this. Two sessions' ids are far apart, so
  // the test that a reference hasn't expired, or that a root exists, also tells whose it is.
  id: Int,
  space: Space = Space(),
  attached: Attachments,
  collector: Collector = Collector(),
  // This counts the collections. A reference to a working object has the era that it was made in.
  // One to a sealed object has its attachment's serial number instead.
  era: Int,
  next_collection_size: Size = first_collection_size,
}
  // What's claimed about working objects is for a sound session. A new one is sound, and each call
  // keeps it so if it's given values and roots that came from that session.
  claim every pub method except [allocate, set_field, root, set, release] {
    if (old self).is_sound() { @is_sound() }
  }
  claim every pub method except [allocate, set_field, collect] { identical(@space, old @space) }
  claim every pub method except [root, set, release, collect] {
    every root: Root { @held_by(root) == (old self).held_by(root) }
  }
  claim every pub method {
    every value: Value {
      if (old self).gave(value) { @gave(value) }
    }
  }
  // Only a collection ends a reference, and one that has ended never comes to mean another object.
  claim every pub method except [collect] {
    every value: Value {
      if (old self).is_live(value) { @is_live(value) }
    }
  }
  claim every pub method {
    every value: Value {
      (if (old self).is_live(value) { @is_live(value) or @has_expired(value) })
        and if (old self).has_expired(value) { @has_expired(value) }
    }
  }
  // No call replaces an attached image, and only a collection detaches one.
  claim every pub method except [collect] { @attached.keeps_all_of(old @attached) }
  // A hold on an image is only taken by making a Module, and only given up by closing one.
  claim every pub method except [attach, attach_with_imports, close] {
    every slot: u32 { @attached.holds_on(slot) == (old @attached).holds_on(slot) }
  }

// The random number only tells this session from others, and affects no answer.
pub fn Session.new() -> Session uses Random.below {
  Session.numbered(Random.below(Int.max_value()))
}

// This is like `new`, for code that can't use Random, such as a parallel loop. Sessions that you
// give the same number can't tell their references, roots and modules apart.
pub fn Session.numbered(number: Int) -> Session {
  claim result.is_sound()

  id = Int(splitmix.mix(u64.wrap(number)) >> 2)
  Session { id, attached: Attachments(id), era: id }
}

// Makes an object in the working heap. It never collects, so no reference expires.
pub inline fn Session.allocate(
  edit self,
  kind: u8,
  fields: [Value] = [],
  bytes: [u8] = [],
) -> Value {
  require fields.size <= max_fields, bytes.size <= max_bytes
  claim @is_live(result) and every field in fields { (old self).is_live(field) }
  spec made = Object { kind, fields: fields.map(field => field.word), bytes }
  claim @space.objects == old @space.objects + layout.cells_of(made)
  claim if (old self).is_sound() and every field in fields { (old self).gave(field) } {
    @is_sound()
      and @gave(result)
      and @object_of(result) == made
      and (old self).object_of(result) is none
  }

  // So whatever is built from the bottom up has a term, which is the one that was meant.
  claim every value: Value {
    (old self).term_of(value) is none or @term_of(value) == (old self).term_of(value)
  }

  claim if (old self).is_sound()
      and every field in fields { (old self).term_of(field) is not none } {
    @term_of(result) == :node(kind, (old self).world().terms_of(made.fields), bytes)
  }

  for field in fields { @check_live(field) }
  address = @space.allocate(kind, fields.size, bytes, index => fields[index].word)
  proof { (old self).world().keeps_terms(@world()) }
  proof if (old self).is_sound()
      and every field in fields { (old self).term_of(field) is not none } {
    (old self).world().add_object(@world(), Word.of_working(address), made)
  }

  Value { word: Word.of_working(address), era: @era }
}

pub inline fn Session.kind(self, object: Value) -> u8 {
  claim @can_read(object)
  claim if @is_sound() and @object_of(object) is some(found) { result == found.kind }
  claim every term: Term {
    if @reads_as(object, term) and term is :node(kind, _, _) { result == kind }
  }

  if object.word.is_working() { return @space.header(@address_of(object)).kind() }
  @home_of(object).contents.kind(object.word.offset())
}

pub inline fn Session.field_count(self, object: Value) -> Size {
  claim @can_read(object)
  claim if @is_sound() and @object_of(object) is some(found) { result == found.fields.size }
  claim every term: Term {
    if @reads_as(object, term) and term is :node(_, children, _) { result == children.size }
  }

  if object.word.is_working() { return @space.header(@address_of(object)).field_count() }
  @home_of(object).contents.shape(object.word.offset()).field_count
}

// It panics if the object has no such field.
pub inline fn Session.field(self, object: Value, index: Int) -> Value {
  claim @can_read(object) and @is_live(result)
  claim if object.is_sealed() { not result.word.is_working() }
  claim if @is_sound() and @object_of(object) is some(found) {
    found.fields.get(index) == result.word
  }

  claim if @is_sound() and @gave(object) { @gave(result) }
  claim every term: Term {
    if @reads_as(object, term) and term is :node(_, children, _) {
      children.get(index) is some(child) and @reads_as(result, child)
    }
  }

  word = object.word
  if word.is_working() { return @value_of(@space.field(@address_of(object), index)) }
  image = @home_of(object)
  shape = image.contents.shape(word.offset())
  field = image.contents.field(shape, index)
  if index + 1 < shape.field_count { @attached.prefetch_field(image, shape, index + 1) }
  target = image.resolve(word.slot(), field)
  if field.is_local() { return Value { word: target, era: object.era } }
  if field.is_int() { return Value { word: target, era: 0 } }

  // Links are numbered in the order of a walk, so a reader often wants the next ones soon.
  value = @enter_image(target)
  @attached.prefetch_links(image, field.link_index() + 1, 2)
  value
}

// Returns the object's bytes in place, without copying them.
pub inline fn Session.bytes(self, object: Value) -> [u8] {
  claim @can_read(object)
  claim if @is_sound() and @object_of(object) is some(found) { result == found.bytes }
  claim every term: Term {
    if @reads_as(object, term) and term is :node(_, _, bytes) { result == bytes }
  }

  if object.word.is_working() { return @space.bytes(@address_of(object)) }
  image = @home_of(object).contents
  image.object_bytes(image.shape(object.word.offset()))
}

// Changes a working object. It panics if the object is sealed, or has no such field.
pub fn Session.set_field(edit self, object: Value, index: Int, value: Value) {
  claim object.word.is_working() and (old self).is_live(object) and (old self).is_live(value)
  claim identical(@attached, old @attached)
  claim @space.objects
    == layout.with_field(old @space.objects, object.word.address(), index, value.word)
  claim if (old self).is_sound() and (old self).gave(object) and (old self).gave(value) {
    @is_sound()
  }

  if not object.word.is_working() {
    _ = @home_of(object)
    panic("a sealed object can't be changed")
  }

  address = @address_of(object)
  @check_live(value)
  @space.set_field(address, index, value.word)
  @collector.note_change(address)
}

// Returns false for a reference that has expired, or is another session's. Each call claims that
// the values it was given were live, which means that it doesn't return if one wasn't.
pub fn Session.is_live(self, value: Value) -> Bool {
  if value.word.is_working() { return value.era == @era }
  value.word.is_int() or @attached.has(value.word.slot(), value.era)
}

pub fn Session.root(edit self, value: Value) -> Root {
  claim (old self).is_live(value)
  claim if (old self).is_sound() and (old self).gave(value) {
    @is_sound() and @held_by(result) == value.word and (old self).held_by(result) is none
  }

  claim @keeps_other_roots(old self, result)

  @check_live(value)
  Root { key: @id + @collector.add_root(value.word) }
}

// Returns a fresh reference to what the root holds.
pub fn Session.get(self, root: Root) -> Value {
  claim @owns(root)
  claim if @is_sound() and @held_by(root) is some(word) {
    result.word == word and @gave(result) and @is_live(result)
  }

  word = @collector.root(@index_of(root))

  // A new term is likely to be in the cache already.
  if word.is_working() and word.address() < @space.survivors_end {
    @space.prefetch_term(word.address())
  }

  @value_of(word)
}

pub fn Session.set(edit self, root: Root, value: Value) {
  claim (old self).is_live(value)
  claim @owns(root) and @keeps_other_roots(old self, root)
  claim if (old self).is_sound()
      and (old self).gave(value)
      and (old self).held_by(root) is not none {
    @is_sound() and @held_by(root) == value.word
  }

  @check_live(value)
  @collector.set_root(@index_of(root), value.word)
}

pub fn Session.release(edit self, take root: Root) {
  claim @owns(root) and @keeps_other_roots(old self, root)
  claim if (old self).is_sound() and (old self).held_by(root) is not none { @is_sound() }
  claim @held_by(root) is none

  @collector.release_root(@index_of(root))
}

// Returns the number of bytes in the working heap, garbage included.
pub fn Session.working_bytes(self) -> Size { @space.size() }

// Says whether the working heap has grown enough to be worth collecting. If you collect only then,
// collecting costs a constant amount for each byte allocated.
pub fn Session.is_collection_due(self) -> Bool { @space.size() >= @next_collection_size }

// Frees the working objects that no root reaches, and detaches the images that nothing needs. An
// image is needed if a Module holds it, if a root or a surviving working object points into it, or
// if an image that's needed imports it. No sealed object is visited.
pub fn Session.collect(edit self) -> ignorable Collection {
  // Whichever fields are followed from a root, they lead to the same kinds, bytes, integers and
  // sealed objects as before. Two paths meet if they did before, and only then.
  claim if (old self).is_sound() {
    every root: Root {
      if (old self).held_by(root) is some(before) {
        @held_by(root) is some(after) and @collector.last_trace().becomes(before, after)
      }
    }
  }

  claim if (old self).is_sound() {
    @collector.last_trace().is_whole(old @space.objects, @space.objects)
  }

  claim every root: Root {
    (@held_by(root) is none) == ((old self).held_by(root) is none)
  }

  // All the rest is freed, and an image only counts as pointed into if it really is.
  claim if (old self).is_sound() {
    layout.has_no_garbage(@space.objects, @collector.last_trace().slots, @collector.words())
      and every slot: u32 {
        @collector.last_trace().slots.has(slot) == (@collector.is_pointed_into().get(slot) == true)
      }
  }

  // An image that a root or a survivor points into stays.
  claim if (old self).is_sound() {
    every slot in @collector.last_trace().slots {
      identical(@attached.in_slot(slot), (old @attached).in_slot(slot))
    }
  }

  claim (old @attached).keeps_all_of(@attached)
  claim every slot: u32 {
    if (old @attached).in_slot(slot) is not none {
      (@attached.in_slot(slot) is not none)
        == @attached.is_needed(slot, @collector.is_pointed_into())
    }
  }

  size_before = @space.size()
  objects_kept = @collector.collect(edit @space, @attached.slot_count())
  detached = @attached.detach_unneeded(@collector.is_pointed_into())
  bytes_kept = @space.size()
  @era += 1

  // Each collection also looks at every root and every slot, so the next waits for those too.
  overhead = 8 * (@collector.root_count() + @attached.slot_count())
  @next_collection_size = max(2 * bytes_kept + overhead, first_collection_size)
  if @space.trim_if_oversized(@next_collection_size) { @collector.trim() }
  Collection { objects_kept, bytes_kept, bytes_freed: size_before - bytes_kept, detached }
}

// Makes an image's exports available. Its imports have to be attached already, exactly as they were
// when it was sealed. The time that this takes depends only on how many imports it has.
pub fn Session.attach(edit self, image: Image) -> Module fails AttachError {
  claim succeeds == (old @attached).can_attach(image.contents)
  claim if fails { identical(self, old self) } else { @version_of(image.name()) == image.digest() }
  claim if succeeds { @holds_one_more(old self, result, image) }

  Module { slot: @attached.attach(image.contents), session_id: @id }
}

// Attaches an image, along with all that it depends on. It calls `find` once with the name of each
// of those that isn't attached yet. If any is missing or has changed, it attaches nothing.
//
// An attached version is used ahead of any that `find` has, even once it's closed.
pub fn Session.attach_with_imports<E>(
  edit self,
  image: Image,
  find: fn(Str) -> Image? fails E,
) -> Module fails E | AttachError {
  claim if fails { identical(self, old self) } else { @holds_one_more(old self, result, image) }

  // By the claims on Attachments, the imports' own imports are then right too.
  claim if succeeds {
    @version_of(image.name()) == image.digest()
      and every needed in image.contents.imports { @version_of(needed.name) == needed.digest }
  }

  // It succeeds if the images that are attached and those that `find` has could all be in a
  // session.
  claim every full: Attachments {
    if full.has_image(image.contents) and every name: Text {
      if full.named(name) is some(known) {
        if (old self).version_of(name) is some(digest) {
          digest == known.contents.digest
        } else {
          find(name) returns some(found) and identical(found.contents, known.contents)
        }
      }
    } {
      succeeds
    }
  }

  absent = loading.absent_imports(@attached, image.contents, name => (try find(name)).contents)
  loading.attach_all(edit @attached, absent)
  @attach(image)
}

// Gives up a hold on an image. The next collection detaches it, unless something else needs it.
pub fn Session.close(edit self, take module: Module) {
  claim module.session_id == @id
  claim every slot: u32 {
    @attached.holds_on(slot)
      == (old @attached).holds_on(slot) - if slot == module.slot { 1 } else { 0 }
  }

  @attached.let_go(@slot_of(module))
}

// Returns the names of the attached images, in byte order.
pub fn Session.attached_names(self) -> List<Text> { @attached.names() }

// Returns the digest of the attached image that has this name.
pub fn Session.version_of(self, name: Str) -> [u8; 32]? { @attached.version_of(name) }

// Finds an export, by a binary search.
pub fn Session.lookup(self, module: Module, name: Str) -> Value? {
  claim module.session_id == @id
  claim if result is some(value) { not value.word.is_working() and @is_live(value) }
  claim every exports: List<NamedTerm> {
    if @attached.in_slot(module.slot) is some(home) and home.contents.has_exports(exports) {
      if result is some(value) {
        any entry in exports { entry.name == name and @reads_as(value, entry.term) }
      } else {
        every entry in exports { entry.name != name }
      }
    }
  }

  slot = @slot_of(module)
  image = @attached.at(slot)
  @value_of(image.resolve(slot, try image.contents.find_export(name)))
}

// Checks every object and link of every attached image. Call it before you read images whose maker
// you don't trust, since anyone can put a correct digest on nonsense, and reading that may panic.
pub fn Session.audit(self) fails Malformed { audit.audit(@attached) }

const expired = "this reference is another session's, or expired in a collection for want of a Root"

inline fn Session.index_of(self, root: Root) -> Size {
  index = root.key - @id
  if not 0 <= index < @collector.root_count() { panic("this root is another session's") }
  index
}

inline fn Session.slot_of(self, module: Module) -> u32 {
  if module.session_id != @id { panic("this module is another session's") }
  module.slot
}

fn Session.check_live(self, value: Value) {
  if not @is_live(value) { panic(expired) }
}

// Checks a reference to a working object, and returns its address.
inline fn Session.address_of(self, object: Value) -> Address {
  if object.era != @era { panic(expired) }
  object.word.address()
}

// Checks a value that isn't a working object, and returns the image that it points into.
inline fn Session.home_of(self, object: Value) -> read Attachment {
  if object.word.is_int() { panic("this value is an integer, and not an object") }
  if not @attached.has(object.word.slot(), object.era) { panic(expired) }
  @attached.at(object.word.slot())
}

inline fn Session.value_of(self, word: Word) -> Value {
  if word.is_working() { return Value { word, era: @era } }
  if word.is_int() { Value { word, era: 0 } } else { @enter_image(word) }
}

// Makes a reference to a sealed object that was reached from outside its image, and so is unlikely
// to be in the cache.
inline fn Session.enter_image(self, word: Word) -> Value {
  image = @attached.at(word.slot())
  image.contents.prefetch_term(word.offset())
  Value { word, era: image.serial }
}
