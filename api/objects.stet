// Making, reading and changing objects.
part of layered_heap

// The most fields, and the most bytes, that one object can have.
pub const max_fields = space.max_fields
pub const max_bytes = space.max_bytes

// Makes an object in the working heap. It never collects, so no reference expires.
pub inline fn Session.allocate(
  edit self,
  kind: u8,
  fields: [Value] = [],
  bytes: [u8] = [],
) -> Value {
  require fields.size <= max_fields, bytes.size <= max_bytes
  claim @is_live(result) and every field in fields { (old self).is_live(field) }
  spec made = Object { kind, fields: fields.map(field => field.word), bytes }
  claim @space.objects == old @space.objects + layout.cells_of(made)
  claim if (old self).is_sound() and every field in fields { (old self).gave(field) } {
    @is_sound()
      and @gave(result)
      and @object_of(result) == made
      and (old self).object_of(result) is none
  }

  // So whatever is built from the bottom up has a term, which is the one that was meant.
  claim every value: Value {
    (old self).term_of(value) is none or @term_of(value) == (old self).term_of(value)
  }

  claim if (old self).is_sound()
      and every field in fields { (old self).term_of(field) is not none } {
    @term_of(result) == :node(kind, (old self).world().terms_of(made.fields), bytes)
  }

  for field in fields { @check_live(field) }
  address = @space.allocate(kind, fields.size, bytes, index => fields[index].word)
  proof { (old self).world().keeps_terms(@world()) }
  proof if (old self).is_sound()
      and every field in fields { (old self).term_of(field) is not none } {
    (old self).world().add_object(@world(), Word.of_working(address), made)
  }

  Value { word: Word.of_working(address), era: @era }
}

pub inline fn Session.kind(self, object: Value) -> u8 {
  claim @can_read(object)
  claim if @is_sound() and @object_of(object) is some(found) { result == found.kind }
  claim every term: Term {
    if @reads_as(object, term) and term is :node(kind, _, _) { result == kind }
  }

  if object.word.is_working() { return @space.header(@address_of(object)).kind() }
  @home_of(object).contents.kind(object.word.offset())
}

pub inline fn Session.field_count(self, object: Value) -> Size {
  claim @can_read(object)
  claim if @is_sound() and @object_of(object) is some(found) { result == found.fields.size }
  claim every term: Term {
    if @reads_as(object, term) and term is :node(_, children, _) { result == children.size }
  }

  if object.word.is_working() { return @space.header(@address_of(object)).field_count() }
  @home_of(object).contents.shape(object.word.offset()).field_count
}

// It panics if the object has no such field.
pub inline fn Session.field(self, object: Value, index: Int) -> Value {
  claim @can_read(object) and @is_live(result)
  claim if object.is_sealed() { not result.word.is_working() }
  claim if @is_sound() and @object_of(object) is some(found) {
    found.fields.get(index) == result.word
  }

  claim if @is_sound() and @gave(object) { @gave(result) }
  claim every term: Term {
    if @reads_as(object, term) and term is :node(_, children, _) {
      children.get(index) is some(child) and @reads_as(result, child)
    }
  }

  word = object.word
  if word.is_working() { return @value_of(@space.field(@address_of(object), index)) }
  image = @home_of(object)
  shape = image.contents.shape(word.offset())
  field = image.contents.field(shape, index)
  if index + 1 < shape.field_count { @attached.prefetch_field(image, shape, index + 1) }
  target = image.resolve(word.slot(), field)
  if field.is_local() { return Value { word: target, era: object.era } }
  if field.is_int() { return Value { word: target, era: 0 } }

  // Links are numbered in the order of a walk, so a reader often wants the next ones soon.
  value = @enter_image(target)
  @attached.prefetch_links(image, field.link_index() + 1, 2)
  value
}

// Returns the object's bytes in place, without copying them.
pub inline fn Session.bytes(self, object: Value) -> [u8] {
  claim @can_read(object)
  claim if @is_sound() and @object_of(object) is some(found) { result == found.bytes }
  claim every term: Term {
    if @reads_as(object, term) and term is :node(_, _, bytes) { result == bytes }
  }

  if object.word.is_working() { return @space.bytes(@address_of(object)) }
  image = @home_of(object).contents
  image.object_bytes(image.shape(object.word.offset()))
}

// Changes a working object. It panics if the object is sealed, or has no such field.
pub fn Session.set_field(edit self, object: Value, index: Int, value: Value) {
  claim object.word.is_working() and (old self).is_live(object) and (old self).is_live(value)
  claim identical(@attached, old @attached)
  claim @space.objects
    == layout.with_field(old @space.objects, object.word.address(), index, value.word)
  claim if (old self).is_sound() and (old self).gave(object) and (old self).gave(value) {
    @is_sound()
  }

  if not object.word.is_working() {
    _ = @home_of(object)
    panic("a sealed object can't be changed")
  }

  address = @address_of(object)
  @check_live(value)
  @space.set_field(address, index, value.word)
  @collector.note_change(address)
}
