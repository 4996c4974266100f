// The images that a session has attached. Each has a slot, by which Words refer to it. Attaching
// only finds the slots of an image's imports, and a link is looked up when it's read.
import ./contents { Contents, Shape }
import ./format { Digest, Field, Import }
import ./word { Word }

pub type AttachError =
  | missing(module: Text, needed_by: Text)
  | changed(module: Text, needed_by: Text)
  | name_taken(module: Text)

pub AttachError is Shown {
  fn text(self) -> Text {
    match self {
      :missing(module, needed_by) => "{needed_by} imports {module}, which is missing"
      :changed(module, needed_by) => "{module} has changed since {needed_by} was sealed"
      :name_taken(module) => "another version of {module} is attached"
    }
  }
}

pub type Attachment {
  pub readonly contents: Frozen<Contents>,
  // The slot of each of its imports.
  pub readonly import_slots: List<u32>,
  // No other attachment has had this number, though others may have had its slot.
  pub readonly serial: Int,
  // This counts its holds, and the attached images that import it.
  users: Size,
}

pub type Attachments {
  slots: List<Attachment?> = [],
  vacant: List<u32> = [],
  slot_by_name: Map<Text, u32> = Map(),
  next_serial: Int,
}

pub fn Attachments.new(first_serial: Int = 0) -> Attachments {
  Attachments { next_serial: first_serial }
}

pub fn Attachments.at(self, slot: u32) -> edit Attachment {
  @slots[slot] else panic("an image was detached while something still pointed into it")
}

pub fn Attachments.slot_count(self) -> Size { @slots.size }

pub fn Attachments.used_slots(self) -> List<u32> { @slot_by_name.values() }

pub fn Attachments.names(self) -> List<Text> { @slot_by_name.keys().sorted() }

pub fn Attachments.has(self, slot: u32, serial: Int) -> Bool {
  slot < @slots.size and @slots[slot] is some(attachment) and attachment.serial == serial
}

// Returns the digest of the attached image that has this name.
pub fn Attachments.version_of(self, name: Str) -> Digest? {
  @at(try @slot_by_name.get(name)).contents.digest
}

// Returns the image's slot, and holds it there until `let_go` is called. An image that's attached
// already just gets another hold.
pub fn Attachments.attach(edit self, image: Frozen<Contents>) -> u32 fails AttachError {
  claim succeeds == (old self).can_attach(image)
  claim if fails { identical(self, old self) } else { @version_of(image.name) == image.digest }

  var import_slots = List<u32>()
  for needed in image.imports {
    slot = @slot_by_name.get(needed.name) else fail :missing(needed.name, image.name)
    if @at(slot).contents.digest != needed.digest { fail :changed(needed.name, image.name) }
    import_slots.push(slot)
  }

  if @slot_by_name.get(image.name) is some(slot) {
    if @at(slot).contents.digest != image.digest { fail :name_taken(image.name) }
    @at(slot).users += 1
    return slot
  }

  for imported in import_slots { @at(imported).users += 1 }
  slot = @vacant.pop() else { @add_slot() }
  @slots[slot] = Attachment { contents: image, import_slots, serial: @next_serial, users: 1 }
  @slot_by_name[image.name] = slot
  @next_serial += 1
  slot
}

fn Attachments.add_slot(edit self) -> u32 {
  @slots.push(none)
  u32(@slots.size - 1)
}

pub spec fn Attachments.can_attach(self, image: Contents) -> Bool {
  (every needed in image.imports { @version_of(needed.name) == needed.digest })
    and (@version_of(image.name) is none or @version_of(image.name) == image.digest)
}

pub fn Attachments.let_go(edit self, slot: u32) { @at(slot).users -= 1 }

// Detaches each image that has no hold, isn't pointed into and isn't imported by one that stays.
// Returns their names, in byte order.
pub fn Attachments.detach_unneeded(edit self, is_pointed_into: [Bool]) -> List<Text> {
  require is_pointed_into.size == @slots.size

  var unneeded = List<u32>(), names = List<Text>()
  for slot, entry in @slots {
    if entry is some(attachment) and attachment.users == 0 and not is_pointed_into[slot] {
      unneeded.push(u32(slot))
    }
  }

  // An image is attached after its imports, so they form no cycle, and counting is enough.
  while unneeded.pop() is some(slot) {
    attachment = @slots[slot].take() else panic("an image was detached twice")
    _ = @slot_by_name.swap_remove(attachment.contents.name)
    @vacant.push(slot)
    names.push(attachment.contents.name)
    for imported in attachment.import_slots {
      @let_go(imported)
      if @at(imported).users == 0 and not is_pointed_into[imported] { unneeded.push(imported) }
    }
  }

  names.sorted()
}

// Says whether the image with this name is in one of these slots, or among all that they import.
pub fn Attachments.depends_on(self, slots: [u32], name: Str) -> Bool {
  target = @slot_by_name.get(name) else return false
  var seen = Set.of(slots), waiting = copy slots
  while waiting.pop() is some(slot) {
    for imported in @at(slot).import_slots {
      if seen.add(imported) { waiting.push(imported) }
    }
  }

  seen.has(target)
}

// Returns what a field of the image in this slot refers to. Whatever bytes the image has, that's
// never a working object.
pub inline fn Attachment.resolve(self, slot: u32, field: Field) -> Word {
  claim not result.is_working()

  if field.is_local() { return Word.of_sealed(slot, field.offset()) }
  if field.is_int() { return Word { bits: field.bits } }

  link = @contents.link(field.link_index())
  Word.of_sealed(@import_slots[link.from], link.offset)
}

// Reading sealed terms is mostly waiting for memory, so this and `prefetch_links` ask early for
// what a reader is likely to want. It may never want it, so they skip whatever is malformed.
pub inline fn Attachments.prefetch_field(self, image: Attachment, shape: Shape, index: Int) {
  bits = image.contents.bytes.le32(shape.fields_start + 4 * index) else return
  field = Field { bits }
  if field.is_link() { return @prefetch_links(image, field.link_index(), 1) }

  // An integer is treated as an offset too, since a useless prefetch costs less than a branch.
  image.contents.bytes.prefetch(field.offset())
}

pub fn Attachments.prefetch_links(self, image: Attachment, first: Size, count: Size) {
  for index in first..min(first + count, image.contents.link_count()) {
    link = image.contents.link(index)
    slot = image.import_slots.get(link.from) else continue
    @at(slot).contents.prefetch_term(link.offset)
  }
}
