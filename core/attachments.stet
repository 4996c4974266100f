// The images that a session has attached. Each has a slot, by which Words refer to it. Attaching
// only finds the slots of an image's imports, and a link is looked up when it's read.
import ./contents { Contents }
import ./format { Digest, Field, Import }
import ./word { Word }

pub type AttachError =
  | missing(module: Text, needed_by: Text)
  | changed(module: Text, needed_by: Text)
  | name_taken(module: Text)

pub AttachError is Shown {
  fn text(self) -> Text {
    match self {
      :missing(module, needed_by) => "{needed_by} imports {module}, which is missing"
      :changed(module, needed_by) => "{module} has changed since {needed_by} was sealed"
      :name_taken(module) => "another version of {module} is attached"
    }
  }
}

pub type Attachment {
  pub readonly contents: Frozen<Contents>,
  // The slot of each of its imports.
  pub readonly import_slots: List<u32>,
}

pub type Attachments { slots: List<Attachment?> = [], slot_by_name: Map<Text, u32> = Map() }

pub fn Attachments.new() -> Attachments { Attachments {} }

pub fn Attachments.at(self, slot: u32) -> edit Attachment {
  @slots[slot] else panic("an image was detached while something still pointed into it")
}

// Returns the digest of the attached image that has this name.
pub fn Attachments.version_of(self, name: Str) -> Digest? {
  @at(try @slot_by_name.get(name)).contents.digest
}

// Returns the image's slot. If it's attached already, that's the slot that it has.
pub fn Attachments.attach(edit self, image: Frozen<Contents>) -> u32 fails AttachError {
  claim succeeds == (old self).can_attach(image)
  claim if fails { identical(self, old self) } else { @version_of(image.name) == image.digest }

  var import_slots = List<u32>()
  for at, needed in image.imports {
    invariant every earlier in image.imports[..at] { @version_of(earlier.name) == earlier.digest }

    slot = @slot_by_name.get(needed.name) else fail :missing(needed.name, image.name)
    if @at(slot).contents.digest != needed.digest { fail :changed(needed.name, image.name) }
    import_slots.push(slot)
  }

  if @slot_by_name.get(image.name) is some(slot) {
    if @at(slot).contents.digest != image.digest { fail :name_taken(image.name) }
    return slot
  }

  slot = u32(@slots.size)
  @slots.push(Attachment { contents: image, import_slots })
  @slot_by_name[image.name] = slot
  slot
}

pub spec fn Attachments.can_attach(self, image: Contents) -> Bool {
  (every needed in image.imports { @version_of(needed.name) == needed.digest })
    and (@version_of(image.name) is none or @version_of(image.name) == image.digest)
}

// Says whether the image with this name is in one of these slots, or among all that they import.
pub fn Attachments.depends_on(self, slots: [u32], name: Str) -> Bool {
  target = @slot_by_name.get(name) else return false
  var seen = Set.of(slots), waiting = copy slots
  while waiting.pop() is some(slot) {
    for imported in @at(slot).import_slots {
      if seen.add(imported) { waiting.push(imported) }
    }
  }

  seen.has(target)
}

// Returns what a field of the image in this slot refers to. Whatever bytes the image has, that's
// never a working object.
pub inline fn Attachment.resolve(self, slot: u32, field: Field) -> Word {
  claim not result.is_working()

  if field.is_local() { return Word.of_sealed(slot, field.offset()) }
  if field.is_int() { return Word { bits: field.bits } }

  link = @contents.link(field.link_index())
  Word.of_sealed(@import_slots[link.from], link.offset)
}
