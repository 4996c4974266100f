// The images that a session has attached. Each has a slot, by which Words refer to it. Attaching
// only finds the slots of an image's imports, and a link is looked up when it's read.
import ./contents { Contents, Shape }
import ./format { Digest, Field, Import }
import ./word { Word }

pub type AttachError =
  | missing(module: Text, needed_by: Text)
  | changed(module: Text, needed_by: Text)
  | name_taken(module: Text)

pub AttachError is Shown {
  fn text(self) -> Text {
    match self {
      :missing(module, needed_by) => "{needed_by} imports {module}, which is missing"
      // Nothing says which of the two versions is newer.
      :changed(module, needed_by) => "{needed_by} was sealed against another version of {module}"
      :name_taken(module) => "another version of {module} is attached"
    }
  }
}

pub type Attachment {
  pub readonly contents: Frozen<Contents>,
  // The slot of each of its imports.
  pub readonly import_slots: List<u32>,
  // No other attachment has had this number, though others may have had its slot.
  pub readonly serial: Int,
}

// What keeps an image attached, apart from references to its objects.
type Users { holds: Size = 0, importers: Size = 0 }

pub type Attachments {
  slots: List<Attachment?> = [],
  users: List<Users> = [],
  vacant: List<u32> = [],
  slot_by_name: Map<Text, u32> = Map(),
  next_serial: Int,
}
  claim @users.size == @slots.size <= 1 << 32
  // An attached image's imports are attached too, in the versions that it was sealed with. So the
  // same is true of theirs, all the way down.
  claim every entry in @slots {
    if entry is some(attachment) { has_its_imports(@slots, attachment) }
  }
  claim every slot in 0..@slots.size { @users[slot].importers == importer_count(@slots, slot) }
  claim is_index_of(@slot_by_name, @slots), are_vacant(@vacant, @slots)
  claim every slot, entry in @slots {
    if entry is some(attachment) {
      attachment.serial < @next_serial
    } else {
      @users[slot].holds == 0
    }
  }
  claim every pub method { @reuses_no_serial(old self) }

// An import was attached before its importer, so the imports form no cycle.
spec fn has_its_imports(slots: [Attachment?], importer: Attachment) -> Bool {
  importer.import_slots.size == importer.contents.imports.size
    and every at, slot in importer.import_slots {
      slot < slots.size
        and slots[slot] is some(imported)
        and imported.contents.name == importer.contents.imports[at].name
        and imported.contents.digest == importer.contents.imports[at].digest
        and imported.serial < importer.serial
    }
}

spec fn importer_count(slots: [Attachment?], slot: Int) -> Int {
  slots.sum(entry => times_imported(entry, slot))
}

spec fn times_imported(entry: Attachment?, slot: Int) -> Int {
  claim result >= 0

  if entry is some(attachment) { attachment.import_slots.count(it => it == slot) } else { 0 }
}

spec fn is_index_of(slot_by_name: Map<Text, u32>, slots: [Attachment?]) -> Bool {
  (every name, slot in slot_by_name {
    slot < slots.size and slots[slot] is some(attachment) and attachment.contents.name == name
  })
    and every slot, entry in slots {
      if entry is some(attachment) {
        slot_by_name.get(attachment.contents.name) is some(at) and at == slot
      }
    }
}

spec fn are_vacant(vacant: [u32], slots: [Attachment?]) -> Bool {
  every j, slot in vacant {
    slot < slots.size and slots[slot] is none and every i in 0..j { vacant[i] != slot }
  }
}

// Returns what's in a slot. It's none if the slot is vacant, or there's no such slot.
pub spec fn Attachments.in_slot(self, slot: Int) -> Attachment? {
  if 0 <= slot < @slots.size { @slots[slot] } else { none }
}

pub spec fn Attachments.named(self, name: Str) -> Attachment? {
  @in_slot(try @slot_by_name.get(name))
}

pub spec fn Attachments.image_named(self, name: Str) -> Frozen<Contents>? { @named(name)?.contents }

pub spec fn Attachments.has_image(self, image: Frozen<Contents>) -> Bool {
  @named(image.name) is some(attachment) and identical(attachment.contents, image)
}

pub spec fn Attachments.serial_of(self, name: Str) -> Int {
  if @named(name) is some(attachment) { attachment.serial } else { 0 }
}

pub spec fn Attachments.has_earlier_imports(self, image: Contents) -> Bool {
  every needed in image.imports {
    @version_of(needed.name) == needed.digest and @serial_of(needed.name) < @serial_of(image.name)
  }
}

// The name and digest of the image in each slot.
pub spec fn Attachments.sources(self) -> [Import?] {
  @slots.map(entry => if entry is some(it) {
    some(Import { name: it.contents.name, digest: it.contents.digest })
  } else {
    none
  })
}

pub spec fn Attachments.holds_on(self, slot: Int) -> Int {
  if 0 <= slot < @users.size { @users[slot].holds } else { 0 }
}

// Every image that was attached earlier is still in its slot, with the same serial number.
pub spec fn Attachments.keeps_all_of(self, earlier: Attachments) -> Bool {
  every slot, entry in earlier.slots {
    if entry is not none { identical(@in_slot(slot), entry) }
  }
}

pub spec fn Attachments.has_used(self, serial: Int) -> Bool { serial < @next_serial }

// Whatever has been attached since `earlier` has a serial number that hadn't been used.
pub spec fn Attachments.reuses_no_serial(self, earlier: Attachments) -> Bool {
  @next_serial >= earlier.next_serial and every slot, entry in @slots {
    if entry is some(attachment) and earlier.has_used(attachment.serial) {
      identical(earlier.in_slot(slot), entry)
    }
  }
}

// An image is needed if it's held, pointed into, or imported by an attached image.
pub spec fn Attachments.is_needed(self, slot: Int, is_pointed_into: [Bool]) -> Bool {
  @holds_on(slot) > 0 or is_pointed_into.get(slot) == true or any entry in @slots {
    entry is some(importer) and any it in importer.import_slots { it == slot }
  }
}

pub fn Attachments.new(first_serial: Int = 0) -> Attachments {
  Attachments { next_serial: first_serial }
}

pub fn Attachments.at(self, slot: u32) -> read Attachment {
  @slots[slot] else panic("an image was detached while something still pointed into it")
}

pub fn Attachments.slot_count(self) -> Size { @slots.size }

pub fn Attachments.slot_of(self, name: Str) -> u32? { @slot_by_name.get(name) }

pub fn Attachments.used_slots(self) -> List<u32> { @slot_by_name.values() }

pub fn Attachments.names(self) -> List<Text> { @slot_by_name.keys().sorted() }

pub fn Attachments.has(self, slot: u32, serial: Int) -> Bool {
  slot < @slots.size and @slots[slot] is some(attachment) and attachment.serial == serial
}

// Returns the digest of the attached image that has this name.
pub fn Attachments.version_of(self, name: Str) -> Digest? {
  @at(try @slot_by_name.get(name)).contents.digest
}

// Returns the image's slot, and holds it there until `let_go` is called. An image that's attached
// already just gets another hold.
pub fn Attachments.attach(edit self, image: Frozen<Contents>) -> u32 fails AttachError {
  claim succeeds == (old self).can_attach(image)
  claim if fails { identical(self, old self) } else { @version_of(image.name) == image.digest }
  claim if succeeds {
    @in_slot(result) is some(attachment) and attachment.contents.digest == image.digest
  }

  claim @keeps_all_of(old self)
  claim every name: Text {
    name == image.name or @version_of(name) == (old self).version_of(name)
  }

  claim every name: Text {
    identical(@image_named(name), (old self).image_named(name))
      or (name == image.name and identical(@image_named(name), some(image)))
  }

  claim every slot: u32 {
    @holds_on(slot) == (old self).holds_on(slot) + if succeeds and slot == result { 1 } else { 0 }
  }

  var import_slots = List<u32>()
  for needed in image.imports {
    slot = @slot_by_name.get(needed.name) else fail :missing(needed.name, image.name)
    if @at(slot).contents.digest != needed.digest { fail :changed(needed.name, image.name) }
    import_slots.push(slot)
  }

  if @slot_by_name.get(image.name) is some(slot) {
    if @at(slot).contents.digest != image.digest { fail :name_taken(image.name) }
    @users[slot].holds += 1
    return slot
  }

  slot = @vacant.pop() else { @add_slot() }
  count_importer(edit @users, import_slots, 1)
  @users[slot].holds = 1
  @slots[slot] = Attachment { contents: image, import_slots, serial: @next_serial }
  @slot_by_name[image.name] = slot
  @next_serial += 1
  slot
}

fn Attachments.add_slot(edit self) -> u32 {
  @slots.push(none)
  @users.push(Users {})
  u32(@slots.size - 1)
}

// Adds `change` to the number of importers of the image in each of these slots.
fn count_importer(edit users: [Users], import_slots: [u32], change: Int) {
  claim users.size == old users.size
  claim every slot, now in users {
    now.holds == (old users)[slot].holds
      and now.importers
        == (old users)[slot].importers + change * import_slots.count(it => it == slot)
  }

  for imported in import_slots { users[imported].importers += change }
}

pub spec fn Attachments.can_attach(self, image: Contents) -> Bool {
  (every needed in image.imports { @version_of(needed.name) == needed.digest })
    and (@version_of(image.name) is none or @version_of(image.name) == image.digest)
}

// Whatever has been attached and detached, each attached image has all its imports, unchanged.
pub proof fn Attachments.imports_come_first(self, image: Frozen<Contents>) {
  claim if @has_image(image) { @has_earlier_imports(image) }
}

pub fn Attachments.let_go(edit self, slot: u32) {
  claim identical(self, Attachments { ..old self, users: @users })
  claim every other: u32 {
    @holds_on(other) == (old self).holds_on(other) - if other == slot { 1 } else { 0 }
  }

  @users[slot].holds -= 1
}

// Detaches each image that has no hold, isn't pointed into and isn't imported by one that stays.
// Returns their names, in byte order.
pub fn Attachments.detach_unneeded(edit self, is_pointed_into: [Bool]) -> List<Text> {
  require is_pointed_into.size == @slots.size
  claim @slot_count() == old @slot_count() and (old self).keeps_all_of(self)
  claim every slot: u32 { @holds_on(slot) == (old self).holds_on(slot) }

  // An image stays if it's needed, and only then.
  claim every slot in 0..@slots.size {
    if (old self).in_slot(slot) is not none {
      (@in_slot(slot) is not none) == @is_needed(slot, is_pointed_into)
    }
  }

  var unneeded = List<u32>(), names = List<Text>()
  for slot, entry in @slots {
    invariant lists_unneeded(unneeded, @slots[..slot], @users, is_pointed_into)

    if entry is not none and @users[slot].are_none() and not is_pointed_into[slot] {
      unneeded.push(u32(slot))
    }
  }

  // An image is attached after its imports, so they form no cycle, and counting is enough.
  while unneeded.pop() is some(slot) {
    invariant lists_unneeded(unneeded, @slots, @users, is_pointed_into)
    invariant every at in 0..@slots.size {
      @users[at].holds == (old @users)[at].holds
        and if is_pointed_into[at] and (old @slots)[at] is not none { @slots[at] is not none }
    }

    // A forged image can import one module twice, which puts that on the list twice.
    if @slots[slot] is none { continue }
    attachment = @detach(slot)
    names.push(attachment.contents.name)
    for at, imported in attachment.import_slots {
      invariant every it in unneeded {
        it < @slots.size and @users[it].are_none() and not is_pointed_into[it]
      }

      invariant every it in attachment.import_slots[..at] {
        if @users[it].are_none() and not is_pointed_into[it] { unneeded.has(it) }
      }

      if @users[imported].are_none() and not is_pointed_into[imported] { unneeded.push(imported) }
    }
  }

  names.sorted()
}

// Detaches the image with this name, if there is one, whatever holds it has.
pub fn Attachments.remove(edit self, name: Str) {
  require not @is_imported(name)
  claim every other: Text {
    @version_of(other) == if other == name { none } else { (old self).version_of(other) }
  }

  slot = @slot_by_name.get(name) else return
  @users[slot].holds = 0
  _ = @detach(slot)
}

pub fn Attachments.is_imported(self, name: Str) -> Bool {
  @slot_by_name.get(name) is some(slot) and @users[slot].importers > 0
}

fn Users.are_none(self) -> Bool { @holds == 0 and @importers == 0 }

spec fn lists_unneeded(
  list: [u32],
  slots: [Attachment?],
  users: [Users],
  is_pointed_into: [Bool],
) -> Bool {
  slots.size <= users.size == is_pointed_into.size
    and (every slot in list {
      slot < slots.size and users[slot].are_none() and not is_pointed_into[slot]
    })
    and every slot, entry in slots {
      if entry is not none and users[slot].are_none() and not is_pointed_into[slot] {
        any it in list { it == slot }
      }
    }
}

fn Attachments.detach(edit self, slot: u32) -> Attachment {
  proved require slot < @users.size and @users[slot].are_none()
  claim identical(some(result), (old @slots)[slot])
    and identical(@slots, (old @slots).with_item_at(slot, none))
  claim every at, now in @users {
    now.holds == (old @users)[at].holds
      and now.importers == (old @users)[at].importers - result.import_slots.count(it => it == at)
  }

  attachment = @slots[slot].take() else panic("an image was detached twice")
  _ = @slot_by_name.swap_remove(attachment.contents.name)
  @vacant.push(slot)
  count_importer(edit @users, attachment.import_slots, -1)
  attachment
}

// Says whether the image with this name is in one of these slots, or among all that they import.
pub fn Attachments.depends_on(self, slots: [u32], name: Str) -> Bool {
  target = @slot_by_name.get(name) else return false
  var seen = Set.of(slots), waiting = copy slots
  while waiting.pop() is some(slot) {
    for imported in @at(slot).import_slots {
      if seen.add(imported) { waiting.push(imported) }
    }
  }

  seen.has(target)
}

// Returns what a field of the image in this slot refers to. Whatever bytes the image has, that's
// never a working object.
pub inline fn Attachment.resolve(self, slot: u32, field: Field) -> Word {
  claim not result.is_working()

  if field.is_local() { return Word.of_sealed(slot, field.offset()) }
  if field.is_int() { return Word { bits: field.bits } }

  link = @contents.link(field.link_index())
  Word.of_sealed(@import_slots[link.from], link.offset)
}

// Reading sealed terms is mostly waiting for memory, so this and `prefetch_links` ask early for
// what a reader is likely to want. It may never want it, so they skip whatever is malformed.
pub inline fn Attachments.prefetch_field(self, image: Attachment, shape: Shape, index: Int) {
  bits = image.contents.bytes.le32(shape.fields_start + 4 * index) else return
  field = Field { bits }
  if field.is_link() { return @prefetch_links(image, field.link_index(), 1) }

  // An integer is treated as an offset too, since a useless prefetch costs less than a branch.
  image.contents.bytes.prefetch(field.offset())
}

pub fn Attachments.prefetch_links(self, image: Attachment, first: Size, count: Size) {
  for index in first..min(first + count, image.contents.link_count()) {
    link = image.contents.link(index)
    slot = image.import_slots.get(link.from) else continue
    @at(slot).contents.prefetch_term(link.offset)
  }
}
