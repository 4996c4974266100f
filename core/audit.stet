// A digest shows that an image is as its maker left it, but not that `seal` was its maker. This
// checks all that reading an image takes for granted. Nothing else visits every sealed object.
import ./attachments { Attachment, Attachments }
import ./contents { Contents }
import ./format { Field }

pub data Malformed { module: Text }

pub Malformed is Shown {
  fn text(self) -> Text { "the image of {@module} is malformed" }
}

// A bit for each 4 bytes of an image's objects, which is set where one starts.
type Starts { bits: List<u64> = [] }

fn Starts.has(self, offset: u32) -> Bool {
  word = @bits.get(offset / 256) else return false
  offset % 4 == 0 and ((word >> (offset / 4 % 64)) & 1) == 1
}

pub fn audit(attached: Attachments) fails Malformed {
  var starts_by_slot = List.filled(attached.slot_count(), Starts {})
  for slot in attached.used_slots() {
    image = attached.at(slot).contents
    starts_by_slot[slot] = find_starts(image) else fail Malformed { module: image.name }
  }

  for slot in attached.used_slots() {
    attachment = attached.at(slot)
    image = attachment.contents
    is_sound = links_are_sound(attachment, starts_by_slot)
      and fields_are_sound(image, starts_by_slot[slot])
      and image.has_sound_export_names()
    if not is_sound { fail Malformed { module: image.name } }
  }
}

// Returns none unless the objects exactly fill their part of the image.
fn find_starts(image: Contents) -> Starts? {
  var bits = List.filled(image.links_start / 256 + 1, u64(0))
  var end = format.objects_start, count = 0
  for (offset, shape) in image.objects() {
    bits[offset / 256] |= u64(1) << (offset / 4 % 64)
    end = shape.end()
    count += 1
  }

  if end == image.links_start and count == image.object_count { Starts { bits } } else { none }
}

fn links_are_sound(attachment: Attachment, starts_by_slot: [Starts]) -> Bool {
  for index in 0..attachment.contents.link_count() {
    link = attachment.contents.link(index)
    slot = attachment.import_slots.get(link.from) else return false
    if not starts_by_slot[slot].has(link.offset) { return false }
  }

  true
}

fn fields_are_sound(image: Contents, starts: Starts) -> Bool {
  for (_, shape) in image.objects() {
    for index in 0..shape.field_count {
      if not is_sound_field(image, starts, image.field(shape, index)) { return false }
    }
  }

  for index in 0..image.export_count() {
    if not is_sound_field(image, starts, image.export_field(index)) { return false }
  }

  true
}

fn is_sound_field(image: Contents, starts: Starts, field: Field) -> Bool {
  if field.is_link() { return field.link_index() < image.link_count() }
  field.is_int() or starts.has(field.offset())
}
