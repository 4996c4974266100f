// Writes an image's bytes: first the objects, one at a time, and then its tables.
import cursor
import ./format { Field, Import, Link }
import ./twins { Twins }

pub data Export { name: Str, field: Field }

// The image would have more than `max_size` bytes.
pub data TooLarge { max_size: Size }

pub type Writer {
  out: List<u8>,
  object_count: Size,
  pub readonly max_size: Size,
  twins: Twins = Twins(),
} where max_size <= format.max_image_size

pub fn Writer.new(max_size: Size) -> Writer {
  require max_size <= format.max_image_size

  Writer { out: List.filled(format.objects_start, u8(0)), object_count: 0, max_size }
}

pub fn Writer.size(self) -> Size { @out.size }

// Adds an object, and returns its offset.
pub fn Writer.add(edit self, kind: u8, fields: [Field], bytes: [u8]) -> Size fails TooLarge {
  offset = @out.size
  @put_object(kind, fields, bytes)
  @keep_object()
  offset
}

// Returns the offset of an equal object that this method added earlier, or else adds this one.
pub fn Writer.add_once(edit self, kind: u8, fields: [Field], bytes: [u8]) -> Size fails TooLarge {
  offset = @out.size
  @put_object(kind, fields, bytes)
  var newest_child: u32 = 0
  for field in fields {
    newest_child = max(newest_child, if field.is_local() { field.offset() } else { 0 })
  }

  found = @twins.find_or_add(@out, u32(offset), newest_child)
  if found == offset { @keep_object() } else { @out.truncate(offset) }
  found
}

fn Writer.put_object(edit self, kind: u8, fields: [Field], bytes: [u8]) {
  if format.is_short(fields.size, bytes.size) {
    @out.put_le32(u32(kind) | (u32(fields.size) << 9) | (u32(bytes.size) << 20))
  } else {
    @out.put_le32(u32(kind) | format.long_flag)
    @out.put_le32(u32(fields.size))
    @out.put_le32(u32(bytes.size))
  }

  for field in fields { @out.put_le32(field.bits) }
  if not bytes.is_empty() {
    whole = bytes.size & ~3
    @out.extend(bytes[..whole])
    if whole < bytes.size { @out.put_le32(u32(bytes[whole..].load_le64_padded())) }
  }
}

fn Writer.keep_object(edit self) fails TooLarge {
  if @out.size > @max_size { fail TooLarge { max_size: @max_size } }
  @object_count += 1
}

// Returns the whole image. The exports have to be in order of their names.
pub fn Writer.finish(
  take self,
  name: Str,
  imports: [Import],
  links: [Link],
  exports: [Export],
) -> List<u8> fails TooLarge {
  var manifest = List<u8>()
  cursor.put_length_prefixed(edit manifest, name)
  for imported in imports {
    cursor.put_length_prefixed(edit manifest, imported.name)
    manifest.extend(imported.digest)
  }

  links_start = @out.size
  exports_start = links_start + format.link_size * links.size
  names_start = exports_start + format.export_size * exports.size
  manifest_start = names_start + exports.sum(entry => entry.name.size)
  if manifest_start + manifest.size + format.digest_size > @max_size {
    fail TooLarge { max_size: @max_size }
  }

  var out = take @out
  out[..7].copy_from(format.magic)
  out[7] = format.version
  for index, n in [@object_count, links_start, exports_start, names_start, manifest_start] {
    out.store_le32(8 + 4 * index, u32(n))
  }

  for link in links {
    out.put_le32(link.from)
    out.put_le32(link.offset)
  }

  var name_end = names_start
  for entry in exports {
    name_end += entry.name.size
    out.put_le32(entry.field.bits)
    out.put_le32(u32(name_end))
  }

  for entry in exports { out.extend(entry.name) }
  out.extend(manifest)
  out.extend(format.digest_of(out))
  out
}
