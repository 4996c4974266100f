// Writes an image's bytes: first the objects, one at a time, and then its tables.
import cursor
import ./contents { Contents }
import ./format { Export, Field, Import, Link }
import ./packed { Packed }
import ./proofs/items { Item }
import ./proofs/parts { Parts }
import ./space

// The buffer has this many bytes to spare after its objects, so that `Packed.is_at` and
// `Reordering.move` can read that many at once, wherever an object starts.
pub const slack = 16

// The image would have more than `max_size` bytes.
pub data TooLarge { max_size: Size }

// The header and the objects take the first `size` bytes of `buffer`, and the rest is room.
pub type Writer {
  pub buffer: List<u8>,
  pub readonly size: Size = format.objects_start,
  object_count: Size = 0,
  pub readonly max_size: Size,
  // The objects that have been added, and the last one that was written after them.
  pub readonly items: ProofOnly<List<Item?>> = proof_only(items.empty_cells(28)),
  pub readonly staged: ProofOnly<Item> = proof_only(Item { kind: 0, fields: [], bytes: [] }),
} where max_size <= format.max_image_size and size >= format.objects_start

// The buffer really has `items` in it. Nothing is claimed once a cycle's holes are being filled.
pub spec fn Writer.is_sound(self) -> Bool {
  @items.size == @size <= @buffer.size - 16
    and items.holds(@buffer, @items)
    and @object_count == items.count_of(@items)
}

pub fn Writer.new(max_size: Size) -> Writer {
  require max_size <= format.max_image_size
  claim result.is_sound() and result.items == items.empty_cells(28)

  Writer { buffer: List.filled(256, u8(0)), max_size }
}

// Adds an object, and returns its offset.
pub fn Writer.add(edit self, kind: u8, fields: [Field], bytes: [u8]) -> u32 fails TooLarge {
  size = @stage(kind, fields, bytes)
  @keep(size)
}

// Adds a copy of the object at this offset, and returns the copy's offset.
pub fn Writer.duplicate(edit self, offset: u32) -> u32 fails TooLarge {
  size = @object_after(offset) - offset
  @make_room(size)
  @buffer.copy_items(offset, @size, size)
  @keep(size)
}

pub inline fn Writer.add_packed(edit self, object: Packed) -> u32 fails TooLarge {
  claim if succeeds and (old self).is_sound() and object.is_exact() {
    @is_sound() and result == old @size and @items == old @items + items.cells_of(object.item)
  }

  @make_room(16)
  edit room = @buffer[@size..@size + 16]
  room.store_le64(0, object.low)
  room.store_le64(8, object.high)
  @staged = proof_only(object.item)
  @keep(object.size)
}

// Writes an object after the others, and returns its size. It's only added if `keep` is called
// next.
pub inline fn Writer.stage(edit self, kind: u8, fields: [Field], bytes: [u8]) -> Size {
  claim @staged == Item { kind, fields, bytes } and @items == old @items and @size == old @size
  claim result == @staged.size()
    and @size + result + 16 <= @buffer.size
    and items.is_at(@buffer, @size, @staged)
  claim if (old self).is_sound() { @is_sound() }

  size = format.object_size(u32(fields.size), u32(bytes.size))
  @make_room(size)
  edit room = @buffer[@size..@size + size]
  room.store_le32(size - 4, 0)
  var start = 4
  if format.is_short(fields.size, bytes.size) {
    room.store_le32(0, format.short_header(kind, fields.size, bytes.size))
  } else {
    room.store_le32(0, u32(kind) | format.long_flag)
    room.store_le32(4, u32(fields.size))
    room.store_le32(8, u32(bytes.size))
    start = 12
  }

  spec header = room
  for index, field in fields {
    invariant room[..start] == header[..start]
      and room[start + 4 * index..] == header[start + 4 * index..]
    invariant every done in 0..index { room.load_le32(start + 4 * done) == fields[done].bits }

    room.store_le32(start + 4 * index, field.bits)
  }

  room[start + 4 * fields.size..][..bytes.size].copy_from(bytes)
  prove items.encodes(room, Item { kind, fields, bytes })
  @staged = proof_only(Item { kind, fields, bytes })
  size
}

pub inline fn Writer.keep(edit self, size: Size) -> u32 fails TooLarge {
  spec is_proper = (old self).is_sound()
    and size == (old @staged).size()
    and old @size + size + 16 <= old @buffer.size
    and items.is_at(old @buffer, old @size, old @staged)
  claim if succeeds {
    result == old @size and @items == old @items + items.cells_of(old @staged)
  }

  claim if succeeds and is_proper { @is_sound() }

  offset = copy @size
  if offset + size > @max_size { fail TooLarge { max_size: @max_size } }
  proof if is_proper { items.append(@buffer, @items, @staged) }
  @items = proof_only(@items + items.cells_of(@staged))
  @size = offset + size
  @object_count += 1
  u32(offset)
}

inline fn Writer.make_room(edit self, size: Size) {
  if @size + size + slack > @buffer.size { space.grow(edit @buffer, @size + size + slack) }
}

pub inline fn Writer.bytes_at(self, offset: Size, size: Size) -> [u8] {
  @buffer[offset..offset + size]
}

pub inline fn Writer.object_after(self, offset: u32) -> u32 {
  claim if @is_sound() and items.item_at(@items, offset) is some(item) {
    result == offset + item.size()
  }

  proof if @is_sound() and items.item_at(@items, offset) is some(item) {
    items.read_back(@buffer, offset, item)
  }

  u32(contents.shape_at(@buffer, offset).end())
}

// Returns the whole image. The exports have to be in order of their names.
pub fn Writer.finish(
  take self,
  name: Str,
  imports: [Import],
  links: [Link],
  exports: [Export],
) -> List<u8> fails TooLarge {
  require @size <= @buffer.size
  claim if succeeds {
    result.size <= old @max_size
      and format.is_image_of(result, name, imports)
      and parts.has_tables(result, old @size, links, exports)
      and result[28..old @size] == (old @buffer)[28..old @size]
  }

  claim if succeeds and (old self).is_sound() {
    Parts { name, imports, items: old @items, links, exports }.are_in(result)
  }

  manifest = manifest_of(name, imports)
  object_count = copy @object_count
  links_start = copy @size
  exports_start = links_start + format.link_size * links.size
  names_start = exports_start + format.export_size * exports.size
  manifest_start = names_start + exports.sum(entry => entry.name.size)
  size = manifest_start + manifest.size + format.digest_size
  if size > @max_size { fail TooLarge { max_size: @max_size } }

  var out = @into_objects(size)
  out.grow_to(names_start, 0)
  write_header(edit out[..format.objects_start], [
    object_count,
    links_start,
    exports_start,
    names_start,
    manifest_start,
  ])
  write_links(edit out[links_start..exports_start], links)
  write_exports(edit out[exports_start..], exports, names_start)
  add_names(edit out, exports)
  out.extend(manifest)
  out.extend(format.digest_of(out))
  proof if (old self).is_sound() { items.still_holds(old @buffer, out, old @items) }
  out
}

// Returns a copy of an image whose links lead to other offsets, in other versions of its imports.
pub fn relink(image: Contents, imports: [Import], links: [Link]) -> List<u8> {
  require links.size == image.link_count()
  claim if image.is_read_from(image.bytes) and format.has_signature(image.bytes) {
    format.is_image_of(result, image.name, imports)
      and format.differ_only_in_links(image.bytes, result)
      and parts.has_links(result, image.links_start, links)
  }

  var out = List<u8>()
  out.reserve_exact(image.bytes.size)
  out.extend(image.before_manifest())
  write_links(edit out[image.links_start..][..format.link_size * links.size], links)
  out.extend(manifest_of(image.name, imports))
  out.extend(format.digest_of(out))
  out
}

// Returns the header and the objects, in a list that's going to grow to `image_size`.
fn Writer.into_objects(take self, image_size: Size) -> List<u8> {
  proved require @size <= @buffer.size
  claim result == (old @buffer)[..old @size]

  // An image lasts a long time, so it gets a list with no room to spare. But a huge one keeps the
  // buffer, whose spare pages have never been touched, and so cost less than a copy would.
  var out = List<u8>()
  if image_size < 1 << 26 {
    out.reserve_exact(image_size)
    out.extend(@buffer[..@size])
  } else {
    out = take @buffer
    out.truncate(@size)
  }

  out
}

fn write_header(edit header: [u8], numbers: [Size; 5]) {
  claim format.has_signature(header)
    and every index, n in numbers { header.load_le32(8 + 4 * index) == n }

  header[..format.version_at].copy_from(format.magic)
  header[format.version_at] = format.version
  for index, n in numbers {
    header.store_le32(format.object_count_at + 4 * index, u32(n))
  }
}

fn write_links(edit table: [u8], links: [Link]) {
  claim parts.has_links(table, 0, links)

  for index, link in links {
    table.store_le32(format.link_size * index, link.from)
    table.store_le32(format.link_size * index + 4, link.offset)
  }
}

fn write_exports(edit table: [u8], exports: [Export], names_start: Size) {
  claim parts.has_exports(table, 0, exports, names_start)

  var name_end = names_start
  for index, entry in exports {
    invariant name_end == names_start + parts.names_of(exports[..index]).size

    name_end += entry.name.size
    table.store_le32(format.export_size * index, entry.field.bits)
    table.store_le32(format.export_size * index + 4, u32(name_end))
  }
}

fn add_names(edit out: List<u8>, exports: [Export]) {
  claim out == old out + parts.names_of(exports)
  claim out.size == old out.size + exports.sum(entry => entry.name.size)

  for entry in exports { out.extend(entry.name) }
}

fn manifest_of(name: Str, imports: [Import]) -> List<u8> {
  claim result == format.manifest_bytes(name, imports)

  var manifest = List<u8>()
  cursor.put_length_prefixed(edit manifest, name)
  for imported in imports {
    cursor.put_length_prefixed(edit manifest, imported.name)
    manifest.extend(imported.digest)
  }

  manifest
}
