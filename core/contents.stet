// An image's bytes, which are read where they lie.
part proofs/contents

import cursor
import ./format { Digest, Field, Import, Link }
import ./proofs/items { Item }
import ./proofs/parts { NamedTerm }
import ./proofs/terms { Imported, Plain, Term }

pub type LoadError = not_an_image | unknown_version(u8) | damaged

pub LoadError is Shown {
  fn text(self) -> Text {
    match self {
      :not_an_image => "this isn't a heap image"
      :unknown_version(n) => "this heap image has format {n}, and only {format.version} is known"
      :damaged => "this heap image is damaged"
    }
  }
}

pub type Offset = Int where 0 <= it < 1 << 32

pub type Contents {
  pub readonly bytes: List<u8>,
  // Reading needs only these two and `bytes`, so they share a line of the cache.
  pub readonly links_start: Offset,
  link_total: Offset,
  pub readonly name: Text,
  pub readonly digest: Digest,
  pub readonly imports: List<Import>,
  pub readonly object_count: Size,
  exports_start: u32,
  names_start: u32,
}

// Where an object's parts are.
pub data Shape { kind: u8, fields_start: Size, field_count: u32, byte_count: u32 }

pub spec fn Shape.is_of(self, item: Item, offset: Int) -> Bool {
  @kind == item.kind
    and @fields_start == offset + item.header_size()
    and @field_count == item.fields.size
    and @byte_count == item.bytes.size
}

// Returns the offset of whatever follows the object.
pub fn Shape.end(self) -> Int {
  @fields_start + 4 * Int(@field_count) + ((Int(@byte_count) + 3) & ~3)
}

pub inline fn Shape.field(self, image: [u8], index: Int) -> Field {
  require 0 <= index < @field_count

  Field { bits: image.load_le32(@fields_start + 4 * index) }
}

pub inline fn Shape.bytes(self, image: [u8]) -> [u8] {
  start = @fields_start + 4 * Int(@field_count)
  image[start..start + @byte_count]
}

// Checks the digest, and reads the header and the list of imports. It decodes no object.
pub fn Contents.load(take bytes: List<u8>) -> Contents fails LoadError {
  claim never panics
  claim if succeeds { result.is_read_from(bytes) }
  claim if succeeds { format.has_signature(bytes) and format.is_intact(bytes) }
  claim every name: Text {
    every imports: List<Import> {
      if format.is_image_of(bytes, name, imports) {
        succeeds and result.name == name and result.imports == imports
      }
    }
  }

  if not bytes.starts_with(format.magic) { fail :not_an_image }
  version = bytes.get(format.version_at) else fail :damaged
  if version != format.version { fail :unknown_version(version) }

  body_size = bytes.size - format.digest_size
  if body_size < format.objects_start { fail :damaged }
  if bytes[body_size..] != format.digest_of(bytes[..body_size])[..] { fail :damaged }
  Contents.of_hashed(bytes)
}

// This is like `load`, for bytes whose digest has just been worked out.
pub fn Contents.of_hashed(take bytes: List<u8>) -> Contents fails LoadError {
  require bytes.size >= format.objects_start + format.digest_size
  claim never panics
  claim if succeeds { result.is_read_from(bytes) }
  claim every name: Text {
    every imports: List<Import> {
      if format.describes(bytes, name, imports) {
        succeeds and result.name == name and result.imports == imports
      }
    }
  }

  body_size = bytes.size - format.digest_size
  var digest: Digest = [0; format.digest_size]
  digest.copy_from(bytes[body_size..])
  object_count = bytes.load_le32(format.object_count_at)
  links_start = bytes.load_le32(format.links_start_at)
  exports_start = bytes.load_le32(format.exports_start_at)
  names_start = bytes.load_le32(format.names_start_at)
  manifest_start = bytes.load_le32(format.manifest_start_at)
  if not format.objects_start <= links_start <= exports_start <= names_start <= manifest_start {
    fail :damaged
  }

  manifest = bytes[..body_size].slice(manifest_start, body_size) else fail :damaged
  (name, imports) = read_manifest(manifest) catch cursor.Error(_) { fail :damaged }
  link_total = (exports_start - links_start) / format.link_size
  Contents {
    bytes,
    links_start,
    link_total,
    name,
    digest,
    imports,
    object_count,
    exports_start,
    names_start,
  }
}

// It has these very bytes, and the digest, the count and the offsets that they give.
pub spec fn Contents.is_read_from(self, image: [u8]) -> Bool {
  @bytes == image
    and format.has_ordered_parts(image)
    and @digest == image[image.size - 32..]
    and @object_count == image.load_le32(8)
    and @links_start == image.load_le32(12)
    and @exports_start == image.load_le32(16)
    and @names_start == image.load_le32(20)
    and @link_total == (@exports_start - @links_start) / 8
}

fn read_manifest(manifest: [u8]) -> (Text, List<Import>) {
  claim every written_name: Text {
    every written: List<Import> {
      if manifest == format.manifest_bytes(written_name, written) {
        succeeds and result.0 == written_name and result.1 == written
      }
    }
  }

  var reader = cursor.new(manifest), imports = List<Import>()
  name = read_name(edit reader)
  while not reader.is_at_end() {
    invariant every written_name: Text {
      every written: List<Import> {
        if manifest == format.manifest_bytes(written_name, written) {
          name == written_name
            and imports.size <= written.size
            and imports == written[..imports.size]
            and reader.rest == written[imports.size..].flat_map(format.import_bytes)
        }
      }
    }

    imports.push(read_import(edit reader))
  }

  (name, imports)
}

fn read_import(edit reader: cursor.Cursor) -> Import {
  claim every written: Import {
    if (old reader.rest).starts_with(format.import_bytes(written)) {
      succeeds
        and result == written
        and old reader.rest == format.import_bytes(written) + reader.rest
    }
  }

  var imported = Import { name: read_name(edit reader), digest: [0; format.digest_size] }
  imported.digest.copy_from(reader.bytes(format.digest_size))
  imported
}

fn read_name(edit reader: cursor.Cursor) -> Text {
  claim every written: Text {
    if (old reader.rest).starts_with(format.name_bytes(written)) {
      succeeds and result == written and old reader.rest == format.name_bytes(written) + reader.rest
    }
  }

  reader.length_prefixed().utf8() else fail LoadError.damaged
}

// An object usually comes just after its descendants, so this asks for them all at once. Otherwise
// a reader would wait for each line of the cache in turn.
pub inline fn Contents.prefetch_term(self, offset: u32) {
  for line in 0..8 { @bytes.prefetch(Int(offset) + 8 - 64 * line) }
}

pub inline fn Contents.kind(self, offset: u32) -> u8 { @bytes[offset] }

pub inline fn Contents.shape(self, offset: u32) -> Shape { shape_at(@bytes, offset) }

pub inline fn shape_at(bytes: [u8], offset: u32) -> Shape {
  claim every item: Item {
    if items.reads_as(bytes, offset, item) { result.is_of(item, offset) }
  }

  header = bytes.load_le32(offset)
  kind = u8.wrap(header)
  if (header & format.long_flag) == 0 {
    field_count = (header >> 9) & format.max_short_fields
    return Shape { kind, fields_start: Int(offset) + 4, field_count, byte_count: header >> 20 }
  }

  Shape {
    kind,
    fields_start: Int(offset) + 12,
    field_count: bytes.load_le32(Int(offset) + 4),
    byte_count: bytes.load_le32(Int(offset) + 8),
  }
}

pub inline fn Contents.field(self, shape: Shape, index: Int) -> Field { shape.field(@bytes, index) }

pub inline fn Contents.object_bytes(self, shape: Shape) -> [u8] { shape.bytes(@bytes) }

// Gives the offset and the shape of each object in turn. In a forgery, the last may run past `end`.
pub type Objects { bytes: [u8], end: Offset, offset: Int = format.objects_start }

pub Objects is Iterator {
  inline fn next(edit self) -> (u32, Shape)? {
    if @offset >= @end { return none }
    start = u32(@offset)
    shape = shape_at(@bytes, start)
    @offset = shape.end()
    (start, shape)
  }
}

pub fn Contents.objects(self) -> Objects { Objects { bytes: @bytes, end: @links_start } }

pub fn Contents.before_manifest(self) -> [u8] {
  @bytes[..@bytes.load_le32(format.manifest_start_at)]
}

pub fn Contents.link_count(self) -> Size { @link_total }

pub fn Contents.link(self, index: Size) -> Link {
  require index < @link_count()

  at = @links_start + format.link_size * index
  Link { from: @bytes.load_le32(at), offset: @bytes.load_le32(at + 4) }
}

pub fn Contents.export_count(self) -> Size { (@names_start - @exports_start) / format.export_size }

pub fn Contents.export_field(self, index: Size) -> Field {
  Field { bits: @bytes.load_le32(@exports_start + format.export_size * index) }
}

pub fn Contents.export_name(self, index: Size) -> [u8] {
  at = @exports_start + format.export_size * index
  start = if index == 0 { @names_start } else { @bytes.load_le32(at - 4) }
  @bytes[start..@bytes.load_le32(at + 4)]
}

pub fn Contents.export_text(self, index: Size) -> Str {
  @export_name(index).utf8() else panic("an export's name isn't UTF-8")
}

pub fn Contents.find_export(self, name: Str) -> Field? {
  claim every exports: List<NamedTerm> {
    if @has_exports(exports) {
      (result is none) == every entry in exports { entry.name != name }
    }
  }

  claim every exports: List<NamedTerm> {
    every entry in exports {
      if @has_exports(exports) and entry.name == name {
        result is some(field) and @spells(field, entry.term)
      }
    }
  }

  var low = 0, high = @export_count()
  while low < high {
    invariant 0 <= low <= high <= @export_count()
    invariant every exports: List<NamedTerm> {
      if @has_exports(exports) {
        every index, entry in exports {
          (if index < low { entry.name < name }) and (if index >= high { entry.name >= name })
        }
      }
    }

    middle = (low + high) / 2
    if @export_name(middle).less(name) { low = middle + 1 } else { high = middle }
  }

  if low < @export_count() and @export_name(low) == name.bytes { @export_field(low) } else { none }
}

// Says whether the exports' names lie inside the image, are UTF-8, and are in rising order.
pub fn Contents.has_sound_export_names(self) -> Bool {
  var start = @names_start
  for index in 0..@export_count() {
    end = @bytes.load_le32(@exports_start + format.export_size * index + 4)
    name = @bytes.slice(start, end) else return false
    if name.utf8() is none { return false }
    if index > 0 and not @export_name(index - 1).less(name) { return false }
    start = end
  }

  true
}
