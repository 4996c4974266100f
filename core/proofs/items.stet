// An image's objects as claims see them, written from FORMAT.md. Nothing here is compiled.
//
// They're called items, to tell them from working objects. Like a layout, a list of them has a cell
// for each byte of the image, up to the end of its objects.
import ../format { Field }

pub spec data Item { kind: u8, fields: [Field], bytes: [u8] }

pub spec fn Item.is_short(self) -> Bool { @fields.size <= 2047 and @bytes.size <= 4095 }

pub spec fn Item.header_size(self) -> Int {
  if @is_short() { 4 } else { 12 }
}

pub spec fn Item.size(self) -> Int {
  claim result >= @header_size() + 4 * @fields.size + @bytes.size and result % 4 == 0

  @header_size() + 4 * @fields.size + (@bytes.size + 3) / 4 * 4
}

pub spec fn cells_of(item: Item) -> [Item?] {
  opaque

  claim result.size == item.size() and result[0] == item
  claim every at in 1..result.size { result[at] is none }
  claim count_of(result) == 1

  [some(item)] + empty_cells(item.size() - 1)
}

pub spec fn empty_cells(size: Int) -> [Item?] {
  claim result.size == max(size, 0) and count_of(result) == 0
  claim every cell in result { cell is none }

  if size <= 0 { [] } else { empty_cells(size - 1) + [none] }
}

pub spec fn count_of(items: [Item?]) -> Int { items.count(cell => cell is not none) }

pub spec fn item_at(items: [Item?], offset: Int) -> Item? {
  if 0 <= offset < items.size { items[offset] } else { none }
}

// The image has this item's header, fields and bytes at the offset.
pub spec fn reads_as(image: [u8], offset: Int, item: Item) -> Bool {
  fields_start = offset + item.header_size()
  bytes_start = fields_start + 4 * item.fields.size
  0 <= offset <= image.size - item.size()
    and (if item.is_short() {
      image.load_le32(offset) == item.kind + 512 * item.fields.size + 1_048_576 * item.bytes.size
    } else {
      image.load_le32(offset) == item.kind + 256
        and image.load_le32(offset + 4) == item.fields.size
        and image.load_le32(offset + 8) == item.bytes.size
    })
    and (every index, field in item.fields {
      image.load_le32(fields_start + 4 * index) == field.bits
    })
    and image[bytes_start..bytes_start + item.bytes.size] == item.bytes
    and every at in bytes_start + item.bytes.size..offset + item.size() { image[at] == 0 }
}

// These bytes are exactly that item.
pub spec fn encodes(bytes: [u8], item: Item) -> Bool {
  opaque

  bytes.size == item.size() and reads_as(bytes, 0, item)
}

pub spec fn is_at(image: [u8], offset: Int, item: Item) -> Bool {
  0 <= offset <= image.size - item.size() and encodes(image[offset..offset + item.size()], item)
}

// The items lie end to end, from offset 28.
pub spec fn are_end_to_end(items: [Item?]) -> Bool {
  items.size >= 28
    and items.size % 4 == 0
    and (items.size == 28 or items[28] is not none)
    and every offset, cell in items {
      if cell is some(item) {
        end = offset + item.size()
        offset >= 28
          and offset % 4 == 0
          and (end == items.size or item_at(items, end) is not none)
          and every inside in offset + 1..end { item_at(items, inside) is none }
      }
    }
}

pub spec fn holds(image: [u8], items: [Item?]) -> Bool {
  items.size <= image.size and are_end_to_end(items) and every offset, cell in items {
    if cell is some(item) { is_at(image, offset, item) }
  }
}

pub proof fn read_back(image: [u8], offset: Int, item: Item) {
  require is_at(image, offset, item)
  claim reads_as(image, offset, item)
}

// Bytes can be read in only one way, even if their end isn't known.
pub proof fn same_item(image: [u8], offset: Int, a: Item, b: Item) {
  require is_at(image, offset, a), is_at(image, offset, b)
  claim a == b
}

// An item can be written in only one way.
pub proof fn same_bytes(a: [u8], b: [u8], item: Item) {
  require encodes(a, item), encodes(b, item)
  claim a == b

  same_words(a, b, 0, item.header_size() / 4)
}

pub proof fn same_words(a: [u8], b: [u8], start: Int, count: Int) {
  require 0 <= start, 0 <= count, start + 4 * count <= min(a.size, b.size)
  require every index in 0..count {
    a.load_le32(start + 4 * index) == b.load_le32(start + 4 * index)
  }

  claim a[start..start + 4 * count] == b[start..start + 4 * count]

  if count > 0 { same_words(a, b, start, count - 1) }
}

// Two images that hold the same items have the same bytes, from any item on.
pub proof fn same_objects(a: [u8], b: [u8], items: [Item?], offset: Int) {
  require holds(a, items),
    holds(b, items),
    offset == items.size or item_at(items, offset) is not none
  decreases max(items.size - offset, 0)
  claim a[offset..items.size] == b[offset..items.size]

  if item_at(items, offset) is some(item) {
    end = offset + item.size()
    same_bytes(a[offset..end], b[offset..end], item)
    same_objects(a, b, items, end)
  }
}

pub proof fn still_holds(before: [u8], after: [u8], items: [Item?]) {
  require holds(before, items),
    items.size <= after.size,
    after[28..items.size] == before[28..items.size]
  claim holds(after, items)
}

pub proof fn append(image: [u8], items: [Item?], item: Item) {
  require holds(image, items), is_at(image, items.size, item)
  claim holds(image, items + cells_of(item))
}

pub spec fn has_no_twins(items: [Item?]) -> Bool {
  every offset, cell in items {
    cell is none or every earlier in 0..offset { items[earlier] != cell }
  }
}

// Adds an item, unless an equal one is there already.
pub spec fn with_item(items: [Item?], item: Item) -> [Item?] {
  if items.has(item) { items } else { items + cells_of(item) }
}

// Each of these fields that's an offset leads to one of the items, or is 0.
pub spec fn has_children(items: [Item?], fields: [Field]) -> Bool {
  every field in fields {
    not field.is_local() or field.bits == 0 or item_at(items, field.bits) is not none
  }
}
