// Writes objects so that no two are equal. An object's fields are already free of twins, so two
// objects are equal exactly when their bytes are.
//
// Twins have the same newest child, and most objects are written straight after theirs. Such an
// object can't have an earlier twin, and a later one knows where to look for it. Only the rest need
// the hash table.
import xxh
import ./format { Field }
import ./packed { Packed }
import ./proofs/items { Item }
import ./proofs/probing { is_on_the_way }
import ./writer { TooLarge, Writer }

type Entry { hash: u32, offset: u32 }

pub type Twins {
  // This uses linear probing, and is never more than half full.
  entries: List<Entry>,
  // Some bits of each entry's hash, or 0 if it's empty. These stay in the cache when `entries`
  // doesn't, and a search for a new object seldom reads anything else.
  tags: List<u8>,
  count: Size = 0,
  // The offset of the last object that was written. No object has the offset 1.
  last: u32 = 1,
}
  claim @entries.size == @tags.size and @tags.size.is_power_of_two()
  claim is_probeable(@entries, @tags)

// A search from an entry's hash gets to that entry before it meets an empty one.
spec fn is_probeable(entries: [Entry], tags: [u8]) -> Bool {
  entries.size == tags.size and every at, tag in tags {
    tag == 0
      or (tag == tag_of(entries[at].hash) and is_unbroken(tags, entries[at].hash % tags.size, at))
  }
}

spec fn is_unbroken(tags: [u8], from: Int, to: Int) -> Bool {
  every at, tag in tags { tag != 0 or not is_on_the_way(at, from, to) }
}

spec fn Twins.has(self, entry: Entry) -> Bool { is_among(entry, @entries, @tags) }

spec fn is_among(entry: Entry, entries: [Entry], tags: [u8]) -> Bool {
  any at, tag in tags { tag != 0 and entries.get(at) == entry }
}

// No two of the writer's objects are equal, and each can be found in one of the two ways.
pub spec fn Twins.is_index_of(self, out: Writer) -> Bool { out.is_sound() and @indexes(out.items) }

spec fn Twins.indexes(self, written: [Item?]) -> Bool {
  items.has_no_twins(written)
    and (if items.item_at(written, @last) is some(item) {
      @last + item.size() == written.size
    } else {
      @last == 1 and written.size == 28
    })
    and (every entry: Entry {
      if @has(entry) {
        items.item_at(written, entry.offset) is some(item) and has_hash(item, entry.hash)
      }
    })
    and every offset, cell in written {
      if cell is some(item) {
        newest_of(item.fields) < offset
          and (follows_its_child(written, offset, item)
            or any entry: Entry { @has(entry) and entry.offset == offset })
      }
    }
}

// The item was written straight after its newest child.
spec fn follows_its_child(written: [Item?], offset: Int, item: Item) -> Bool {
  items.item_at(written, newest_of(item.fields)) is some(child)
    and newest_of(item.fields) + child.size() == offset
}

spec fn newest_of(fields: [Field]) -> Int {
  claim every field in fields { not field.is_local() or field.bits <= result }
  claim result == 0 or any field in fields { field.is_local() and field.bits == result }

  field = fields.last() else return 0
  max(newest_of(fields[..fields.size - 1]), if field.is_local() { Int(field.bits) } else { 0 })
}

spec fn is_packed(item: Item) -> Bool {
  (item.fields.is_empty() and item.bytes.size <= 8)
    or (1 <= item.fields.size <= 3 and item.bytes.is_empty())
}

// An item's shape decides how it's hashed, so its twin has the same hash.
spec fn has_hash(item: Item, hash: u32) -> Bool {
  opaque

  if is_packed(item) {
    every object: Packed {
      if object.is_exact() and object.item == item { object.hash() == hash }
    }
  } else {
    every bytes: List<u8> {
      if items.encodes(bytes, item) { u32.wrap(xxh.xxh64(bytes)) == hash }
    }
  }
}

// The item is at `offset`, and it has only been added if it had no twin.
pub spec fn Twins.has_added(self, out: Writer, before: [Item?], item: Item, offset: Int) -> Bool {
  @is_index_of(out)
    and out.items == items.with_item(before, item)
    and items.item_at(out.items, offset) == item
}

// This is the argument at the top of the file. A twin is after the newest child or in the table,
// and there's none if that child is the last object.
proof fn Twins.where_a_twin_is(self, written: [Item?], item: Item) {
  require @indexes(written), items.are_end_to_end(written), items.has_children(written, item.fields)

  spec newest = newest_of(item.fields)
  claim newest < written.size and (newest == 0 or items.item_at(written, newest) is not none)
  claim if newest == @last { not written.has(item) }
  claim if newest != @last and items.item_at(written, newest) is some(child) {
    items.item_at(written, newest + child.size()) is not none
  }

  claim every offset, cell in written {
    if cell == item {
      follows_its_child(written, offset, item) or any entry: Entry {
        @has(entry) and entry.offset == offset and has_hash(item, entry.hash)
      }
    }
  }
}

// Comparing bytes at an object's offset is comparing objects.
proof fn compare_bytes(out: Writer, item: Item) {
  require out.is_sound()
  claim every offset, cell in out.items {
    if cell is some(found) { items.is_at(out.buffer, offset, item) == (found == item) }
  } by {
    if cell is some(found) and items.is_at(out.buffer, offset, item) {
      items.same_item(out.buffer, offset, found, item)
    }
  }
}

proof fn Twins.index_one_more(self, earlier: Twins, written: [Item?], item: Item, hash: u32) {
  require earlier.indexes(written), items.are_end_to_end(written), not written.has(item)
  require @last == written.size, newest_of(item.fields) < written.size
  require if newest_of(item.fields) == earlier.last {
    @entries == earlier.entries and @tags == earlier.tags
  } else {
    has_hash(item, hash) and every entry: Entry {
      @has(entry) == (earlier.has(entry) or (entry.hash == hash and entry.offset == written.size))
    }
  }

  claim @indexes(written + items.cells_of(item))

  prove newest_of(item.fields) == earlier.last or @has(Entry { hash, offset: @last })
}

// The table starts with about `size` entries.
pub fn Twins.new(size: Size) -> Twins {
  claim result.indexes(items.empty_cells(28))

  capacity = 1 << u64(max(size / 2, 8)).bit_width()
  Twins { entries: empty_entries(capacity), tags: List.filled(capacity, u8(0)) }
}

fn empty_entries(n: Size) -> List<Entry> { List.filled(n, Entry { hash: 0, offset: 0 }) }

// This and the next two return the offset of an equal object, which they add to `out` if there's
// none. Each finds only what it added itself, so an object's shape has to decide which is called.
pub inline fn Twins.add_leaf(edit self, edit out: Writer, leaf: Packed) -> u32 fails TooLarge {
  claim if succeeds
      and (old self).is_index_of(old out)
      and leaf.is_exact()
      and leaf.item.fields.is_empty()
      and is_packed(leaf.item) {
    @has_added(out, old out.items, leaf.item, result)
  }

  @add_packed(edit out, leaf, 0)
}

pub inline fn Twins.add_branch(
  edit self,
  edit out: Writer,
  kind: u8,
  field_count: Size,
  fields: [Field; 3],
) -> u32 fails TooLarge {
  require 1 <= field_count <= 3
  spec item = Item { kind, fields: fields[..field_count], bytes: [] }
  spec is_proper = (old self).is_index_of(old out)
    and items.has_children(old out.items, item.fields)
    and every field in fields { item.fields.has(field) }
  claim if succeeds and is_proper { @has_added(out, old out.items, item, result) }

  @add_packed(edit out, Packed.branch(kind, field_count, fields), newest_child_of(fields))
}

pub fn Twins.add_other(edit self, edit out: Writer, kind: u8, fields: [Field], bytes: [u8]) -> u32
    fails TooLarge {
  spec item = Item { kind, fields, bytes }
  spec is_proper = (old self).is_index_of(old out)
    and items.has_children(old out.items, fields)
    and not is_packed(item)
  claim if succeeds and is_proper { @has_added(out, old out.items, item, result) }

  newest_child = newest_child_of(fields)
  size = out.stage(kind, fields, bytes)
  proof if is_proper {
    @where_a_twin_is(out.items, item)
    compare_bytes(out, item)
  }

  spec var new_hash: u32 = 0
  if newest_child != @last {
    object = out.bytes_at(out.size, size)
    prove every other: List<u8> {
      if items.encodes(other, item) { other == object }
    } by {
      if items.encodes(other, item) { items.same_bytes(other, object, item) }
    }

    if newest_child != 0 {
      next = out.object_after(newest_child)
      if out.bytes_at(next, size) == object { return next }
    }

    hash = u32.wrap(xxh.xxh64(object))
    at = @probe(hash, offset => out.bytes_at(offset, size) == object)
    if @tags[at] != 0 { return @entries[at].offset }
    @insert(at, Entry { hash, offset: u32(out.size) })
    spec new_hash = hash
  }

  prove if is_proper { not out.items.has(item) }
  @last = out.keep(size)
  proof if is_proper { @index_one_more(old self, old out.items, item, new_hash) }
  @last
}

// Returns the largest offset in these fields, or 0.
inline fn newest_child_of(fields: [Field]) -> u32 {
  claim result == newest_of(fields)

  var newest: u32 = 0
  for field in fields { newest = max(newest, field.bits * u32(field.is_local())) }
  newest
}

inline fn Twins.add_packed(edit self, edit out: Writer, object: Packed, newest_child: u32) -> u32
    fails TooLarge {
  spec item = object.item
  spec is_proper = (old self).is_index_of(old out)
    and items.has_children(old out.items, item.fields)
    and object.is_exact()
    and is_packed(item)
    and newest_child == newest_of(item.fields)
  claim if succeeds and is_proper { @has_added(out, old out.items, item, result) }

  proof if is_proper {
    @where_a_twin_is(out.items, item)
    compare_bytes(out, item)
    prove every other: Packed {
      if other.is_exact() and other.item == item { other.hash() == object.hash() }
    } by {
      if other.is_exact() and other.item == item { object.is_unique(other) }
    }
  }

  if newest_child != @last {
    if newest_child != 0 {
      next = out.object_after(newest_child)
      if object.is_at(out.buffer, next) { return next }
    }

    hash = object.hash()
    at = @probe(hash, offset => object.is_at(out.buffer, offset))
    if @tags[at] != 0 { return @entries[at].offset }
    @insert(at, Entry { hash, offset: u32(out.size) })
  }

  prove if is_proper { not out.items.has(item) }
  @last = out.add_packed(object)
  proof if is_proper {
    @index_one_more(old self, old out.items, item, object.hash())
  }

  @last
}

// Returns the position of the twin's entry, or else of the empty one where it would be.
inline fn Twins.probe(self, hash: u32, is_twin: fn(u32) -> Bool) -> Int {
  claim 0 <= result < @tags.size and is_unbroken(@tags, hash % @tags.size, result)
  claim if @tags[result] != 0 { is_twin(@entries[result].offset) }
  claim if @tags[result] == 0 {
    every entry: Entry {
      if @has(entry) and entry.hash == hash { not is_twin(entry.offset) }
    }
  }

  mask = @tags.size - 1
  var at = Int(hash) & mask
  loop {
    invariant 0 <= at < @tags.size
    invariant every passed, tag in @tags {
      if is_on_the_way(passed, hash % @tags.size, at) {
        tag != 0 and (tag != tag_of(hash) or not is_twin(@entries[passed].offset))
      }
    }

    if @tags[at] == 0 or (@tags[at] == tag_of(hash) and is_twin(@entries[at].offset)) { return at }
    at = (at + 1) & mask
  }
}

inline fn Twins.insert(edit self, at: Int, entry: Entry) {
  proved require 0 <= at < @tags.size
    and @tags[at] == 0
    and is_unbroken(@tags, entry.hash % @tags.size, at)
  claim @last == old @last
  claim every other: Entry { @has(other) == ((old self).has(other) or other == entry) }

  @entries[at] = entry
  @tags[at] = tag_of(entry.hash)
  @count += 1
  if 2 * @count > @entries.size { @grow() }
}

fn Twins.grow(edit self) {
  claim @last == old @last
  claim every entry: Entry { @has(entry) == (old self).has(entry) }

  previous = replace(edit @entries, empty_entries(2 * @entries.size))
  for from, tag in replace(edit @tags, List.filled(2 * previous.size, u8(0))) {
    // The new table has just the entries that have been passed in the old one.
    invariant every entry: Entry {
      @has(entry) == is_among(entry, previous, (old @tags)[..from])
    }

    if tag == 0 { continue }
    at = @probe(previous[from].hash, _ => false)
    (@entries[at], @tags[at]) = (previous[from], tag)
  }
}

fn tag_of(hash: u32) -> u8 { u8(hash >> 24) | 1 }
