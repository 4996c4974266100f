// Writes objects so that no two are equal. An object's fields are already free of twins, so two
// objects are equal exactly when their bytes are.
//
// Twins have the same newest child, and most objects are written straight after theirs. Such an
// object can't have an earlier twin, and a later one knows where to look for it. Only the rest need
// the hash table.
import xxh
import ./format { Field }
import ./packed { Packed }
import ./writer { TooLarge, Writer }

type Entry { hash: u32, offset: u32 }

pub type Twins {
  // This uses linear probing, and is never more than half full.
  entries: List<Entry>,
  // Some bits of each entry's hash, or 0 if it's empty. These stay in the cache when `entries`
  // doesn't, and a search for a new object seldom reads anything else.
  tags: List<u8>,
  count: Size = 0,
  // The offset of the last object that was written. No object has the offset 1.
  last: u32 = 1,
}

// The table starts with about `size` entries.
pub fn Twins.new(size: Size) -> Twins {
  capacity = 1 << u64(max(size / 2, 8)).bit_width()
  Twins { entries: empty_entries(capacity), tags: List.filled(capacity, u8(0)) }
}

fn empty_entries(n: Size) -> List<Entry> { List.filled(n, Entry { hash: 0, offset: 0 }) }

// This and the next two return the offset of an equal object, which they add to `out` if there's
// none. Each finds only what it added itself, so an object's shape has to decide which is called.
pub inline fn Twins.add_leaf(edit self, edit out: Writer, leaf: Packed) -> u32 fails TooLarge {
  @add_packed(edit out, leaf, 0)
}

pub inline fn Twins.add_branch(
  edit self,
  edit out: Writer,
  kind: u8,
  field_count: Size,
  fields: [Field; 3],
) -> u32 fails TooLarge {
  @add_packed(edit out, Packed.branch(kind, field_count, fields), newest_child_of(fields))
}

pub fn Twins.add_other(edit self, edit out: Writer, kind: u8, fields: [Field], bytes: [u8]) -> u32
    fails TooLarge {
  newest_child = newest_child_of(fields)
  size = out.stage(kind, fields, bytes)
  if newest_child != @last {
    object = out.bytes_at(out.size, size)
    if newest_child != 0 {
      next = out.object_after(newest_child)
      if out.bytes_at(next, size) == object { return next }
    }

    hash = u32.wrap(xxh.xxh64(object))
    at = @probe(hash, offset => out.bytes_at(offset, size) == object)
    if @tags[at] != 0 { return @entries[at].offset }
    @insert(at, Entry { hash, offset: u32(out.size) })
  }

  @last = out.keep(size)
  @last
}

// Returns the largest offset in these fields, or 0.
inline fn newest_child_of(fields: [Field]) -> u32 {
  var newest: u32 = 0
  for field in fields { newest = max(newest, field.bits * u32(field.is_local())) }
  newest
}

inline fn Twins.add_packed(edit self, edit out: Writer, object: Packed, newest_child: u32) -> u32
    fails TooLarge {
  if newest_child != @last {
    if newest_child != 0 {
      next = out.object_after(newest_child)
      if object.is_at(out.buffer, next) { return next }
    }

    hash = object.hash()
    at = @probe(hash, offset => object.is_at(out.buffer, offset))
    if @tags[at] != 0 { return @entries[at].offset }
    @insert(at, Entry { hash, offset: u32(out.size) })
  }

  @last = out.add_packed(object)
  @last
}

// Returns the position of the twin's entry, or else of the empty one where it would be.
inline fn Twins.probe(self, hash: u32, is_twin: fn(u32) -> Bool) -> Int {
  mask = @tags.size - 1
  var at = Int(hash) & mask
  loop {
    if @tags[at] == 0 or (@tags[at] == tag_of(hash) and is_twin(@entries[at].offset)) { return at }
    at = (at + 1) & mask
  }
}

inline fn Twins.insert(edit self, at: Int, entry: Entry) {
  @entries[at] = entry
  @tags[at] = tag_of(entry.hash)
  @count += 1
  if 2 * @count > @entries.size { @grow() }
}

fn Twins.grow(edit self) {
  previous = replace(edit @entries, empty_entries(2 * @entries.size))
  for from, tag in replace(edit @tags, List.filled(2 * previous.size, u8(0))) {
    if tag == 0 { continue }
    at = @probe(previous[from].hash, _ => false)
    (@entries[at], @tags[at]) = (previous[from], tag)
  }
}

fn tag_of(hash: u32) -> u8 { u8(hash >> 24) | 1 }
