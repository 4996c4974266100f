// Finds whether an object that has just been written is a twin of an earlier one. Its fields are
// already free of twins, so two objects are equal exactly when their bytes are.
import xxh

// An offset of 0 marks an empty entry.
type Entry { hash: u32, offset: u32 }

// Twins have the same newest child. Most objects are the first to have theirs, so those are filed
// under that child, in memory that's usually still in the cache. Only the rest need the hash table,
// where nearly every probe is a cache miss.
pub type Twins {
  // For each 4 bytes of the image, this has the first object whose newest child starts there, or 0.
  first_parents: List<u32> = [],
  // This uses linear probing, and is never more than half full.
  entries: List<Entry>,
  count: Size = 0,
}

pub fn Twins.new() -> Twins { Twins { entries: empty_entries(64) } }

fn empty_entries(n: Size) -> List<Entry> { List.filled(n, Entry { hash: 0, offset: 0 }) }

// The new object is all of `image` from `offset` on. Returns its twin's offset, or else remembers
// the object and returns `offset`. `newest_child` is the largest offset in its fields, or 0.
pub inline fn Twins.find_or_add(edit self, image: [u8], offset: u32, newest_child: u32) -> u32 {
  if newest_child != 0 {
    at = newest_child / 4
    if at >= @first_parents.size { @first_parents.grow_to(at + 1024, 0) }
    first = copy @first_parents[at]
    if first == 0 {
      @first_parents[at] = offset
      return offset
    }

    if image[first..].starts_with(image[offset..]) { return first }
  }

  @find_or_add_by_hash(image, offset)
}

fn Twins.find_or_add_by_hash(edit self, image: [u8], offset: u32) -> u32 {
  object = image[offset..]
  hash = u32.wrap(xxh.xxh64(object))
  mask = @entries.size - 1
  var at = Int(hash) & mask
  while @entries[at].offset != 0 {
    entry = @entries[at]
    if entry.hash == hash and image[entry.offset..].starts_with(object) { return entry.offset }
    at = (at + 1) & mask
  }

  @entries[at] = Entry { hash, offset }
  @count += 1
  if 2 * @count > @entries.size { @grow() }
  offset
}

fn Twins.grow(edit self) {
  previous = replace(edit @entries, empty_entries(2 * @entries.size))
  mask = @entries.size - 1
  for entry in previous {
    if entry.offset == 0 { continue }
    var at = Int(entry.hash) & mask
    while @entries[at].offset != 0 { at = (at + 1) & mask }
    @entries[at] = entry
  }
}
