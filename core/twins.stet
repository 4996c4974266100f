// Finds whether an object that has just been written is a twin of an earlier one. Its fields are
// already free of twins, so two objects are equal exactly when their bytes are.
import xxh

// An offset of 0 marks an empty entry.
type Entry { hash: u32, offset: u32 }

// This is a hash table with linear probing, which is never more than half full.
pub type Twins { entries: List<Entry>, count: Size }

pub fn Twins.new() -> Twins { Twins { entries: empty_entries(64), count: 0 } }

fn empty_entries(n: Size) -> List<Entry> { List.filled(n, Entry { hash: 0, offset: 0 }) }

// The new object is all of `image` from `offset` on. Returns its twin's offset, or else remembers
// the object and returns `offset`.
pub fn Twins.find_or_add(edit self, image: [u8], offset: u32) -> u32 {
  object = image[offset..]
  hash = u32.wrap(xxh.xxh64(object))
  mask = @entries.size - 1
  var at = Int(hash) & mask
  while @entries[at].offset != 0 {
    entry = @entries[at]
    if entry.hash == hash and image[entry.offset..].starts_with(object) { return entry.offset }
    at = (at + 1) & mask
  }

  @entries[at] = Entry { hash, offset }
  @count += 1
  if 2 * @count > @entries.size { @grow() }
  offset
}

fn Twins.grow(edit self) {
  previous = replace(edit @entries, empty_entries(2 * @entries.size))
  mask = @entries.size - 1
  for entry in previous {
    if entry.offset == 0 { continue }
    var at = Int(entry.hash) & mask
    while @entries[at].offset != 0 { at = (at + 1) & mask }
    @entries[at] = entry
  }
}
