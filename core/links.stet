// Numbers the sealed objects that a new image points to, and the images that hold them. Both go in
// order of first use, so the slots that this session happens to use don't affect the bytes.
import ./format { Field, Link }
import ./word { Word }

pub type Links {
  pub readonly targets: List<Word> = [],
  // A hash table of the links' fields, with 0 where it's empty. It's at most a quarter full.
  fields: List<Field>,
}

// The table starts with about `size` entries.
pub fn Links.new(size: Size) -> Links {
  Links { fields: empty_fields(1 << u64(max(size / 2, 8)).bit_width()) }
}

fn empty_fields(n: Size) -> List<Field> { List.filled(n, Field { bits: 0 }) }

// Returns the field for an integer or a sealed object. The object itself isn't read.
pub inline fn Links.field_for(edit self, word: Word) -> Field {
  require not word.is_working()

  if word.is_int() { return Field { bits: u32(word.bits) } }
  at = @probe(word)
  if @fields[at].is_link() { @fields[at] } else { @insert(at, word) }
}

// Returns the position of the link to this object, or else of the empty entry where it would be.
inline fn Links.probe(self, target: Word) -> Int {
  mask = @fields.size - 1
  var at = Int((target.bits *% 0x9e37_79b9_7f4a_7c15) >> 32) & mask
  while @fields[at].is_link() and @targets[@fields[at].link_index()] != target {
    at = (at + 1) & mask
  }

  at
}

fn Links.insert(edit self, at: Int, target: Word) -> Field {
  field = Field.of_link(@targets.size)
  @fields[at] = field
  @targets.push(target)
  if 4 * @targets.size > @fields.size {
    @fields = empty_fields(2 * @fields.size)
    for index in 0..@targets.size { @fields[@probe(@targets[index])] = Field.of_link(index) }
  }

  field
}

// Returns the image's table of links, and the slot of each image that it imports.
pub fn tables_for(targets: [Word]) -> (List<Link>, List<u32>) {
  var imports = Map<u32, u32>()
  links = targets.map(target => {
    next = u32(imports.size)
    Link { from: imports.get_or_insert(target.slot(), next), offset: target.offset() }
  })

  (links, imports.keys())
}
