// Numbers the sealed objects that a new image points to, and the images that hold them. Both go in
// order of first use, so the slots that this session happens to use don't affect the bytes.
import ./format { Field, Link }
import ./word { Word }

pub type Links {
  pub readonly table: List<Link> = [],
  index_by_word: Map<u64, u32> = Map(),
  import_by_slot: Map<u32, u32> = Map(),
}

pub fn Links.new() -> Links { Links {} }

// Returns the field for an integer or a sealed object. The object itself isn't read.
pub inline fn Links.field_for(edit self, word: Word) -> Field {
  require not word.is_working()

  if word.is_int() { Field { bits: u32(word.bits) } } else { Field.of_link(@index_of(word)) }
}

fn Links.index_of(edit self, word: Word) -> u32 {
  index = copy @index_by_word.get_or_insert(word.bits, u32(@table.size))
  if index == @table.size {
    next_import = u32(@import_by_slot.size)
    from = @import_by_slot.get_or_insert(word.slot(), next_import)
    @table.push(Link { from, offset: word.offset() })
  }

  index
}

// Returns the slot of each image that's imported.
pub fn Links.import_slots(self) -> List<u32> { @import_by_slot.keys() }
