// Numbers the sealed objects that a new image points to, and the images that hold them. Both go in
// order of first use, so the slots that this session happens to use don't affect the bytes.
import splitmix
import ./format { Field, Link, first_uses }
import ./proofs/probing { is_on_the_way }
import ./word { Word }

pub type Links {
  pub readonly targets: List<Word> = [],
  // A hash table of the links' fields, with 0 where it's empty. It's at most a quarter full.
  fields: List<Field>,
}
  // No object has two links.
  claim every index, target in @targets {
    every earlier in 0..index { @targets[earlier] != target }
  }
  claim @fields.size.is_power_of_two() and is_table_of(@fields, @targets, @targets.size)

// The table has the first `count` links, and a search gets to each before it meets an empty entry.
spec fn is_table_of(fields: [Field], targets: [Word], count: Int) -> Bool {
  fields.size > 0
    and count <= targets.size
    and (every at, field in fields {
      if field.is_link() {
        field.link_index() < count
          and is_unbroken(fields, hash_of(targets[field.link_index()]) % fields.size, at)
      }
    })
    and every index in 0..count {
      any field in fields { field.is_link() and field.link_index() == index }
    }
}

spec fn is_unbroken(fields: [Field], from: Int, to: Int) -> Bool {
  every at, field in fields { field.is_link() or not is_on_the_way(at, from, to) }
}

// The table starts with about `size` entries.
pub fn Links.new(size: Size) -> Links {
  claim result.targets.is_empty()

  Links { fields: empty_fields(1 << u64(max(size / 2, 8)).bit_width()) }
}

fn empty_fields(n: Size) -> List<Field> { List.filled(n, Field { bits: 0 }) }

// Returns the field for an integer or a sealed object. The object itself isn't read.
pub inline fn Links.field_for(edit self, word: Word) -> Field {
  require not word.is_working()
  claim if word.is_int() {
    result.bits == word.bits and @targets == old @targets
  } else {
    result.is_link()
      and @targets.get(result.link_index()) == word
      and @targets == if (old @targets).has(word) { old @targets } else { old @targets + [word] }
  }

  if word.is_int() { return Field { bits: u32(word.bits) } }
  at = probe(@fields, @targets, word)
  if @fields[at].is_link() { @fields[at] } else { @insert(at, word) }
}

// Returns the position of the link to this object, or else of the empty entry where it would be.
inline fn probe(fields: [Field], targets: [Word], target: Word) -> Int {
  proved require fields.size.is_power_of_two()
  spec home = hash_of(target) % fields.size
  claim 0 <= result < fields.size and is_unbroken(fields, home, result)
  claim if fields[result].is_link() { targets.get(fields[result].link_index()) == target }
  claim every at, field in fields {
    if is_on_the_way(at, home, result) { targets.get(field.link_index()) != target }
  }

  mask = fields.size - 1
  var at = hash_of(target) & mask
  while fields[at].is_link() and targets[fields[at].link_index()] != target {
    // Every entry that has been passed is a link to some other object.
    invariant every passed, field in fields {
      if is_on_the_way(passed, home, at) {
        field.is_link() and targets.get(field.link_index()) != target
      }
    }

    at = (at + 1) & mask
  }

  at
}

inline fn hash_of(target: Word) -> Int { Int(splitmix.mix(target.bits) >> 32) }

fn Links.insert(edit self, at: Int, target: Word) -> Field {
  proved require 0 <= at < @fields.size and not @fields[at].is_link() and not @targets.has(target)
  proved require is_unbroken(@fields, hash_of(target) % @fields.size, at)
  claim @targets == old @targets + [target]
    and result.is_link()
    and result.link_index() == old @targets.size

  field = Field.of_link(@targets.size)
  @fields[at] = field
  @targets.push(target)
  if 4 * @targets.size > @fields.size {
    @fields = empty_fields(2 * @fields.size)
    for index in 0..@targets.size {
      invariant @fields.size.is_power_of_two() and is_table_of(@fields, @targets, index)

      @fields[probe(@fields, @targets, @targets[index])] = Field.of_link(index)
    }
  }

  field
}

// Returns the image's table of links, and the slot of each image that it imports.
pub fn tables_for(targets: [Word]) -> (List<Link>, List<u32>) {
  claim result.1 == first_uses(targets.map(target => target.slot()))
    and result.0.size == targets.size
  claim every at, link in result.0 {
    result.1.get(link.from) == targets[at].slot() and link.offset == targets[at].offset()
  }

  var imports = Map<u32, u32>(), links = List<Link>()
  links.reserve_exact(targets.size)
  for done, target in targets {
    invariant imports.keys() == first_uses(targets[..done].map(it => it.slot()))
      and links.size == done
    invariant every slot, position in imports { imports.keys().get(position) == slot }
    invariant every at, link in links {
      imports.keys().get(link.from) == targets[at].slot() and link.offset == targets[at].offset()
    }

    next = u32(imports.size)
    links.push(Link { from: imports.get_or_insert(target.slot(), next), offset: target.offset() })
  }

  (links, imports.keys())
}
