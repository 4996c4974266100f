// The first pass of sealing, which writes each object after its children, and merges twins on the
// way up. If no cycle is reached, what it writes are the image's objects.
import ./format { Field }
import ./links { Links }
import ./space { Space }
import ./word { Word }
import ./writer { TooLarge, Writer }

// Besides these, an object's mark can be its offset in the draft. An object is unsettled while it
// waits for its children, and for good if it reaches a cycle.
const unseen: u32 = 0
const unsettled: u32 = 1

// This stands in a field for an unsettled object.
const hole = Field { bits: 0 }

// An object that reaches a cycle. Its label is the offset at which it was written, holes and all,
// so two have the same label if they differ only in what fills the holes.
pub data CyclicObject { address: Size, label: u32 }

// An object that's waiting for a child, and the field that it will go on from.
type Frame { address: Size, next: Size }

// A draft is never larger than its image, since objects that differ here differ there too.
pub data Draft {
  out: Writer,
  links: Links = Links(),
  // This has a mark for each 8 bytes of the heap.
  marks: List<u32>,
  cyclic: List<CyclicObject> = [],
  // The stack is a list, since a term can be millions of objects deep.
  frames: List<Frame> = [],
  // This has the roots that are done, and then the fields so far of each object that's waiting.
  fields: List<Field> = [],
}

// An image that only lacks its tables.
pub data Copied { out: Writer, links: Links, root_fields: List<Field> }

pub fn Draft.new(space: Space, max_size: Size) -> Draft {
  Draft { out: Writer(max_size), marks: List.filled(space.size() / 8, unseen) }
}

pub fn Draft.into_copied(take self) -> Copied {
  require @cyclic.is_empty()

  Draft { out, links, fields, .. } = take self
  Copied { out, links, root_fields: fields }
}

// Writes all that a root reaches, and pushes the root on `fields`.
pub fn Draft.add_root(edit self, space: Space, root: Word) fails TooLarge {
  if @push_if_known(root) { return }

  var address = root.address(), next = 0
  loop {
    if next < space.header(address).field_count() {
      child = space.field(address, next)
      next += 1
      if not @push_if_known(child) {
        @frames.push(Frame { address, next })
        (address, next) = (child.address(), 0)
      }
    } else {
      @write_object(space, address)
      parent = @frames.pop() else return
      (address, next) = (parent.address, parent.next)
    }
  }
}

// Pushes a word on `fields`, unless it's an unseen object. Then it marks that, and returns false.
inline fn Draft.push_if_known(edit self, word: Word) -> Bool {
  if not word.is_working() {
    field = @links.field_for(word)
    @fields.push(field)
    return true
  }

  edit mark = @marks[word.address() / 8]
  if mark == unseen {
    mark = unsettled
    return false
  }

  @fields.push(if mark == unsettled { hole } else { Field.of_local(mark) })
  true
}

// Writes an object whose fields are at the end of `fields`, and puts the object there instead.
inline fn Draft.write_object(edit self, space: Space, address: Size) fails TooLarge {
  header = space.header(address)
  first = @fields.size - header.field_count()
  offset = u32(@out.add_once(header.kind(), @fields[first..], space.bytes(address)))
  reaches_cycle = @fields[first..].has(hole)
  @fields.truncate(first)
  if reaches_cycle {
    @cyclic.push(CyclicObject { address, label: offset })
    @fields.push(hole)
  } else {
    @marks[address / 8] = offset
    @fields.push(Field.of_local(offset))
  }
}
