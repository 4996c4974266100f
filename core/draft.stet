// The first pass of sealing, which writes each object after its children, and merges twins on the
// way up. If no cycle is reached, what it writes are the image's objects.
import ./contents
import ./format { Field }
import ./links { Links }
import ./marks { Marks }
import ./packed { Packed }
import ./partition { Edge }
import ./space { Space }
import ./twins { Twins }
import ./word { Address, Word }
import ./writer { TooLarge, Writer }

// An object's mark is its offset in the draft, or else one of these, or 2n + 1 if it has turned out
// to be cyclic object number n. A cyclic object is one that reaches a cycle.
const unseen: u32 = 0
const waiting: u32 = 1

// This stands in a field for an object that's cyclic, as one that's met while it's waiting must be.
pub const hole = Field { bits: 0 }

// An object that's waiting for a child, and the addresses of the fields that it has left.
type Frame { address: Address, next: Int, end: Int }

// A draft is never larger than its image, since objects that differ here differ there too.
pub data Draft {
  out: Writer,
  twins: Twins,
  links: Links,
  // This has the roots that are done, and then the fields so far of each object that's waiting.
  fields: List<Field> = [],
  // A cyclic object's label is the offset at which it was written, holes and all, so two have the
  // same label if they differ only in what fills the holes. Each hole has an edge.
  labels: List<u32> = [],
  edges: List<Edge> = [],
  // The numbers of the roots that are cyclic objects, in order.
  cyclic_roots: List<u32> = [],
  // A packed leaf has no mark, since finding its twin is as quick.
  marks: Marks,
  // The stack is a list, since a term can be millions of objects deep.
  frames: List<Frame> = [],
  // These are the last cyclic objects, whose holes have no edges yet.
  unconnected: List<Address> = [],
}

// An image that only lacks its tables. `targets` has the object that each link leads to.
pub data Copied { out: Writer, targets: List<Word>, root_fields: List<Field> }

// The number of roots is only used to guess how large the tables should start.
pub fn Draft.new(space: Space, root_count: Size, max_size: Size) -> Draft {
  table_size = min(32 * root_count, space.size() / 32)
  Draft {
    out: Writer(max_size),
    twins: Twins(table_size),
    links: Links(min(table_size, 4096)),
    marks: Marks(space.size()),
  }
}

pub fn Draft.into_copied(take self) -> Copied {
  Draft { out, links, fields, .. } = take self
  Copied { out, targets: links.targets, root_fields: fields }
}

// Writes all that the roots reach, and pushes the roots on `fields`.
pub fn Draft.add_roots(edit self, space: Space, roots: [Word]) fails TooLarge {
  for at, root in roots {
    if roots.get(at + 2) is some(later) and later.is_working() {
      space.prefetch_term(later.address())
    }

    if not @push_if_known(space, root) { @add_unseen(space, root.address()) }
    if @fields.last() == hole { @cyclic_roots.push(@marks.get(root.address()) / 2) }
  }

  @connect_holes(space)
}

fn Draft.add_unseen(edit self, space: Space, root: Address) fails TooLarge {
  var frame = frame_for(space, root)
  loop {
    if frame.next < frame.end {
      child = Word { bits: space.memory.load_le64(frame.next) }
      frame.next += 8
      if not @push_if_known(space, child) {
        @frames.push(frame)
        frame = frame_for(space, child.address())
      }
    } else {
      @write_object(space, frame.address)
      frame = @frames.pop() else return
    }
  }
}

inline fn frame_for(space: Space, address: Address) -> Frame {
  Frame { address, next: address + 8, end: address + 8 + 8 * space.header(address).field_count() }
}

// Pushes a word on `fields`, unless it's an unseen object. Then it marks that, and returns false.
inline fn Draft.push_if_known(edit self, space: Space, word: Word) -> Bool fails TooLarge {
  if not word.is_working() {
    field = @links.field_for(word)
    @fields.push(field)
    return true
  }

  address = word.address()
  header = space.header(address)
  if packed.is_leaf(header.field_count(), header.byte_count()) {
    bytes = if header.byte_count() == 0 { 0 } else { space.memory.load_le64(address + 8) }
    offset = @twins.add_leaf(edit @out, Packed.leaf(header.kind(), header.byte_count(), bytes))
    @fields.push(Field.of_local(offset))
    return true
  }

  mark = @marks.visit(address, waiting)
  if mark == unseen { return false }
  @fields.push(if mark % 2 == 1 { hole } else { Field.of_local(mark) })
  true
}

// Writes an object whose fields are at the end of `fields`, and puts the object there instead.
inline fn Draft.write_object(edit self, space: Space, address: Address) fails TooLarge {
  header = space.header(address)
  count = header.field_count()
  first = @fields.size - count
  var offset: u32 = 0, is_cyclic = false
  if packed.is_branch(count, header.byte_count()) {
    fields = packed.three_fields(count, index => @fields[first + index])
    offset = @twins.add_branch(edit @out, header.kind(), count, fields)
    is_cyclic = (fields[0] == hole) | (fields[1] == hole) | (fields[2] == hole)
  } else {
    offset = @twins.add_other(edit @out, header.kind(), @fields[first..], space.bytes(address))
    is_cyclic = @fields[first..].has(hole)
  }

  @fields.truncate(first)
  if is_cyclic {
    @marks.set(address, u32(2 * @labels.size + 1))
    @labels.push(offset)
    @unconnected.push(address)
    @fields.push(hole)
  } else {
    @marks.set(address, offset)
    @fields.push(Field.of_local(offset))
  }
}

fn Draft.connect_holes(edit self, space: Space) {
  first = @labels.size - @unconnected.size
  for at, address in @unconnected.take() {
    shape = contents.shape_at(@out.buffer, @labels[first + at])
    for position in 0..shape.field_count {
      if shape.field(@out.buffer, position) == hole {
        target = @marks.get(space.field(address, position).address()) / 2
        @edges.push(Edge { source: u32(first + at), position: u32(position), target })
      }
    }
  }
}
