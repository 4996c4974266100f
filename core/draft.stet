// The first pass of sealing, which writes each object after its children, and merges twins on the
// way up. If no cycle is reached, what it writes are the image's objects.
part proofs/draft

import ./contents
import ./format { Field }
import ./links { Links }
import ./marks { Marks }
import ./packed { Packed }
import ./partition { Edge }
import ./proofs/items { Item }
import ./proofs/layout { Object }
import ./proofs/terms { Imported, Plain, Term, World }
import ./space { Header, Space }
import ./twins { Twins }
import ./word { Address, Word }
import ./writer { TooLarge, Writer }

// An object's mark is its offset in the draft, or else one of these, or 2n + 1 if it has turned out
// to be cyclic object number n. A cyclic object is one that reaches a cycle.
const unseen: u32 = 0
const waiting: u32 = 1

// This stands in a field for an object that's cyclic, as one that's met while it's waiting must be.
pub const hole = Field { bits: 0 }

// An object that's waiting for a child, and the addresses of the fields that it has left.
type Frame { address: Address, next: Int, end: Int }

// A draft is never larger than its image, since objects that differ here differ there too.
pub data Draft {
  out: Writer,
  twins: Twins,
  links: Links,
  // This has the roots that are done, and then the fields so far of each object that's waiting.
  fields: List<Field> = [],
  // A cyclic object's label is the offset at which it was written, holes and all, so two have the
  // same label if they differ only in what fills the holes. Each hole has an edge.
  labels: List<u32> = [],
  edges: List<Edge> = [],
  // The numbers of the roots that are cyclic objects, in order.
  cyclic_roots: List<u32> = [],
  // A packed leaf has no mark, since finding its twin is as quick.
  marks: Marks,
  // The stack is a list, since a term can be millions of objects deep.
  frames: List<Frame> = [],
  // These are the last cyclic objects, whose holes have no edges yet.
  unconnected: List<Address> = [],
  // What's being sealed, the term for each of `fields`, and the objects that are marked as waiting.
  world: ProofOnly<World>,
  pushed: ProofOnly<List<Term>> = proof_only([]),
  open: ProofOnly<List<Int>> = proof_only([]),
}

// An image that only lacks its tables. `targets` has the object that each link leads to.
pub data Copied { out: Writer, targets: List<Word>, root_fields: List<Field> }

// The objects, links and fields are the plain sealer's for these terms, and read back as them.
pub spec fn Copied.is_sealed_form(self, world: World, wanted: [Term]) -> Bool {
  @out.is_sound()
    and world.has_sources_for(@targets)
    and Plain {
      items: @out.items,
      links: world.links_for(@targets),
      fields: @root_fields,
    }.is_form_of(wanted)
}

// The number of roots is only used to guess how large the tables should start.
pub fn Draft.new(space: Space, root_count: Size, max_size: Size, world: ProofOnly<World>) -> Draft {
  claim result.world == world and result.pushed.is_empty()
  claim if world.is_of(space) { result.is_between_roots(space) }

  table_size = min(32 * root_count, space.size() / 32)
  Draft {
    out: Writer(max_size),
    twins: Twins(table_size),
    links: Links(min(table_size, 4096)),
    marks: Marks(space.size()),
    world,
  }
}

pub fn Draft.into_copied(take self) -> Copied {
  Draft { out, links, fields, .. } = take self
  Copied { out, targets: links.targets, root_fields: fields }
}

// Writes all that the roots reach, and pushes the roots on `fields`.
pub fn Draft.add_roots(edit self, space: Space, roots: [Word]) fails TooLarge {
  spec is_proper = (old self).is_between_roots(space)
    and old @pushed.is_empty()
    and every root in roots { (old @world).term_of(root) is not none }
  claim if succeeds and is_proper {
    @labels.is_empty() and @into_copied().is_sealed_form(old @world, (old @world).terms_of(roots))
  }

  for at, root in roots {
    invariant if is_proper {
      @is_between_roots(space) and @pushed == @world.terms_of(roots[..at])
    }

    if roots.get(at + 2) is some(later) and later.is_working() {
      space.prefetch_term(later.address())
    }

    if not @push_if_known(space, root) { @add_unseen(space, root.address()) }
    proof if is_proper { @plain().has_no_holes(@pushed) }
    if @fields.last() == hole { @cyclic_roots.push(@marks.get(root.address()) / 2) }
  }

  @connect_holes(space)
}

fn Draft.add_unseen(edit self, space: Space, root: Address) fails TooLarge {
  spec term = (old @world).term_at(root)
  spec is_proper = (old self).is_drafting(space)
    and old @open == [root]
    and old @frames.is_empty()
    and (old @world).is_marked_node(root)
  claim @world == old @world
  claim if succeeds and is_proper { @is_between_roots(space) and @pushed == old @pushed + [term] }

  proof if is_proper { @world.read_object(space, root) }
  var frame = frame_for(space, root)
  spec var level = Level { address: root, before: @pushed, done: 0 }
  spec var below: [Level] = []
  loop {
    invariant @world == old @world
    invariant if is_proper {
      @is_drafting(space) and level.is_at(frame, @world, level.done)
    }

    invariant if is_proper { @open == (below + [level]).map(it => it.address) }
    invariant if is_proper {
      @pushed == level.before + @world.term_at(level.address).children()[..level.done]
    }

    invariant if is_proper { are_waiting(below, @frames, level, @world) }
    invariant if is_proper {
      (below + [level])[0].address == root and (below + [level])[0].before == old @pushed
    }

    proof if is_proper { @world.read_object(space, level.address) }
    if frame.next < frame.end {
      child = Word { bits: space.memory.load_le64(frame.next) }
      prove if is_proper { child == space.field(frame.address, level.done) }
      frame.next += 8
      prove if is_proper {
        @world.term_of(child) == @world.term_at(level.address).children()[level.done]
          and (not child.is_working()
            or (@world.term_of(child) == @world.term_at(child.address())
              and not @open.has(child.address())))
      }

      if not @push_if_known(space, child) {
        @frames.push(frame)
        frame = frame_for(space, child.address())
        proof if is_proper { @world.read_object(space, child.address()) }
        spec below = below + [level]
        spec level = Level { address: child.address(), before: @pushed, done: 0 }
      } else {
        spec level = Level { ..level, done: level.done + 1 }
      }
    } else {
      @write_object(space, frame.address, proof_only(level.before))
      frame = @frames.pop() else return
      spec parent = below.last() else level
      spec level = Level { ..parent, done: parent.done + 1 }
      spec below = below[..max(below.size - 1, 0)]
    }
  }
}

inline fn frame_for(space: Space, address: Address) -> Frame {
  Frame { address, next: address + 8, end: address + 8 + 8 * space.header(address).field_count() }
}

// Pushes a word on `fields`, unless it's an unseen object. Then it marks that, and returns false.
inline fn Draft.push_if_known(edit self, space: Space, word: Word) -> Bool fails TooLarge {
  spec term = (old @world).term_of(word) else :int(0)
  spec is_proper = (old self).is_drafting(space)
    and (old @world).term_of(word) is not none
    and not (word.is_working() and (old @open).has(word.address()))
  claim @world == old @world and @frames == old @frames
  claim if succeeds and is_proper {
    @is_drafting(space)
      and if result {
        @open == old @open and @pushed == old @pushed + [term]
      } else {
        word.is_working()
          and @world.is_marked_node(word.address())
          and @open == old @open + [word.address()]
          and @pushed == old @pushed
      }
  }

  if not word.is_working() {
    @push_unmoved(space, word)
    return true
  }

  address = word.address()
  header = space.header(address)
  if packed.is_leaf(header.field_count(), header.byte_count()) {
    @push_leaf(space, address, header)
    return true
  }

  prove if is_proper {
    @world.is_marked_node(address)
      and is_right(@marks.of(address), address, @open, @plain(), @world)
  }

  mark = @marks.visit(address, waiting)
  if mark == unseen {
    @open = proof_only(@open + [address])
    proof if is_proper { @changes_one_mark(old self, address) }
    return false
  }

  @fields.push(if mark % 2 == 1 { hole } else { Field.of_local(mark) })
  @pushed = proof_only(@pushed + [term])
  proof if is_proper {
    (old self).has_no_repeats()
    (old self).plain().push_known(old @pushed, Field { bits: mark }, term)
    @keeps_marks(old self)
    @changes_one_mark(old self, address)
  }

  true
}

// Pushes an integer or a sealed object.
inline fn Draft.push_unmoved(edit self, _space: Space, word: Word) {
  require not word.is_working()
  spec term = (old @world).term_of(word) else :int(0)
  spec is_proper = (old self).is_drafting(_space) and (old @world).term_of(word) is not none
  claim @world == old @world and @open == old @open and @pushed == old @pushed + [term]
  claim if is_proper { @is_drafting(_space) }

  field = @links.field_for(word)
  @fields.push(field)
  @pushed = proof_only(@pushed + [term])
  proof if is_proper {
    @world.look_inside(word, term)
    @has_no_repeats()
    if term is :imported(imported) {
      prove every target in old @links.targets {
        (@world.imported(target) == imported) == (target == word)
      }

      prove (old self).plain().links.has(imported) == (old @links.targets).has(word)
      (old self).plain().push_link(@plain(), old @pushed, field, imported)
    } else {
      (old self).plain().push_known(old @pushed, field, term)
    }

    @keeps_marks(old self)
  }
}

inline fn Draft.push_leaf(edit self, space: Space, address: Address, header: Header)
    fails TooLarge {
  spec term = (old @world).term_at(address)
  spec is_proper = (old self).is_drafting(space)
    and term is :node(_, _, _)
    and layout.object_at(space.objects, address) is some(object)
    and terms.is_leaf(object)
    and layout.describes(header, object)
  claim @world == old @world and @open == old @open
  claim if succeeds and is_proper { @is_drafting(space) and @pushed == old @pushed + [term] }

  proof if is_proper { @world.read_object(space, address) }
  bytes = if header.byte_count() == 0 { 0 } else { space.memory.load_le64(address + 8) }
  prove if is_proper and header.byte_count() > 0 {
    packed.bytes_of(bytes) == space.memory[address + 8..address + 16]
  }

  leaf = Packed.leaf(header.kind(), header.byte_count(), bytes)
  prove if is_proper {
    leaf.is_exact() and term == :node(leaf.item.kind, [], leaf.item.bytes)
  }

  offset = @twins.add_leaf(edit @out, leaf)
  @fields.push(Field.of_local(offset))
  @pushed = proof_only(@pushed + [term])
  proof if is_proper {
    (old self).plain().has_no_holes(old @pushed)
    (old self).plain().push_object(@plain(), old @pushed, Field { bits: offset }, term, leaf.item)
    @keeps_marks(old self)
  }
}

// Writes an object whose fields are at the end of `fields`, and puts the object there instead.
inline fn Draft.write_object(
  edit self,
  space: Space,
  address: Address,
  before: ProofOnly<List<Term>>,
) fails TooLarge {
  spec term = (old @world).term_at(address)
  spec is_proper = (old self).is_drafting(space)
    and (old @world).is_marked_node(address)
    and old @pushed == before + term.children()
    and (old @open).last() == address
  claim @world == old @world and @frames == old @frames
  claim if succeeds and is_proper {
    @is_drafting(space) and @pushed == before + [term] and @open + [address] == old @open
  }

  proof if is_proper {
    @world.read_object(space, address)
    @plain().has_no_holes(@pushed)
  }

  header = space.header(address)
  count = header.field_count()
  first = @fields.size - count
  spec item = Item {
    kind: header.kind(),
    fields: @fields[max(first, 0)..],
    bytes: if term is :node(_, _, bytes) { bytes } else { [] },
  }

  var offset: u32 = 0, is_cyclic = false
  if packed.is_branch(count, header.byte_count()) {
    fields = packed.three_fields(count, index => @fields[first + index])
    offset = @twins.add_branch(edit @out, header.kind(), count, fields)
    is_cyclic = (fields[0] == hole) | (fields[1] == hole) | (fields[2] == hole)
  } else {
    offset = @twins.add_other(edit @out, header.kind(), @fields[first..], space.bytes(address))
    is_cyclic = @fields[first..].has(hole)
  }

  prove if is_proper {
    not is_cyclic and first == before.size and @twins.has_added(@out, old @out.items, item, offset)
  }

  @fields.truncate(first)
  if is_cyclic {
    @marks.set(address, u32(2 * @labels.size + 1))
    @labels.push(offset)
    @unconnected.push(address)
    @fields.push(hole)
  } else {
    @marks.set(address, offset)
    @fields.push(Field.of_local(offset))
  }

  @pushed = proof_only(before + [term])
  @open = proof_only(@open[..max(@open.size - 1, 0)])
  proof if is_proper {
    (old self).plain().push_object(@plain(), before, Field { bits: offset }, term, item)
    @plain().has_no_holes(@pushed)
    @keeps_marks(old self)
    prove @plain().spells(Field { bits: offset }, term)
    @changes_one_mark(old self, address)
  }
}

fn Draft.connect_holes(edit self, space: Space) {
  first = @labels.size - @unconnected.size
  for at, address in @unconnected.take() {
    shape = contents.shape_at(@out.buffer, @labels[first + at])
    for position in 0..shape.field_count {
      if shape.field(@out.buffer, position) == hole {
        target = @marks.get(space.field(address, position).address()) / 2
        @edges.push(Edge { source: u32(first + at), position: u32(position), target })
      }
    }
  }
}
