// What it means for exports without a cycle to be equal, and a plain sealer for them, written from
// FORMAT.md. Nothing here is compiled.
import ../format { Field, Import }
import ../space { Space }
import ../word { Word }
import ./items { Item }
import ./layout { Object }

// An object of an imported image, named in a way that doesn't depend on the session.
pub spec data Imported { source: Import, offset: u32 }

// A value as a tree, with no addresses and no sharing. Two values are equal if their terms are.
pub spec type Term = int(Int) | imported(Imported) | node(u8, [Term], [u8])

pub spec fn Term.children(self) -> [Term] {
  if self is :node(_, children, _) { children } else { [] }
}

pub spec fn weight(term: Term) -> Int {
  claim result > 0

  if term is :node(_, children, _) { 1 + children.sum(child => weight(child)) } else { 1 }
}

// A session's working objects, and the name and digest of the image in each of its slots.
pub spec data World { heap: [Object?], sources: [Import?] }

pub spec fn World.has_distinct_sources(self) -> Bool {
  every slot, source in @sources {
    source is none or every earlier in 0..slot { @sources[earlier] != source }
  }
}

pub spec fn World.imported(self, word: Word) -> Imported? {
  source = try try @sources.get(word.slot())
  if word.is_sealed() { Imported { source, offset: word.offset() } } else { none }
}

// Returns none if the word reaches a cycle, since only then can a path be longer than the heap.
pub spec fn World.term_of(self, word: Word) -> Term? {
  opaque

  @unfolded(word, @heap.size)
}

pub spec fn World.unfolded(self, word: Word, depth: Int) -> Term? {
  decreases max(depth, 0)

  if word.is_int() { return :int(word.int()) }
  if word.is_sealed() { return :imported(try @imported(word)) }
  if depth <= 0 { return none }
  object = try layout.object_at(@heap, word.address())
  children = object.fields.map(field => @unfolded(field, depth - 1))
  if children.has(none) { return none }
  :node(object.kind, children.map(child => child else :int(0)), object.bytes)
}

proof fn World.depth_is_ignored(self, word: Word, depth: Int) {
  decreases max(depth, 0)
  claim @unfolded(word, depth) is none or @unfolded(word, depth + 1) == @unfolded(word, depth)

  if depth > 0 and layout.object_at(@heap, word.address()) is some(object) {
    prove every field in object.fields {
      @unfolded(field, depth - 1) is none or @unfolded(field, depth) == @unfolded(field, depth - 1)
    } by {
      @depth_is_ignored(field, depth - 1)
    }
  }
}

// The term has the object's kind and bytes, and a child for each of its fields.
pub spec fn World.is_term_of(self, term: Term, object: Object) -> Bool {
  term is :node(kind, children, bytes)
    and kind == object.kind
    and bytes == object.bytes
    and children.size == object.fields.size
    and every index, field in object.fields { @term_of(field) == children[index] }
}

pub proof fn World.look_inside(self, word: Word, term: Term) {
  require @term_of(word) == term
  claim if word.is_int() { term == :int(word.int()) }
  claim if word.is_sealed() {
    @imported(word) is some(imported) and term == :imported(imported)
  }

  claim if word.is_working() {
    layout.object_at(@heap, word.address()) is some(object) and @is_term_of(term, object)
  }

  if word.is_working() and layout.object_at(@heap, word.address()) is some(object) {
    prove every field in object.fields { @term_of(field) == @unfolded(field, @heap.size - 1) } by {
      @depth_is_ignored(field, @heap.size - 1)
    }
  }
}

// Making more objects changes no term.
proof fn World.grows(self, later: World, word: Word, depth: Int, later_depth: Int) {
  require @heap.is_prefix_of(later.heap), later.sources == @sources, depth <= later_depth
  decreases max(depth, 0)
  claim @unfolded(word, depth) is none
    or later.unfolded(word, later_depth) == @unfolded(word, depth)

  if depth > 0 and layout.object_at(@heap, word.address()) is some(object) {
    prove every field in object.fields {
      @unfolded(field, depth - 1) is none
        or later.unfolded(field, later_depth - 1) == @unfolded(field, depth - 1)
    } by {
      @grows(later, field, depth - 1, later_depth - 1)
    }
  }
}

// A new object whose fields have terms has one too.
pub proof fn World.add_object(self, later: World, word: Word, object: Object) {
  require later.heap == @heap + layout.cells_of(object), later.sources == @sources
  require word.is_working(), word.address() == @heap.size
  require every field in object.fields { @term_of(field) is not none }
  claim later.term_of(word) == :node(object.kind, @terms_of(object.fields), object.bytes)

  prove every field in object.fields {
    later.unfolded(field, later.heap.size - 1) == @term_of(field)
  } by {
    @grows(later, field, @heap.size, later.heap.size - 1)
  }
}

pub proof fn World.keeps_terms(self, later: World) {
  require @heap.is_prefix_of(later.heap), later.sources == @sources
  claim every word: Word {
    @term_of(word) is none or later.term_of(word) == @term_of(word)
  } by {
    @grows(later, word, @heap.size, later.heap.size)
  }
}

pub spec fn World.terms_of(self, words: [Word]) -> [Term] {
  words.map(word => @term_of(word) else :int(0))
}

pub spec fn World.term_at(self, address: Int) -> Term {
  if 0 <= address < 1 << 62 {
    @term_of(Word { bits: u64(4 * address) }) else :int(0)
  } else {
    :int(0)
  }
}

pub spec fn is_leaf(object: Object) -> Bool { object.fields.is_empty() and object.bytes.size <= 8 }

// There's an object here that reaches no cycle, and is large enough to have a mark.
pub spec fn World.is_marked_node(self, address: Int) -> Bool {
  @term_at(address) is :node(_, _, _)
    and layout.object_at(@heap, address) is some(object)
    and not is_leaf(object)
}

pub spec fn World.is_of(self, space: Space) -> Bool {
  space.is_sound() and @heap == space.objects and @has_distinct_sources()
}

pub proof fn World.read_object(self, space: Space, address: Int) {
  spec term = @term_at(address)

  require @is_of(space), term is :node(_, _, _)

  claim layout.object_at(@heap, address) is some(object)
    and @is_term_of(term, object)
    and layout.reads_as(space.memory, address, object)
  claim every child in term.children() { weight(child) < weight(term) }

  @look_inside(Word { bits: u64(4 * address) }, term)
  space.read_back(address)
}

pub spec fn World.source_in(self, slot: u32) -> Import {
  if @sources.get(slot) is some(some(source)) {
    source
  } else {
    Import { name: "", digest: [0; 32] }
  }
}

pub spec fn World.has_sources_for(self, targets: [Word]) -> Bool {
  every target in targets { @imported(target) is not none }
}

pub spec fn World.links_for(self, targets: [Word]) -> [Imported] {
  targets.map(target => Imported { source: @source_in(target.slot()), offset: target.offset() })
}

// Two sealed objects have the same name only if they're the same word.
pub proof fn World.names_are_distinct(self, a: Word, b: Word) {
  require @has_distinct_sources(), @imported(a) is not none
  claim (@imported(a) == @imported(b)) == (a == b)
}

// So numbering the imports by their slots is the same as numbering them by their names and digests.
pub proof fn World.slots_stand_for_sources(self, slots: [u32]) {
  require @has_distinct_sources(), every slot in slots { @sources.get(slot) is some(some(_)) }
  claim format.first_uses(slots.map(slot => @source_in(slot)))
    == format.first_uses(slots).map(slot => @source_in(slot))

  if not slots.is_empty() { @slots_stand_for_sources(slots[..slots.size - 1]) }
}

// The objects and the links of an image, and a field for each term that has been added.
pub spec data Plain { items: [Item?], links: [Imported], fields: [Field] }

pub spec fn field_with(bits: Int) -> Field { Field { bits: u32(bits.floor_mod(1 << 32)) } }

pub spec fn sealed(terms: [Term]) -> Plain {
  add_first(Plain { items: items.empty_cells(28), links: [], fields: [] }, terms, terms.size)
}

pub spec fn add_first(plain: Plain, terms: [Term], count: Int) -> Plain {
  if count <= 0 or count > terms.size {
    plain
  } else {
    add(add_first(plain, terms, count - 1), terms[count - 1])
  }
}

// An object comes after its children, and an object or a link that's there already is used again.
pub spec fn add(plain: Plain, term: Term) -> Plain {
  match term {
    :int(n) => plain.with_field(field_with(2 * n + 1))
    :imported(imported) => plain.with_link(imported)
    :node(kind, children, bytes) =>
      add_first(plain, children, children.size).with_object(kind, children.size, bytes)
  }
}

pub spec fn Plain.with_field(self, field: Field) -> Plain {
  Plain { ..self, fields: @fields + [field] }
}

pub spec fn Plain.with_link(self, imported: Imported) -> Plain {
  links = if @links.has(imported) { @links } else { @links + [imported] }
  index = links.find_where(link => link == imported) else 0
  Plain { ..self, links }.with_field(field_with(4 * index + 2))
}

// Replaces the last `count` fields with an object that has them.
pub spec fn Plain.with_object(self, kind: u8, count: Int, bytes: [u8]) -> Plain {
  first = max(0, min(@fields.size - count, @fields.size))
  item = Item { kind, fields: @fields[first..], bytes }
  written = items.with_item(@items, item)
  offset = written.find_where(cell => cell == item) else 0
  Plain { items: written, links: @links, fields: @fields[..first] + [field_with(offset)] }
}

// Reading from the field gives the term.
pub spec fn spells(written: [Item?], links: [Imported], field: Field, term: Term) -> Bool {
  match term {
    :int(n) => -(1 << 30) <= n < 1 << 30 and field == field_with(2 * n + 1)
    :imported(imported) => field.is_link() and links.get(field.link_index()) == imported
    :node(kind, children, bytes) => field.is_local()
      and items.item_at(written, field.bits) is some(item)
      and item.kind == kind
      and item.bytes == bytes
      and item.fields.size == children.size
      and every index, child in children { spells(written, links, item.fields[index], child) }
  }
}

pub spec fn Plain.spells(self, field: Field, term: Term) -> Bool {
  spells(@items, @links, field, term)
}

pub spec fn Plain.has_no_repeats(self) -> Bool {
  items.has_no_twins(@items) and every index, link in @links {
    every earlier in 0..index { @links[earlier] != link }
  }
}

pub spec fn Plain.is_form_of(self, terms: [Term]) -> Bool {
  opaque

  self == sealed(terms)
    and @fields.size == terms.size
    and every at, term in terms { @spells(@fields[at], term) }
}

// The plain sealer's fields spell these terms, and each of its links has an offset that's aligned.
pub spec fn can_be_read_back(terms: [Term]) -> Bool {
  sealed(terms).is_form_of(terms) and every link in sealed(terms).links { link.offset % 4 == 0 }
}

pub proof fn Plain.has_no_holes(self, terms: [Term]) {
  require @is_form_of(terms), items.are_end_to_end(@items)
  claim @fields.size == terms.size
  claim every field in @fields {
    field.bits != 0 and (not field.is_local() or items.item_at(@items, field.bits) is not none)
  }
}

pub proof fn Plain.all_still_spell(self, later: Plain) {
  require @items.is_prefix_of(later.items), @links.is_prefix_of(later.links)
  claim every field: Field {
    every term: Term {
      if @spells(field, term) { later.spells(field, term) }
    }
  } by {
    if @spells(field, term) { @still_spells(later, field, term) }
  }
}

proof fn Plain.still_spells(self, later: Plain, field: Field, term: Term) {
  require @items.is_prefix_of(later.items), @links.is_prefix_of(later.links), @spells(field, term)
  claim later.spells(field, term)

  if term is :node(_, children, _) and items.item_at(@items, field.bits) is some(item) {
    prove every index, child in children { later.spells(item.fields[index], child) } by {
      @still_spells(later, item.fields[index], child)
    }
  }
}

// Adding a term again changes no object or link, so the real sealer needn't visit it twice.
pub proof fn Plain.add_again(self, field: Field, term: Term) {
  require @has_no_repeats(), @spells(field, term)
  decreases (weight(term), 0)
  claim add(self, term) == @with_field(field)

  if term is :node(_, children, _) and items.item_at(@items, field.bits) is some(item) {
    prove every count in 0..children.size + 1 {
      add_first(self, children, count) == Plain { ..self, fields: @fields + item.fields[..count] }
    } by {
      if count > 0 {
        Plain { ..self, fields: @fields + item.fields[..count - 1] }.add_again(
          item.fields[count - 1],
          children[count - 1],
        )
      }
    }
  }
}

pub proof fn add_in_two_runs(plain: Plain, first: [Term], second: [Term], count: Int) {
  require 0 <= count <= second.size
  claim add_first(plain, first + second, first.size + count)
    == add_first(add_first(plain, first, first.size), second, count)

  if count > 0 { add_in_two_runs(plain, first, second, count - 1) }
}

pub proof fn seal_one_more(terms: [Term], term: Term) {
  claim sealed(terms + [term]) == add(sealed(terms), term)
  claim if term is :node(kind, children, bytes) {
    sealed(terms + [term]) == sealed(terms + children).with_object(kind, children.size, bytes)
  }

  add_in_two_runs(sealed([]), terms, [term], 1)
  add_in_two_runs(sealed([]), terms, term.children(), term.children().size)
}

// The next three lemmas are the real sealer's steps. Each keeps up with the plain one.

pub proof fn Plain.push_known(self, terms: [Term], field: Field, term: Term) {
  require @is_form_of(terms), @spells(field, term), @has_no_repeats()
  claim @with_field(field).is_form_of(terms + [term])

  @add_again(field, term)
}

pub proof fn Plain.push_link(self, later: Plain, terms: [Term], field: Field, imported: Imported) {
  require @is_form_of(terms),
    later.has_no_repeats(),
    later.items == @items,
    later.fields == @fields + [field]
  require later.links == if @links.has(imported) { @links } else { @links + [imported] }
  require field.is_link(), later.links.get(field.link_index()) == imported
  claim later.is_form_of(terms + [:imported(imported)])

  @all_still_spell(later)
}

pub proof fn Plain.push_object(
  self,
  later: Plain,
  terms: [Term],
  field: Field,
  term: Term,
  item: Item,
) {
  require @is_form_of(terms + term.children()),
    term == :node(item.kind, term.children(), item.bytes)
  require item.fields == @fields[terms.size..], later.fields == @fields[..terms.size] + [field]
  require later.items == items.with_item(@items, item),
    later.links == @links,
    items.has_no_twins(later.items)
  require field.is_local(), items.item_at(later.items, field.bits) == item
  claim later.is_form_of(terms + [term])

  seal_one_more(terms, term)
  @all_still_spell(later)
  prove later == @with_object(item.kind, term.children().size, item.bytes)
  prove every index, child in term.children() { @spells(@fields[terms.size + index], child) }
  prove later.spells(field, term)
}
