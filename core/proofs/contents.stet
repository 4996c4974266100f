// What it means for an image's bytes to hold some terms. Nothing here is compiled.
part of contents

// Following the field through the image's bytes gives the term.
pub spec fn Contents.spells(self, field: Field, term: Term) -> Bool {
  match term {
    :int(n) => -(1 << 30) <= n < 1 << 30 and field == terms.field_with(2 * n + 1)
    :imported(target) => field.is_link() and @leads_to(field.link_index(), target)
    :node(kind, children, bytes) => field.is_local()
      and @has_object(field.bits, kind, children.size, bytes)
      and every index, child in children { @spells(@field_in(field.bits, index), child) }
  }
}

pub spec fn Contents.leads_to(self, link: Size, target: Imported) -> Bool {
  at = @links_start + 8 * link
  link < @link_total
    and at + 8 <= @bytes.size
    and @imports.get(@bytes.load_le32(at)) == target.source
    and @bytes.load_le32(at + 4) == target.offset
    and target.offset % 4 == 0
}

pub spec fn Contents.has_object(
  self,
  offset: u32,
  kind: u8,
  field_count: Int,
  bytes: [u8],
) -> Bool {
  any item: Item {
    items.reads_as(@bytes, offset, item)
      and item.kind == kind
      and item.fields.size == field_count
      and item.bytes == bytes
  }
}

pub spec fn Contents.field_in(self, offset: u32, index: Int) -> Field {
  header_size = if (@number_at(offset) & 256) == 0 { 4 } else { 12 }
  Field { bits: @number_at(offset + header_size + 4 * index) }
}

spec fn Contents.number_at(self, at: Int) -> u32 {
  if 0 <= at <= @bytes.size - 4 { @bytes.load_le32(at) } else { 0 }
}

// The image has these exports and no others, in rising order of their names.
pub spec fn Contents.has_exports(self, exports: [NamedTerm]) -> Bool {
  @names_start - @exports_start == 8 * exports.size
    and exports.map(entry => entry.name).strictly_sorted((a, b) => a < b)
    and every index, entry in exports {
      @has_name(index, entry.name)
        and @spells(Field { bits: @number_at(@exports_start + 8 * index) }, entry.term)
    }
}

spec fn Contents.has_name(self, index: Int, name: Str) -> Bool {
  start = if index == 0 { @names_start } else { @number_at(@exports_start + 8 * index - 4) }
  end = @number_at(@exports_start + 8 * index + 4)
  start <= end <= @bytes.size and @bytes[start..end] == name.bytes
}

// The plain sealer's image reads back as its exports.
pub proof fn Contents.read_back(self, exports: [NamedTerm]) {
  spec wanted = exports.map(entry => entry.term)
  spec plain = terms.sealed(wanted)
  spec made = parts.for_exports(@name, exports)

  require @is_read_from(@bytes), made.are_in(@bytes), @imports == made.imports
  require terms.can_be_read_back(wanted)
  require exports.map(entry => entry.name).strictly_sorted((a, b) => a < b)
  require every entry in exports { entry.name.size <= Size.max_items() }

  claim @has_exports(exports)

  prove @imports.size <= 1 << 32 and every link in plain.links { @imports.has(link.source) }
  prove every index, link in plain.links {
    made.links[index] == parts.link_to(link, @imports) and @leads_to(index, link)
  }

  prove every index, entry in exports { @spells(plain.fields[index], entry.term) } by {
    @spells_the_same(plain, plain.fields[index], entry.term)
  }

  prove every index, entry in exports {
    made.exports[index].field == plain.fields[index] and made.exports[index].name == entry.name
  }

  prove every index in 0..exports.size {
    @number_at(@exports_start + 8 * index) == plain.fields[index].bits
  }

  prove every index, entry in exports { @has_name(index, entry.name) } by {
    parts.find_name(made.exports, index)
  }
}

proof fn Contents.spells_the_same(self, plain: Plain, field: Field, term: Term) {
  require items.holds(@bytes, plain.items), plain.spells(field, term)
  require every index, link in plain.links { @leads_to(index, link) }
  claim @spells(field, term)

  if term is :node(_, children, _) and items.item_at(plain.items, field.bits) is some(item) {
    items.read_back(@bytes, field.bits, item)
    prove every index, child in children {
      @field_in(field.bits, index) == item.fields[index] and @spells(item.fields[index], child)
    } by {
      @spells_the_same(plain, item.fields[index], child)
    }
  }
}
