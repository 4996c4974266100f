// All that an image says, and where FORMAT.md puts it. Nothing here is compiled.
import ../format { Export, Field, Import, Link }
import ./items { Item }
import ./terms { Imported, Term }

pub spec data Parts {
  name: Str,
  imports: [Import],
  items: [Item?],
  links: [Link],
  exports: [Export],
}

pub spec data NamedTerm { name: Text, term: Term }

// The parts of the one image that these exports have, if they're in order of their names.
pub spec fn for_exports(name: Str, exports: [NamedTerm]) -> Parts {
  plain = terms.sealed(exports.map(entry => entry.term))
  imports = format.first_uses(plain.links.map(link => link.source))
  Parts {
    name,
    imports,
    items: plain.items,
    links: plain.links.map(link => link_to(link, imports)),
    exports: range_list(0, exports.size).map(at => export_for(exports, plain.fields, at)),
  }
}

pub spec fn link_to(target: Imported, imports: [Import]) -> Link {
  claim result.offset == target.offset
  claim if imports.has(target.source) and imports.size <= 1 << 32 {
    imports.get(result.from) == target.source
  }

  from = imports.find_where(imported => imported == target.source) else 0
  Link { from: u32.wrap(from), offset: target.offset }
}

spec fn export_for(exports: [NamedTerm], fields: [Field], at: Int) -> Export {
  field = fields.get(at) else Field { bits: 0 }
  if exports.get(at) is some(entry) and entry.name.size <= Size.max_items() {
    Export { name: entry.name, field }
  } else {
    Export { name: "", field }
  }
}

pub spec fn names_of(exports: [Export]) -> [u8] { exports.flat_map(entry => entry.name.bytes) }

pub proof fn find_name(exports: [Export], index: Int) {
  require 0 <= index < exports.size

  spec start = names_of(exports[..index]).size
  spec end = names_of(exports[..index + 1]).size
  claim start <= end <= names_of(exports).size
    and names_of(exports)[start..end] == exports[index].name.bytes
}

pub spec fn has_header(image: [u8], objects_end: Int, links: [Link], exports: [Export]) -> Bool {
  format.has_ordered_parts(image)
    and image.load_le32(12) == objects_end
    and image.load_le32(16) == objects_end + 8 * links.size
    and image.load_le32(20) == objects_end + 8 * links.size + 8 * exports.size
}

pub spec fn has_links(image: [u8], start: Int, links: [Link]) -> Bool {
  0 <= start <= image.size - 8 * links.size and every index, link in links {
    image.load_le32(start + 8 * index) == link.from
      and image.load_le32(start + 8 * index + 4) == link.offset
  }
}

pub spec fn has_exports(image: [u8], start: Int, exports: [Export], names_start: Int) -> Bool {
  0 <= start <= image.size - 8 * exports.size and every index, entry in exports {
    image.load_le32(start + 8 * index) == entry.field.bits
      and image.load_le32(start + 8 * index + 4)
        == names_start + names_of(exports[..index + 1]).size
  }
}

// The image has these tables after its objects.
pub spec fn has_tables(image: [u8], objects_end: Int, links: [Link], exports: [Export]) -> Bool {
  has_header(image, objects_end, links, exports)
    and has_links(image, objects_end, links)
    and has_exports(image, objects_end + 8 * links.size, exports, image.load_le32(20))
    and image[image.load_le32(20)..image.load_le32(24)] == names_of(exports)
}

pub spec fn Parts.are_in(self, image: [u8]) -> Bool {
  format.is_image_of(image, @name, @imports)
    and image.load_le32(8) == items.count_of(@items)
    and items.holds(image, @items)
    and has_tables(image, @items.size, @links, @exports)
}

// They leave no byte open.
pub proof fn Parts.fix_the_bytes(self, a: [u8], b: [u8]) {
  require @are_in(a), @are_in(b)
  claim a == b

  items.same_words(a, b, 8, 5)
  items.same_objects(a, b, @items, 28)
  same_pairs(a, b, @items.size, @links.size)
  same_pairs(a, b, @items.size + 8 * @links.size, @exports.size)

  // The digest then follows from the rest.
  prove a[..a.size - 32] == b[..b.size - 32]
}

proof fn same_pairs(a: [u8], b: [u8], start: Int, count: Int) {
  require 0 <= start, 0 <= count, start + 8 * count <= min(a.size, b.size)
  require every index in 0..count {
    a.load_le32(start + 8 * index) == b.load_le32(start + 8 * index)
      and a.load_le32(start + 8 * index + 4) == b.load_le32(start + 8 * index + 4)
  }

  claim a[start..start + 8 * count] == b[start..start + 8 * count]

  if count > 0 {
    same_pairs(a, b, start, count - 1)
    items.same_words(a, b, start + 8 * (count - 1), 2)
  }
}
