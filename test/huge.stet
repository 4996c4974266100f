// An image of 64 MiB or more is finished in its draft's buffer, and a smaller one in a copy. This
// seals terms on both sides of that size, and checks every part of each image.
import layered_heap { Image, Session, Value }
import ../bench/checks { export_of, verify }

const threshold = 1 << 26

// The header, the leaf's header, the pair, a link, an export and its name, a manifest and a digest.
const overhead = 28 + 12 + 16 + 8 + 8 + 2 + 42 + 32

fn round_trip(leaf_size: Size, has_cycle: Bool) {
  var first = Session()
  small = first.allocate(9, bytes: "base")
  base = first.seal("Base", Map.of_pairs([("it", small)]))

  var second = Session()
  bytes = List.filled_by(leaf_size, at => u8(1 + at % 251))
  leaf = second.allocate(1, bytes: bytes)
  imported = export_of(edit second, base)

  // A twin is written past the draft's end before it's dropped, so that room isn't all zeros.
  twin = second.allocate(1, bytes: bytes)
  top = second.allocate(2, [leaf, imported, twin])
  if has_cycle { second.set_field(top, 2, top) }
  saved = copy second.seal("Huge", Map.of_pairs([("it", top)])).bytes()
  verify("the image's size", saved.size == overhead + leaf_size)

  var later = Session()
  linked = export_of(edit later, base)
  image = Image.load(saved)
  verify("the manifest", image.name() == "Huge" and image.imports() == ["Base"])
  verify("the tables", image.object_count() == 2 and image.export_names() == ["it"])
  found = export_of(edit later, image)
  later.audit()
  verify("the leaf", later.bytes(later.field(found, 0)) == bytes)
  verify("the link", later.field(found, 1) == linked)
  verify(
    "the last field",
    later.field(found, 2) == if has_cycle { found } else { later.field(found, 0) },
  )
}

fn main() {
  for leaf_size in [threshold - overhead - 4, threshold - overhead, threshold] {
    for has_cycle in [false, true] { round_trip(leaf_size, has_cycle) }
  }
}
