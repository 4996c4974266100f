import layered_heap { Image, Session, Value }
import ./helpers { chain, export_of, layer, seal_one }

test "a later session reads through a stack of images" {
  base = layer("Base", "base")
  middle = layer("Middle", "middle", [base])
  top = layer("Top", "top", [base, middle])
  expect top.imports() == ["Middle"] and top.export_names() == ["it"]

  var session = Session()
  modules = [base, middle, top].map(image => session.attach(Image.load(copy image.bytes())))
  first = export_of(session, modules[2])
  second = session.field(first, 0)
  expect first.is_sealed() and session.kind(first) == 2 and session.field_count(first) == 1
  expect session.bytes(first) == "top".bytes and session.bytes(second) == "middle".bytes
  expect session.field(second, 0) == export_of(session, modules[0])
  expect session.lookup(modules[2], "other") is none and session.working_bytes() == 0
}

test "an import is linked to, once, and neither copied nor traced" {
  var earlier = Session()
  long = chain(edit earlier, 1000, Value.of_int(0))
  var session = Session()
  base = session.attach(seal_one(earlier, "Base", long))
  imported = export_of(session, base)
  root = session.root(session.allocate(2, [imported, imported]))
  expect session.collect().objects_kept == 1
  expect session.field(session.get(root), 0) == imported

  // This has a header, an object, a link, an export and its name, a manifest and a digest.
  image = seal_one(session, "Top", session.get(root))
  expect image.object_count() == 1 and image.bytes().size == 28 + 12 + 8 + 8 + 2 + 41 + 32
}

test "an export can be an integer, or an imported object" {
  var session = Session()
  base = session.attach(layer("Base", "base"))
  imported = export_of(session, base)
  image = session.seal("Top", Map.of_pairs([("old", imported), ("", Value.of_int(-1 << 30))]))
  top = session.attach(image)
  expect image.object_count() == 0 and session.lookup(top, "old") == imported
  expect session.lookup(top, "") == Value.of_int(-1 << 30)
}

test "the bytes don't depend on what else is attached, or in what order" {
  (a, b, unused) = (layer("A", "a"), layer("B", "b"), layer("Unused", "u"))
  expected = layer("Top", "top", [a, b], 2)
  expect layer("Top", "top", [unused, b, a, b], 2).bytes() == expected.bytes()
}

test "a change far below is refused, even if the image in between was rebuilt" {
  (base, edited) = (layer("Base", "base"), layer("Base", "edited"))
  middle = layer("Middle", "middle", [base])
  top = layer("Top", "top", [base, middle])

  var session = Session()
  expect session.attach(middle) fails :missing("Base", "Middle")
  _ = session.attach(edited)
  expect session.attach(middle) fails :changed("Base", "Middle")
  expect session.attach(top) fails :missing("Middle", "Top")
  _ = session.attach(layer("Middle", "middle", [edited]))
  expect session.attach(top) fails :changed("Middle", "Top")
}

test "a module can't depend on its own earlier version, but can be resealed beside it" {
  base = layer("Base", "base")
  middle = layer("Middle", "middle", [base])
  expect layer("Base", "again", [base]) fails :imports_itself("Base")
  expect layer("Base", "again", [base, middle]) fails :imports_itself("Base")
  expect layer("Middle", "middle", [base, middle, base]).digest() == middle.digest()
}
