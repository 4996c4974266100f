import layered_heap { Image, Session, Value }
import ./helpers { answer_to, chain, seal_one }
import ./samples { nat_with_t }

test "an image leaves scratch work behind, and stores equal objects once" {
  var session = Session()
  _ = session.allocate(1, bytes: "scratch")
  twins = [session.allocate(1, bytes: "x"), session.allocate(1, bytes: "x")]
  top = session.allocate(2, twins)
  image = seal_one(session, "M", top)
  expect image.name() == "M" and image.object_count() == 2
  expect not image.bytes().contains("scratch")
  expect Image.load(copy image.bytes()).digest() == image.digest()
}

test "objects that differ only a little aren't merged" {
  var session = Session()
  zero = Value.of_int(0)
  objects = [
    session.allocate(1),
    session.allocate(2),
    session.allocate(1, bytes: [0]),
    session.allocate(1, bytes: [0, 0]),
    session.allocate(1, bytes: [1, 0, 0, 0]),
    session.allocate(1, [zero]),
    session.allocate(1, [zero, zero]),
  ]

  top = session.allocate(3, objects)
  expect seal_one(session, "M", top).object_count() == 8
}

test "the bytes don't depend on order, sharing, garbage or collections" {
  var tidy = Session()
  leaf = tidy.allocate(1, bytes: "leaf")
  pair = tidy.allocate(2, [leaf, leaf])
  expected = tidy.seal("M", Map.of_pairs([("leaf", leaf), ("pair", pair), ("same", pair)]))

  var messy = Session()
  _ = chain(edit messy, 5, Value.of_int(1))
  root = messy.root(messy.allocate(2, [Value.of_int(0), messy.allocate(1, bytes: "leaf")]))
  messy.collect()
  _ = chain(edit messy, 3, messy.get(root))
  messy.set_field(messy.get(root), 0, messy.allocate(1, bytes: "leaf"))
  last = messy.allocate(1, bytes: "leaf")
  exports: Map<Text, Value> =
    Map.of_pairs([("same", messy.get(root)), ("pair", messy.get(root)), ("leaf", last)])
  expect messy.seal("M", exports).bytes() == expected.bytes()
}

test "a very deep term is sealed, and merged with its twin" {
  var session = Session()
  twins = [
    chain(edit session, 100_000, Value.of_int(0)),
    chain(edit session, 100_000, Value.of_int(0)),
  ]
  top = session.allocate(2, twins)
  expect seal_one(session, "M", top).object_count() == 100_001
}

test "a term that would be enormous as a tree is visited once" {
  var session = Session()
  var term = Value.of_int(0)
  for _ in 0..200 { term = session.allocate(2, [term, term]) }
  expect seal_one(session, "M", term).object_count() == 200
}

test "a module can have no exports" { expect Session().seal("Empty", Map()).object_count() == 0 }

test "the size limit counts the image, and not the twins that were dropped" {
  var session = Session()
  twins = List.filled_by(2, _ => session.allocate(1, bytes: List.filled(500, u8(7))))
  exports: Map<Text, Value> = Map.of_pairs([("it", session.allocate(2, twins))])
  size = session.seal("M", exports).bytes().size
  expect size < 1000 and session.seal("M", exports, size).bytes().size == size
  expect session.seal("M", exports, size - 1) fails :too_large(_)
}

test "a name of 128 bytes needs another byte for its length, which counts toward the limit" {
  (session, shorter, longer) = (Session(), "a".repeat(127), "a".repeat(128))
  (name, size) = each((shorter, 188), (longer, 190))
  bytes = copy session.seal(name, Map()).bytes()
  expect bytes.size == size and Image.load(bytes).name() == name
  expect session.seal(shorter, Map(), 189) succeeds
  expect answer_to(() => session.seal(longer, Map(), 189))
    == "the image would be larger than max_size, which is 189 bytes"
}

test "loading says why it refuses bytes that aren't as they were sealed" {
  var bytes = copy nat_with_t("t").bytes()
  expect answer_to(() => Image.load([])) == "this isn't a heap image"
  expect answer_to(() => Image.load(bytes[..bytes.size - 1])) == "this heap image is damaged"
  bytes[7] = 2
  expect answer_to(() => Image.load(bytes)) == "this heap image has format 2, and only 1 is known"
}
