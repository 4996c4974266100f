import layered_heap { Session, Value }
import ./helpers { export_of, layer, seal_one }

// Makes a ring with an object for each letter. Each has `cargo`, and then the next object.
fn ring(edit session: Session, letters: Str, cargo: Value = Value.of_int(0)) -> Value {
  var objects = List<Value>()
  for letter in letters.bytes { objects.push(session.allocate(1, [cargo, cargo], [letter])) }
  for at, object in objects {
    session.set_field(object, 1, objects[(at + 1) % objects.size])
  }

  objects[0]
}

test "a cycle is sealed, with its links, and reads back as a cycle" {
  var session = Session()
  base = session.attach(layer("Base", "base"))
  cargo = export_of(session, base)
  start = ring(edit session, "abc", cargo)
  module = session.attach(seal_one(session, "Ring", start))

  var object = export_of(session, module)
  for letter in "abc".bytes {
    expect session.bytes(object) == [letter] and session.field(object, 0) == cargo
    object = session.field(object, 1)
  }

  expect object == export_of(session, module)
}

test "a cycle has the same bytes however it's unrolled" {
  var session = Session()
  (once, thrice) = (ring(edit session, "ab"), ring(edit session, "ababab"))
  with_tail = session.allocate(1, [Value.of_int(0), session.field(thrice, 1)], "a")
  expected = seal_one(session, "M", once)
  expect expected.object_count() == 2
  expect seal_one(session, "M", each(thrice, with_tail)).bytes() == expected.bytes()
}

test "objects that only differ far around a cycle stay apart" {
  var session = Session()
  start = ring(edit session, "aaaaaaab")
  expect seal_one(session, "M", start).object_count() == 8
}

test "the size limit is exact for a cycle" {
  var session = Session()
  start = ring(edit session, "aaaaaaab".repeat(10))
  exports: Map<Text, Value> = Map.of_pairs([("it", start)])
  size = session.seal("M", exports).bytes().size
  expect session.seal("M", exports, size).bytes().size == size
  expect session.seal("M", exports, each(30, 100, size - 1)) fails :too_large(_)
}
