import ./format { Link }
import ./writer { Writer }

data Object { kind: u8 = 0, fields: List<Field> = [], bytes: Text = "" }

// The image has two links, and these objects from offset 28.
fn image_of(objects: [Object]) -> Contents {
  var out = Writer(1 << 20)
  for object in objects { _ = out.add(object.kind, object.fields, object.bytes) }
  Contents.load(out.finish("M", [], List.filled(2, Link { from: 0, offset: 28 }), []))
}

// Returns the match of each old object. The first old link matches the second new one.
fn matches_of(old_objects: [Object], new_objects: [Object]) -> List<u32?> {
  before = image_of(old_objects)
  matches = Matches(before, image_of(new_objects), [Field.of_link(1), none])
  starts_of(before).map(start => matches.get(start))
}

// Says whether the check accepts that the first objects match, and no others.
fn passes_check(old_objects: [Object], new_objects: [Object]) -> Bool {
  before = image_of(old_objects)
  var matches = Matches { offsets: List.filled(before.links_start / 4, u32(0)) }
  matches.offsets[28 / 4] = 28
  matches.are_right(before, image_of(new_objects), [Field.of_link(1), none])
}

fn int(n: u32) -> Field { Field { bits: 2 * n + 1 } }

fn holding(field: Field) -> Object { Object { fields: [field] } }

test "objects are found where they've moved to" {
  (a, b) = (Object { bytes: "a" }, Object { bytes: "b" })
  before = [a, b, holding(Field.of_local(28)), holding(Field.of_local(36))]
  after = [Object { bytes: "c" }, a, holding(Field.of_local(28)), holding(Field.of_local(36))]
  expect matches_of(before, after) == [36, none, 52, none]
}

test "a match has the same kind, bytes, number of fields and integers" {
  object = Object { kind: 1, fields: [int(5)], bytes: "a" }
  other = each(
    Object { ..object, kind: 2 },
    Object { ..object, bytes: "b" },
    Object { ..object, bytes: "a\0" },
    Object { ..object, fields: [] },
    Object { ..object, fields: [int(5), int(5)] },
    Object { ..object, fields: [int(6)] },
    Object { ..object, fields: [Field.of_local(28)] },
    Object { ..object, fields: [Field.of_link(0)] },
  )

  expect matches_of([object], [object]) == [28] and matches_of([object], [other]) == [none]
  expect passes_check([object], [object]) and not passes_check([object], [other])
}

test "the check also refuses a match whose fields lead to no match" {
  child = holding(Field.of_local(36))
  expect not passes_check([child, Object {}], [child, Object {}])
  expect passes_check([holding(Field.of_link(0))], [holding(Field.of_link(1))])
  expect not passes_check([holding(Field.of_link(each(0, 1)))], [holding(Field.of_link(0))])
}

test "links are compared by what they lead to, and not by their numbers" {
  objects = [holding(Field.of_link(0)), holding(Field.of_link(1))]
  expect matches_of(objects, objects) == [36, none]
}

fn ring(first: u32, second: u32) -> List<Object> {
  [
    Object { fields: [Field.of_local(40), int(first)] },
    Object { fields: [Field.of_local(28), int(second)] },
  ]
}

test "a cycle matches wherever it starts, unless any of it differs" {
  expect matches_of(ring(1, 2), ring(2, 1)) == [40, 28]
  expect matches_of(ring(1, 2), ring(1, 3)) == [none, none]
}

test "objects with long headers match too" {
  wide = List.filled(2048, int(0))
  before = [Object {}, Object { fields: wide + [Field.of_local(28), Field.of_link(0)] }]
  after = [
    Object { kind: 1 },
    Object {},
    Object { fields: wide + [Field.of_local(32), Field.of_link(1)] },
  ]

  expect matches_of(before, after) == [32, 36]
}
