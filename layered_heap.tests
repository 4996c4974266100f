test "an integer is kept exactly" (n: Small) { expect Value.of_int(n).to_int() == n }

type Sample { kind: u8, numbers: List<Small>, bytes: List<u8> }

test "objects read back as they were made, whatever is made after them" (samples: List<Sample>) {
  var session = Session()
  objects = samples.map(it => session.allocate(it.kind, it.numbers.map(Value.of_int), it.bytes))
  for at, sample in samples {
    object = objects[at]
    expect object.to_int() is none
    expect session.kind(object) == sample.kind and session.bytes(object) == sample.bytes
    expect session.field_count(object) == sample.numbers.size
    for index, n in sample.numbers { expect session.field(object, index).to_int() == n }
  }
}

test "setting a field changes only that field" {
  var session = Session()
  leaf = session.allocate(1, bytes: "leaf")
  pair = session.allocate(2, [leaf, leaf], "pair")
  session.set_field(pair, 1, pair)
  expect session.field(pair, 0) == leaf and session.field(pair, 1) == pair
  expect session.bytes(pair) == "pair".bytes
}
