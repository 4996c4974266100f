import sim
import tasks

test "an integer is kept exactly" (n: Small) { expect Value.of_int(n).to_int() == n }

type Sample { kind: u8, numbers: List<Small>, bytes: List<u8> }

test "objects read back as they were made, whatever is made after them" (samples: List<Sample>) {
  var session = Session()
  objects = samples.map(it => session.allocate(it.kind, it.numbers.map(Value.of_int), it.bytes))
  for at, sample in samples {
    object = objects[at]
    expect object.to_int() is none
    expect session.kind(object) == sample.kind and session.bytes(object) == sample.bytes
    expect session.field_count(object) == sample.numbers.size
    for index, n in sample.numbers { expect session.field(object, index).to_int() == n }
  }
}

test "setting a field changes only that field" {
  var session = Session()
  leaf = session.allocate(1, bytes: "leaf")
  pair = session.allocate(2, [leaf, leaf], "pair")
  session.set_field(pair, 1, pair)
  expect session.field(pair, 0) == leaf and session.field(pair, 1) == pair
  expect session.bytes(pair) == "pair".bytes
}

test "a collection keeps what the roots reach, with its sharing and cycles, and nothing else" {
  var session = Session()
  _ = session.allocate(9, bytes: "scratch")
  leaf = session.allocate(1, bytes: "leaf")
  knot = session.allocate(2, [leaf, leaf, Value.of_int(-7), leaf])
  session.set_field(knot, 3, knot)
  root = session.root(knot)

  report = session.collect()
  expect report == Collection { objects_kept: 2, bytes_kept: 56, bytes_freed: 16, detached: [] }
  moved = session.get(root)
  expect session.field(moved, 0) == session.field(moved, 1)
  expect session.bytes(session.field(moved, 0)) == "leaf".bytes
  expect session.field(moved, 2) == Value.of_int(-7) and session.field(moved, 3) == moved

  session.release(root)
  expect session.collect().objects_kept == 0 and session.working_bytes() == 0
}

test "a released root's place is reused without disturbing the others" {
  var session = Session()
  first = session.root(session.allocate(1))
  second = session.root(session.allocate(2))
  session.release(first)
  third = session.root(session.allocate(3))
  session.set(second, session.allocate(4))
  expect session.collect().objects_kept == 2 and session.collector.root_count() == 2
  expect session.kind(session.get(second)) == 4 and session.kind(session.get(third)) == 3
}

type Misuse =
  | read
  | store
  | allocate
  | root
  | set_root
  | seal
  | read_integer
  | read_past_end
  | read_past_sealed_end
  | change_sealed
  | read_detached

fn commit(misuse: Misuse) {
  var session = Session()
  expired = session.allocate(1, [Value.of_int(1)])
  session.collect()

  // This has the address that the expired object had.
  fresh = session.allocate(2, [Value.of_int(2)], "bytes")
  module = session.attach(session.seal("Base", Map.of_pairs([("it", fresh)])))
  in_image = session.lookup(module, "it") else return
  match misuse {
    :read => _ = session.field(expired, 0)
    :store => session.set_field(fresh, 0, expired)
    :allocate => _ = session.allocate(3, [expired])
    :root => _ = session.root(expired)
    :set_root => session.set(session.root(fresh), expired)
    :seal => _ = session.seal("M", Map.of_pairs([("it", expired)]))
    :read_integer => _ = session.kind(Value.of_int(0))
    :read_past_end => _ = session.field(fresh, 1)
    :read_past_sealed_end => _ = session.field(in_image, 1)
    :change_sealed => session.set_field(in_image, 0, fresh)
    :read_detached => {
      other = session.seal("Other", Map.of_pairs([("it", fresh)]))
      session.close(module)
      session.collect()
      _ = session.attach(other)
      _ = session.kind(in_image)
    }
  }
}

test "a misuse panics instead of reaching some other object" {
  sim.allow_panics(1)
  misuse = each(Misuse.all)
  expect tasks.isolated(() => commit(misuse)) fails tasks.StopReport { .. }
}

test "collecting whenever it's due keeps the heap small" {
  var session = Session()
  root = session.root(Value.of_int(0))
  var collections = 0
  for _ in 0..300 {
    session.set(root, session.allocate(1, bytes: List.filled(1 << 16, u8(0))))
    if session.is_collection_due() {
      session.collect()
      collections += 1
    }
  }

  expect collections == 4 and session.working_bytes() < first_collection_size
}

test "many roots make the next collection wait longer" {
  var session = Session()
  for _ in 0..600_000 { _ = session.root(Value.of_int(0)) }
  session.collect()
  _ = session.allocate(1, bytes: List.filled(first_collection_size, u8(0)))
  expect not session.is_collection_due()
}

test "what's live survives when the heap gives its memory back, and so do later collections" {
  var session = Session()
  kept = session.root(session.allocate(1, [session.allocate(2, bytes: "kept")]))
  _ = session.allocate(3, bytes: List.filled(5 * first_collection_size, u8(0)))
  session.collect()
  expect session.space.memory.size == session.working_bytes()

  later = session.root(session.allocate(4, [session.field(session.get(kept), 0)]))
  session.release(kept)
  expect session.collect().objects_kept == 2
  expect session.bytes(session.field(session.get(later), 0)) == "kept".bytes
}
