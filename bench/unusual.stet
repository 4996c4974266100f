// Times loads that are unlike a proof library's, so that tuning for that doesn't slow the rest.
import layered_heap { Session, Value }
import ./timing { timed }

fn image_size(session: Session, value: Value) -> Int {
  image = session.seal("M", Map.of_pairs([("it", value)])) catch e { panic("{e}") }
  image.bytes().size
}

fn tiny_sessions() -> Int {
  var total = 0
  for n in 0..200_000 {
    var session = Session()
    root = session.root(session.allocate(1, [Value.of_int(n), session.allocate(0, bytes: "x")]))
    total += session.collect().bytes_kept + image_size(session, session.get(root))
  }

  total
}

// Every collection has to copy all that's alive, since the only root keeps changing.
fn one_growing_list() -> Int {
  var session = Session(), total = 0
  root = session.root(Value.of_int(0))
  for n in 0..5_000_000 {
    _ = session.allocate(0, bytes: "a little scratch work")
    session.set(root, session.allocate(1, [Value.of_int(n), session.get(root)]))
    if session.is_collection_due() { total += session.collect().objects_kept }
  }

  total + image_size(session, session.get(root))
}

fn changing_roots() -> Int {
  var session = Session(), total = 0
  roots = List.filled_by(100_000, _ => session.root(Value.of_int(0)))
  for n in 0..20_000_000 {
    session.set(roots[n * 7919 % roots.size], session.allocate(1, [Value.of_int(n)]))
    if session.is_collection_due() { total += session.collect().objects_kept }
  }

  total
}

fn large_objects() -> Int {
  var session = Session()
  blobs = List.filled_by(20_000, n => session.allocate(0, bytes: List.filled(n % 7000, u8(n % 5))))
  rows = List.filled_by(10_000, n => session.allocate(1, blobs[n..n + 1000]))
  root = session.root(session.allocate(2, rows))
  session.collect().bytes_kept + image_size(session, session.get(root))
}

fn main() {
  checksums = [
    timed("tiny sessions", tiny_sessions).answer,
    timed("one growing list", one_growing_list).answer,
    timed("changing roots", changing_roots).answer,
    timed("large objects", large_objects).answer,
  ]

  Console.print("checksums {checksums}")
}
