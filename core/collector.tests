fn add_object(edit space: Space) -> Word {
  Word.of_working(space.allocate(1, 1, [], _ => Word.of_int(0)))
}

// Collects, and returns the numbers of objects that were kept and that were copied.
fn Collector.count_work(edit self, edit space: Space) -> (Size, Size) {
  kept = @collect(edit space, 0)
  (kept, @survivors.copies().size / 16)
}

test "survivors aren't copied again until something that keeps them changes" {
  var space = Space(), collector = Collector(), roots = List<Size>()
  for count in 1..=4 {
    roots.push(collector.add_root(add_object(edit space)))
    expect collector.count_work(edit space) == (count, 1)
  }

  collector.release_root(roots[2])
  expect collector.count_work(edit space) == (3, 1)
  collector.note_change(collector.root(roots[1]).address())
  expect collector.count_work(edit space) == (3, 2)
  expect collector.count_work(edit space) == (3, 0)
}

test "a root that always changes doesn't keep the others moving" {
  var space = Space(), collector = Collector()
  busy = collector.add_root(Word.of_int(0))
  for count in 1..=10 {
    collector.set_root(busy, add_object(edit space))
    _ = collector.add_root(add_object(edit space))
    expect collector.count_work(edit space) == (count + 1, min(count + 1, 3))
  }
}
