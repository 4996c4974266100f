test "memory is given back once the heap is far below its peak, and what's live stays" {
  var space = Space(), is_pointed_into = List<Bool>()
  _ = space.allocate(1, 0, List.filled(984, u8(0)), _ => Word.of_int(0))
  var roots = [Word.of_working(space.allocate(2, 0, [], _ => Word.of_int(0)))]
  _ = space.collect(edit roots, edit is_pointed_into)
  space.trim_if_oversized(250)
  expect space.peak_size == 1000
  space.trim_if_oversized(249)
  expect space.peak_size == 8 and space.header(roots[0].address()).kind() == 2
}
