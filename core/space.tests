test "memory is given back once the heap is far below its peak, and what's live stays" {
  var space = Space()
  address = space.allocate(2, 0, [], _ => Word.of_int(0))
  _ = space.allocate(1, 0, List.filled(984, u8(0)), _ => Word.of_int(0))
  peak_size = space.memory.size
  space.replace_from(8, [], proof_only([]))
  expect not space.trim_if_oversized(peak_size / 4) and space.memory.size == peak_size
  expect space.trim_if_oversized(peak_size / 4 - 1)
  expect space.memory.size == 8 and space.header(address).kind() == 2
}
