test "two objects with the same hash aren't twins" {
  var seen = Map<u32, u64>(), n: u64 = 0
  while seen.get_or_insert(u32.wrap(xxh.xxh64(n.le_bytes())), n) == n { n += 1 }
  rival = try seen.get(u32.wrap(xxh.xxh64(n.le_bytes())))

  var twins = Twins(), image = List.filled(8, u8(0)), found = List<u32>()
  for object in [rival, n, n, rival] {
    offset = u32(image.size)
    image.put_le64(object)
    found.push(twins.find_or_add(image, offset, 0))
  }

  expect found == [8, 16, 16, 8]
}
