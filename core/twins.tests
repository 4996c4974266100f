import random

// Returns two numbers that have the same hash.
fn collision(hash: fn(u64) -> u32) -> (u64, u64) {
  var seen = Map<u32, u64>(), rng = random.new(1), n: u64 = 0
  while seen.get_or_insert(hash(n), n) == n { n = rng.next() }
  (seen[hash(n)], n)
}

test "two objects with the same hash aren't twins" {
  start = concat([format.short_header(0, 1, 8).le_bytes(), u32(1).le_bytes()])
  (rival, n) = collision(n => u32.wrap(xxh.xxh64(concat([start, n.le_bytes()]))))
  var twins = Twins(0), out = Writer(1000), found = List<u32>()
  for bytes in [rival, n, n, rival] {
    found.push(twins.add_other(edit out, 0, [Field { bits: 1 }], bytes.le_bytes()))
  }

  expect found == [28, 44, 44, 28]
}

test "two packed objects with the same hash aren't twins" {
  (rival, n) = collision(n => Packed.leaf(0, 8, n).hash())
  var twins = Twins(0), out = Writer(1000), found = List<u32>()
  for bytes in [rival, n, n, rival] {
    found.push(twins.add_leaf(edit out, Packed.leaf(0, 8, bytes)))
  }

  expect found == [28, 40, 40, 28]
}

// Returns how many other entries are passed, if each is searched for once.
fn Twins.detours(self) -> Int {
  var total = 0
  for at, tag in @tags {
    if tag != 0 { total += (at - Int(@entries[at].hash)).floor_mod(@tags.size) }
  }

  total
}

fn int_field(n: Int) -> Field { Field { bits: u32(2 * n + 1) } }

test "objects that hold aligned ranges don't crowd the table" {
  var twins = Twins(0), out = Writer(1 << 20)
  for n in 0..4000 {
    range = [int_field(0), int_field(4096 * n), int_field(4096 * n + 4095)]
    _ = twins.add_branch(edit out, 1, 3, range)
  }

  expect twins.detours() < 4000
}

// One number of each object in a series. It counts the objects, or their rows or columns.
type Counter = Int where 0 <= it < 4
type Shift = Int where 0 <= it <= 17
type Column { counter: Counter, shift: Shift, start: u8 }

fn Column.at(self, n: Int) -> Field {
  int_field(([0, n, n / 64, n % 64][@counter] << @shift) + @start)
}

// A random hash would give about half as many detours as objects, in a table that's at its fullest.
test "no regular series of objects crowds the table" (columns: [Column; 3]) {
  var twins = Twins(0), out = Writer(1 << 20)
  shape = each(0..5)
  for n in 0..4096 {
    (a, b, c) = (columns[0].at(n), columns[1].at(n), columns[2].at(n))
    _ = match shape {
      0 => twins.add_leaf(edit out, Packed.leaf(1, 8, (u64(a.bits) << 32) | u64(b.bits)))
      1 => twins.add_branch(edit out, 1, 1, [a, a, a])
      2 => twins.add_branch(edit out, 1, 2, [a, b, b])
      3 => twins.add_branch(edit out, 1, 3, [a, b, c])
      else => twins.add_other(edit out, 1, [a, b, c], "x")
    }
  }

  expect twins.detours() < 4096
}
