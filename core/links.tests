import random

// Returns how many other links are passed, if each is searched for once.
fn Links.detours(self) -> Int {
  var total = 0
  for at, field in @fields {
    if field.is_link() {
      total += (at - hash_of(@targets[field.link_index()])).floor_mod(@fields.size)
    }
  }

  total
}

test "links to a row of objects of one size don't crowd the table" {
  var links = Links(0)
  for n in 0..100_000 { _ = links.field_for(Word.of_sealed(0, u32(28 + 908 * n))) }
  expect links.detours() < 100_000
}

type ImageCount = Int where 1 <= it <= 64

// A random hash would give about a sixth as many detours as links, in a table that's at its
// fullest.
test "no regular series of links crowds the table" (seed: u64, image_count: ImageCount) {
  var rng = random.new(seed), links = Links(0)
  stride = 4 * rng.between(1, 10_000)
  for n in 0..4096 {
    _ = links.field_for(Word.of_sealed(u32(n % image_count), u32(28 + stride * (n / image_count))))
  }

  expect links.detours() < 4096
}
