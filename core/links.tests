// Returns how many other links are passed, if each is searched for once.
fn Links.detours(self) -> Int {
  var total = 0
  for at, field in @fields {
    if field.is_link() {
      total += (at - hash_of(@targets[field.link_index()])).floor_mod(@fields.size)
    }
  }

  total
}

test "links to a row of objects of one size don't crowd the table" {
  var links = Links(0)
  for n in 0..100_000 { _ = links.field_for(Word.of_sealed(0, u32(28 + 908 * n))) }
  expect links.detours() < 100_000
}
