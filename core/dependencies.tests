import ./writer { Writer }

// No real image could have this digest, since it would have to hash its own.
fn forged(name: Str, needs: Str) -> Frozen<Contents> {
  var bytes = Writer(1000).finish(name, [Import { name: needs, digest: [0; 32] }], [], [])
  bytes[bytes.size - 32..].fill(0)
  Frozen.of(Contents.of_hashed(bytes))
}

test "images that import each other are refused, even if their digests match" {
  (a, b) = (forged("A", "B"), forged("B", "A"))
  expect absent_imports(Attachments(), a, _ => b) fails :changed("A", "B")
}
