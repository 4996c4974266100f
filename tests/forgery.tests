import layered_heap { Image, LoadError, Malformed, Session, SealError, AttachError, Value }
import sha256
import ./helpers { export_of, layer }

// The leaf is at offset 28, and the pair at 40. The link is at 56, and the exports at 64.
fn sample(base: Image) -> List<u8> {
  var session = Session()
  module = session.attach(base)
  leaf = session.allocate(1, bytes: "hello")
  pair = session.allocate(2, [leaf, export_of(session, module), Value.of_int(3)])
  session.seal("Top", Map.of_pairs([("a", leaf), ("b", pair)])).bytes()
}

// Changes a byte, and gives the image a digest to match.
fn forged(take bytes: List<u8>, at: Size, byte: u8) -> List<u8> {
  bytes.truncate(bytes.size - 32)
  bytes[at] = byte
  bytes.extend(sha256.sha256(sha256.sha256(bytes)))
  bytes
}

// Returns true if the image gets past every check, once it has read all that the exports reach.
fn read_all(base: Image, take bytes: List<u8>) -> Bool {
  var session = Session()
  _ = session.attach(base)
  image = Image.load(bytes) catch _ { return false }
  module = session.attach(image) catch _ { return false }
  session.audit() catch _ { return false }

  var seen = List<Value>()
  var waiting =
    image.export_names().map(name => session.lookup(module, name) else panic("no export"))
  while waiting.pop() is some(value) {
    if value.to_int() is not none or seen.has(value) { continue }
    seen.push(value)
    expect value.is_sealed() and session.bytes(value).size < image.bytes().size
    for index in 0..session.field_count(value) { waiting.push(session.field(value, index)) }
  }

  true
}

test "a forgery is either refused or safe to read" {
  base = layer("Base", "base")
  bytes = sample(base)
  expect read_all(base, copy bytes)
  for at in 0..bytes.size - 32 {
    for bit in 0..8 {
      _ = read_all(base, forged(copy bytes, at, bytes[at] ^ (u8(1) << bit)))
    }
  }
}

test "so is one with several changes" (changes: List<(u8, u8)>) {
  base = layer("Base", "base")
  var bytes = sample(base)
  for (at, byte) in changes.first_items(4) { bytes = forged(bytes, at % (bytes.size - 32), byte) }
  _ = read_all(base, bytes)
}

test "an audit names the image that's malformed" {
  base = layer("Base", "base")
  (at, byte) = each(
    (8, 3),     // There's one object fewer than it says.
    (41, 8),    // The last object runs past the end.
    (44, 32),   // A field points into the middle of an object.
    (48, 6),    // A field names a link that isn't there.
    (56, 1),    // A link names an import that isn't there.
    (60, 32),   // A link points into the middle of an object.
    (64, 0),    // An export points to the header.
    (80, 98),   // Two exports have the same name.
    (80, 99),   // The names are out of order.
    (81, 255),  // A name isn't UTF-8.
  )

  var session = Session()
  _ = session.attach(base)
  _ = session.attach(Image.load(forged(sample(base), at, u8(byte))))
  expect session.audit() fails Malformed { module: "Top" }
}

test "attaching, collecting and linking don't look at a sealed object" {
  base = layer("Base", "base")

  // Anything that visited these objects would run off the image's end.
  var bytes = sample(base)
  bytes[28..56].fill(254)
  var session = Session()
  _ = session.attach(base)
  module = session.attach(Image.load(forged(bytes, 28, 254)))
  root = session.root(session.allocate(1, [try session.lookup(module, "b")]))
  session.close(module)
  expect session.collect().detached.is_empty()
  expect session.seal("Next", Map.of_pairs([("it", session.get(root))])).imports() == ["Top"]
  expect session.audit() fails Malformed { module: "Top" }
}

test "a malformed field or link does no harm until it's read" {
  base = layer("Base", "base")
  (at, byte) = each((48, 6), (51, 255), (56, 1), (63, 255))
  var session = Session()
  _ = session.attach(base)
  module = session.attach(Image.load(forged(sample(base), at, u8(byte))))
  expect session.bytes(session.field(try session.lookup(module, "b"), 0)) == "hello".bytes
}
