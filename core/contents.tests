import ./format { Export }
import ./writer { TooLarge, Writer }

const base = Import { name: "Base", digest: [7; 32] }

fn sample(max_size: Size = 1000, imported: Import = base, linked: u32 = 40) -> List<u8> {
  var out = Writer(max_size)
  leaf = Field.of_local(out.add(1, [], "hello"))
  pair = Field.of_local(out.add(2, [leaf, Field.of_link(0)], []))
  exports = [Export { name: "leaf", field: leaf }, Export { name: "pair", field: pair }]
  out.finish("Sample", [imported], [Link { from: 0, offset: linked }], exports)
}

test "an image reads back as it was written" {
  image = Contents.load(sample())
  expect image.name == "Sample" and image.imports == [base] and image.object_count == 2
  expect image.link_count() == 1 and image.link(0) == Link { from: 0, offset: 40 }

  pair = image.shape((try image.find_export("pair")).offset())
  expect pair.kind == 2 and pair.field_count == 2 and image.field(pair, 1) == Field.of_link(0)
  expect image.field(pair, 0) == image.find_export("leaf")
  expect image.object_bytes(image.shape(image.field(pair, 0).offset())) == "hello".bytes
  expect image.find_export(each("", "lea", "leafy", "z")) is none
}

test "a walk meets each object once, and finds none in an empty image" {
  image = Contents.load(sample())
  expect image.objects().map(((offset, shape)) => (offset, shape.kind)) == [(28, 1), (40, 2)]
  empty = Contents.load(Writer(1000).finish("Empty", [], [], []))
  expect empty.objects().count() == 0
}

test "a relinked image is the one that would have been written with those links" {
  edited = Import { name: "Base", digest: [8; 32] }
  relinked = writer.relink(Contents.load(sample()), [edited], [Link { from: 0, offset: 52 }])
  expect relinked == sample(imported: edited, linked: 52)
}

test "objects on both sides of the short header's limits read back" {
  fields = List.filled_by(each(0, 2047, 2048), Field.of_link)
  bytes = List.filled_by(each(0, 4095, 4096), n => u8(n % 251))
  var out = Writer(1 << 20)
  offset = out.add(255, fields, bytes)
  image = Contents.load(out.finish("Wide", [], [], []))
  shape = image.shape(u32(offset))
  expect shape.kind == 255 and image.object_bytes(shape) == bytes
  expect List.filled_by(shape.field_count, index => image.field(shape, index)) == fields
  expect image.links_start == offset + format.object_size(shape.field_count, shape.byte_count)
}

test "a change to any byte is noticed, and so is a cut or an addition" {
  bytes = sample()
  for at in 0..bytes.size {
    var changed = copy bytes
    changed[at] ^= 2
    expected: LoadError = if at < 7 { :not_an_image } else { :damaged }
    expect load_error(changed) == if at == 7 { :unknown_version(3) } else { expected }
    expect load_error(bytes[..at]) == expected
  }

  expect load_error(bytes + [0]) == :damaged
}

test "a change is noticed in any chunk of a large image" {
  var out = Writer(1 << 20)
  _ = out.add(1, [], List.filled(600_000, u8(0)))
  var bytes = out.finish("Large", [], [], [])
  expect load_error(bytes) is none
  bytes[each(262_143, 262_144, 600_000)] = 1
  expect load_error(bytes) == :damaged
}

fn load_error(bytes: [u8]) -> LoadError? {
  _ = Contents.load(copy bytes) catch e { return e }
  none
}

test "an image may be exactly as large as the limit" {
  size = sample().size
  expect sample(size).size == size
  expect sample(each(0, 40, size - 1)) fails TooLarge { .. }
}
