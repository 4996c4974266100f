// Puts each number in each place of an image that refers to something. An audit has to pass just if
// FORMAT.md allows that number there, even where reading a wrong one wouldn't panic.
import layered_heap { Image, Session, Value }
import sha256
import ./helpers { chain_image, export_of }

// Where the objects start in each import, and in the sample.
const starts_in_imports: List<List<Int>> = [[28, 36], [28]]
const starts = [28, 40, 52]

const links_start = 8260
const link_count = 3

// The first object's fields, the first and the last of the wide one's, and the three exports.
const field_places = [32, 36, 64, 8256, 8284, 8292, 8300]

type Sample { imports: List<Image>, bytes: List<u8> }

fn Sample.new() -> Sample {
  var session = Session()
  imports: List<Image> = [chain_image("A", 2), chain_image("B", 1)]
  modules = imports.map(image => session.attach(image))
  (in_a, in_b) = (export_of(session, modules[0]), export_of(session, modules[1]))
  first = session.allocate(1, [in_a, Value.of_int(0)])
  leaf = session.allocate(2, bytes: "hello")
  fields = List.filled(2047, Value.of_int(0)) + [in_b, session.field(in_a, 0)]
  wide = session.allocate(3, fields)
  image = session.seal("Top", Map.of_pairs([("a", first), ("b", leaf), ("c", wide)]))
  expect image.bytes().le32(12) == links_start
  Sample { imports, bytes: image.bytes() }
}

fn Sample.passes_with(self, at: Size, numbers: [Int]) -> Bool {
  var bytes = copy @bytes[..@bytes.size - 32], session = Session()
  for index, n in numbers { bytes.store_le32(at + 4 * index, u32(n)) }
  bytes.extend(sha256.sha256(sha256.sha256(bytes)))
  for image in @imports { _ = session.attach(image) }
  _ = session.attach(Image.load(bytes))
  session.audit() catch _ { return false }
  true
}

fn numbers_to_try() -> List<Int> {
  List.filled_by(68, n => n) + [links_start - 4, links_start, (1 << 32) - 4, (1 << 32) - 2]
}

test "a field or an export has to be an integer, an object or a link" {
  (sample, at) = (Sample(), each(field_places))
  allowed =
    numbers_to_try().filter(n => n % 2 == 1 or starts.has(n) or (n % 4 == 2 and n / 4 < link_count))
  expect numbers_to_try().filter(n => sample.passes_with(at, [n])) == allowed
}

test "a link has to lead to an object of an import" {
  (sample, at, from) = (Sample(), links_start + 8 * each(0..link_count), each(0..3))
  allowed = copy starts_in_imports.get(from) else []
  expect numbers_to_try().filter(n => sample.passes_with(at, [from, n])) == allowed
}
