// Tries the largest objects and images, and very deep or wide modules. It needs about 12 GB of
// memory, so it's run by hand, in an optimized build.
import layered_heap { Image, Session, Value }
import ../bench/checks { export_of, verify }

fn exports_of(value: Value) -> Map<Text, Value> { Map.of_pairs([("it", value)]) }

fn largest_image() {
  var session = Session(), list = Value.of_int(0)
  bytes = List.filled(layered_heap.max_bytes, u8(7))
  for kind in 0..15 { list = session.allocate(u8(kind), [list], bytes) }

  // The rest is the header, 16 objects' headers and fields, 15 bytes of padding, and the tables.
  room = layered_heap.max_image_size - 15 * bytes.size - (28 + 16 * 16 + 15 + 10 + 5 + 32)
  fits = session.allocate(15, [list], bytes[..room])
  too_large = session.allocate(15, [list], bytes[..room + 1])
  var is_refused = false
  _ = session.seal("Huge", exports_of(too_large)) catch :too_large(_) { is_refused = true }
  verify("one byte too many is refused", is_refused)

  image = session.seal("Huge", exports_of(fits))
  verify("the largest image is sealed", image.bytes().size == layered_heap.max_image_size)
  session.collect()
  top = export_of(edit session, image)
  linked = export_of(edit session, session.seal("Above", exports_of(top)))
  session.audit()
  verify("its end can be linked to", session.bytes(session.field(linked, 0)) == bytes)
}

fn widest_object() {
  var session = Session()
  leaf = session.allocate(1)
  root = session.root(session.allocate(2, List.filled(layered_heap.max_fields, leaf)))
  session.collect()
  wide = export_of(edit session, session.seal("Wide", exports_of(session.get(root))))
  last = session.field(wide, layered_heap.max_fields - 1)
  verify("the widest object is sealed", session.kind(last) == 1)
}

// Seals 15 of the largest objects and a link, with `extra` beside them if it isn't empty.
fn huge_module(base: Image, extra: Str) -> Image {
  var session = Session(), list = export_of(edit session, base)
  bytes = List.filled(layered_heap.max_bytes, u8(7))
  for kind in 0..15 { list = session.allocate(u8(kind), [list], bytes) }
  seal_with(edit session, "Huge", list, extra)
}

fn wide_module(extra: Str) -> Image {
  var session = Session()
  leaf = session.allocate(1)
  wide = session.allocate(2, List.filled(layered_heap.max_fields, leaf))
  seal_with(edit session, "Wide", wide, extra)
}

fn small_module(extra: Str) -> Image {
  var session = Session()
  leaf = session.allocate(1)
  seal_with(edit session, "Small", leaf, extra)
}

fn seal_with(edit session: Session, name: Str, value: Value, extra: Str) -> Image {
  var exports = exports_of(value)
  if not extra.is_empty() { exports[extra] = session.allocate(0, bytes: extra) }
  session.seal(name, exports)
}

// Seals a module that only exports what the last of these does.
fn above(images: [Image]) -> Image {
  var session = Session()
  exported = images.map(image => export_of(edit session, image))
  session.seal("Above", exports_of(exported[images.size - 1]))
}

// Tries both a single update and a step of an open one.
fn relinks_to(library: [Image], new_version: Image, rebuilt: Image) -> Bool {
  if not has_relinked(layered_heap.update(library, [new_version]), rebuilt) { return false }
  var update = layered_heap.Update(library, [])
  has_relinked(update.hand_in(new_version), rebuilt)
}

fn has_relinked(verdicts: Map<Text, layered_heap.Verdict>, rebuilt: Image) -> Bool {
  verdicts[rebuilt.name()] is :relinked(image) and image.digest() == rebuilt.digest()
}

fn largest_updates() {
  (small, larger) = (small_module(""), small_module("a"))
  huge = huge_module(small, "")
  verify("a huge image is relinked", relinks_to([small, huge], larger, huge_module(larger, "")))

  edited = huge_module(small, "a")
  library = [small, huge, above([small, huge])]
  verify("two huge images are matched", relinks_to(library, edited, above([small, edited])))
}

fn widest_update() {
  (wide, edited) = (wide_module(""), wide_module("a"))
  verify("the widest objects are matched", relinks_to([wide, above([wide])], edited, above([
    edited,
  ])))
}

fn deepest_term() {
  var session = Session()
  bottom = session.allocate(0, [Value.of_int(0)])
  var top = bottom
  for _ in 1..10_000_000 { top = session.allocate(1, [top]) }
  verify("a long chain is sealed", session.seal("M", exports_of(top)).object_count() == 10_000_000)
  session.set_field(bottom, 0, top)
  verify("a long ring is sealed", session.seal("M", exports_of(top)).object_count() == 10_000_000)
}

fn most_exports() {
  var session = Session(), exports = Map<Text, Value>()
  for n in 0..2_000_000 { exports["lemma_{n}"] = session.allocate(0, bytes: "{n}") }
  module = session.attach(session.seal("Many", exports))
  verify("each of many exports is found", exports.all((name, value) => {
    session.lookup(module, name) is some(found) and session.bytes(found) == session.bytes(value)
  }))
}

fn most_layers() {
  var builder = Session(), shelf = Map<Text, Image>(), top = Value.of_int(0)
  for n in 0..100_000 {
    object = builder.allocate(0, [top])
    image = builder.seal("M{n}", exports_of(object))
    top = export_of(edit builder, image)
    shelf[image.name()] = image
    if n % 1000 == 0 { builder.collect() }
  }

  var session = Session()
  last = shelf.get("M99999") else panic("it was just sealed")
  session.close(session.attach_with_imports(last, name => shelf.get(name)))
  verify("a tall stack is attached and detached", session.collect().detached.size == 100_000)
}

fn main() {
  largest_image()
  widest_object()
  deepest_term()
  most_exports()
  most_layers()
  largest_updates()
  widest_update()
}
