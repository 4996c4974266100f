// Builds a library of images, each of which imports the one before, and times each job on it. It
// checks the answers too. The arguments are the number of modules, and of theorems in each.
import io
import layered_heap { Image, Module, Session, Value }
import random { Rng }
import ./timing { Stopwatch }

// A theorem is a tree of this depth, and has about 47 objects.
const depth = 5

// A leaf is a variable, a fresh constant, or a theorem that's imported.
// allow(may-not-terminate): the level counts down from `depth`.
fn random_term(edit session: Session, edit rng: Rng, imported: [Value], level: Int) -> Value {
  if level <= 0 {
    pick = rng.next()
    if pick % 8 == 0 and not imported.is_empty() {
      return imported[Int(pick >> 32) % imported.size]
    }

    if pick % 8 < 4 { return Value.of_int(Int(pick >> 60)) }
    return session.allocate(0, bytes: (pick >> 50).le_bytes())
  }

  left = random_term(edit session, edit rng, imported, level - 1)
  right = random_term(edit session, edit rng, imported, level - 1)
  _ = session.allocate(9, [right, left])  // This is scratch work.
  session.allocate(u8(level), [left, right])
}

// Visits a term as a tree, down to the leaves that `random_term` made, and sums what it reads.
// allow(may-not-terminate): the level counts down from `depth`.
fn checksum(session: Session, term: Value, level: Int) -> Int {
  if term.to_int() is some(n) { return n }
  var sum = Int(session.kind(term))
  if level <= 0 { return sum + session.bytes(term).size }
  for at in 0..session.field_count(term) {
    sum += checksum(session, session.field(term, at), level - 1)
  }

  sum
}

fn theorems_of(session: Session, module: Module) -> List<Value> {
  list = session.lookup(module, "theorems") else panic("every module exports its theorems")
  List.filled_by(session.field_count(list), at => session.field(list, at))
}

fn exports_of(list: Value) -> Map<Text, Value> { Map.of_pairs([("theorems", list)]) }

// Returns the new module's image, and its checksum.
fn build_module(library: Map<Text, Image>, theorems: Size, edit watch: Stopwatch) -> (Image, Int) {
  var session = Session(), rng = random.new(library.size), imported = List<Value>()
  if library.get("M{library.size - 1}") is some(previous) {
    module = session.attach_with_imports(previous, name => library.get(name))
    imported = theorems_of(session, module)
  }

  terms = watch.time("allocate", () => {
    List.filled_by(theorems, _ => random_term(edit session, edit rng, imported, depth))
  })

  sum = watch.time("read, working", () => terms.sum(term => checksum(session, term, depth)))
  root = session.root(session.allocate(8, terms))
  name = "M{library.size}"
  image = watch.time("seal", () => session.seal(name, exports_of(session.get(root))))
  _ = watch.time("collect, all live", () => session.collect())
  again =
    watch.time("seal, after collecting", () => session.seal(name, exports_of(session.get(root))))
  if again.digest() != image.digest() { panic("a collection changed the image") }

  knot = session.allocate(7, [session.get(root), Value.of_int(0)])
  session.set_field(knot, 1, knot)
  cyclic = watch.time("seal, with one cycle", () => session.seal(name, exports_of(knot)))
  if cyclic.object_count() != image.object_count() + 1 { panic("the two sealers disagree") }
  (image, sum)
}

// Seals theorems in which an eighth of the leaves are a recursive definition, so that about a
// quarter of the objects reach a cycle.
fn seal_recursive(theorems: Size, edit watch: Stopwatch) {
  var session = Session(), rng = random.new(0)
  knot = session.allocate(7, [Value.of_int(0)])
  session.set_field(knot, 0, knot)
  terms = List.filled_by(theorems, _ => random_term(edit session, edit rng, [knot], depth))
  list = session.allocate(8, terms)
  _ = watch.time("seal, a quarter cyclic", () => session.seal("Recursive", exports_of(list)))
}

// Makes a gigabyte of garbage that points into the library, and keeps one term at a time.
fn churn(edit session: Session, imported: [Value], edit watch: Stopwatch) {
  var rng = random.new(1), freed = 0
  root = session.root(Value.of_int(0))
  while freed < 1 << 30 {
    term = random_term(edit session, edit rng, imported, depth)
    session.set(root, term)
    if session.is_collection_due() {
      freed += watch.time("collect 1 GiB of scratch", () => session.collect()).bytes_freed
    }
  }

  session.release(root)
}

fn run(module_count: Size, theorems: Size) {
  var watch = Stopwatch(), built = Map<Text, Image>(), expected = 0
  for _ in 0..module_count {
    (image, sum) = build_module(built, theorems, edit watch)
    built[image.name()] = image
    expected += sum
    seal_recursive(theorems, edit watch)
  }

  files = built.map((_, image) => copy image.bytes())
  size = files.sum(file => file.size)
  var images = List<Image>(), session = Session()
  for file in take files { images.push(watch.time("load", () => Image.load(file))) }
  modules = watch.time("attach", () => images.map(image => session.attach(image)))
  terms = modules.flat_map(module => theorems_of(session, module))
  sum = watch.time("read, sealed", () => terms.sum(term => checksum(session, term, depth)))
  if sum != expected { panic("the images don't hold what was exported") }

  watch.time("audit", () => session.audit())
  churn(edit session, terms, edit watch)
  for module in take modules { session.close(module) }
  report = watch.time("detach", () => session.collect())
  if report.detached.size != module_count { panic("an image wasn't detached") }

  objects = images.sum(image => image.object_count())
  Console.print("{objects.with_commas()} sealed objects in {size.with_commas()} bytes")
  watch.report()
}

fn main() -> u8 {
  [first, second] = Env.args() else return io.report(2, "usage: bench MODULES THEOREMS")
  if first.to_int() is some(modules) and second.to_int() is some(theorems) {
    if 0 <= modules <= 1 << 20 and 0 <= theorems <= layered_heap.max_fields {
      run(modules, theorems)
      return 0
    }
  }

  io.report(2, "a count is out of range")
}
