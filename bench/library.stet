// Builds a proof library one module at a time, and then checks some late modules from the saved
// bytes, or else updates the library. It prints what it found to standard output, and how long each
// job took to standard error.
import codec
import io
import layered_heap { Image, Module, Root, Session, Update, Value }
import random { Rng }
import sha256
import ./timing { Stopwatch, expect_in_time, timed }

// The kinds of term.
const constant: u8 = 0
const application: u8 = 1
const binder: u8 = 2
const definition: u8 = 3
const goal: u8 = 4

const imports_per_module = 6
const lookups_per_module = 1000
const scratch_ratio = 10

// A term is read to this depth, which often leads into its image's imports.
const reading_depth = 7

const topics: List<Text> = ["add", "mul", "le", "comm", "assoc", "zero", "succ", "inverse"]
const short_names: List<Text> = List.filled_by(512, n => "{topics[n % 8]}{n / 8}")

fn module_name(number: Int) -> Text { "Library.Part{number / 50}.File{number}" }

fn theorem_name(number: Int) -> Text { "{topics[number % 8]}_{topics[number / 8 % 8]}_{number}" }

fn theorem_count(module: Int) -> Int {
  var rng = random.stream(1, module)
  if module % 200 == 70 { rng.between(20_000, 40_000) } else { rng.between(150, 450) }
}

// Half of a module's imports are recent, and the rest are from anywhere before it.
fn imports_of(module: Int) -> List<Int> {
  var rng = random.stream(2, module), imports = List<Int>()
  for turn in 0..min(imports_per_module, module) {
    imports.push_unique(
      module - 1 - rng.below(if turn % 2 == 0 { min(module, 40) } else { module })
    )
  }

  imports
}

// Returns all that a module depends on, as a build system would know it.
fn dependencies_of(module: Int) -> List<Int> {
  var needed = Set.of(imports_of(module))
  for earlier in reverse 0..module {
    if needed.has(earlier) { needed.extend(imports_of(earlier)) }
  }

  needed.keys()
}

// What a module's terms are made from. `recent` has subterms that later ones may share.
type Author { rng: Rng, imported: List<Value>, recent: [Value; 16] = [Value.of_int(0); 16] }

fn Author.leaf(self, edit session: Session, pick: u64) -> Value {
  choice = Int(pick >> 40)
  match pick % 8 {
    0..=2 => session.allocate(constant, bytes: short_names[choice % short_names.size])
    3..=4 if not @imported.is_empty() => @imported[choice % @imported.size]
    5 => @recent[choice % 16]
    else => Value.of_int(choice % 8)
  }
}

// Makes a term with `size` inner objects. Subterms repeat, both shared and built again.
// allow(may-not-terminate): each call has a smaller size.
fn Author.term(edit self, edit session: Session, size: Int) -> Value {
  pick = @rng.next()
  choice = Int(pick >> 40)
  if size <= 0 { return @leaf(edit session, pick) }
  if size <= 2 and pick % 2 == 0 {
    head = session.allocate(constant, bytes: short_names[choice % 16])
    return session.allocate(application, [head, Value.of_int(choice / 16 % 2)])
  }

  left_size = choice % size
  left = @term(edit session, left_size)
  right = @term(edit session, size - 1 - left_size)
  if pick % 16 == 1 {
    return session.allocate(binder, [Value.of_int(size), left, right])
  }

  term = session.allocate(application, [left, right])
  if size <= 4 { @recent[choice % 16] = term }
  term
}

// Stands for a search that leads nowhere, and makes `size` bytes of garbage that points to a term.
fn search(edit session: Session, term: Value, size: Int) {
  end = session.working_bytes() + size
  var goals = term, step = 0
  while session.working_bytes() < end {
    name = session.allocate(constant, bytes: short_names[step % short_names.size])
    applied = session.allocate(application, [name, term])
    attempt = session.allocate(application, [applied, Value.of_int(step % 8)])
    goals = session.allocate(goal, [attempt, goals])
    step += 1
  }
}

// allow(may-not-terminate): the depth counts down.
fn checksum(session: Session, term: Value, depth: Int) -> Int {
  if term.to_int() is some(n) { return n }
  kind = session.kind(term)
  if kind == constant { return session.bytes(term).size }
  var sum = Int(kind)
  if depth <= 0 { return sum }
  for at in 0..session.field_count(term) {
    sum += checksum(session, session.field(term, at), depth - 1)
  }

  sum
}

type Run {
  watch: Stopwatch,
  theorem_names: List<Text> = List.filled_by(40_001, theorem_name),
  // This sums all that was read, and all that the collections reported.
  checksum: Int = 0,
  // This gives the lowest module one more lemma, which comes first and so moves its other objects.
  has_new_lemma: Bool = false,
  // This gives the lowest module other theorems, so that all the rest need rechecking.
  has_other_theorems: Bool = false,
}

// Does the work of one file in a fresh session. Returns its image, and the modules that it opened.
fn Run.make_module(
  edit self,
  edit session: Session,
  number: Int,
  shelf: Map<Text, Image>,
) -> (Image, List<Module>) {
  imports = imports_of(number)
  modules = imports.map(imported => {
    session.attach_with_imports(shelf[module_name(imported)], name => shelf.get(name))
  })

  @watch.lap("attach")
  seed: u64 = if @has_other_theorems and number == 0 { 4 } else { 3 }
  var author = Author { rng: random.stream(seed, number), imported: [] }
  counts = imports.map(theorem_count)
  for _ in 0..if modules.is_empty() { 0 } else { lookups_per_module } {
    at = author.rng.below(modules.size)
    name = @theorem_names[author.rng.below(counts[at])]
    author.imported.push(session.lookup(modules[at], name) else panic("a theorem is missing"))
  }

  @watch.lap("look up")
  for term in author.imported { @checksum += checksum(session, term, reading_depth) }
  @watch.lap("read, sealed")
  roots = @prove_theorems(edit session, edit author, number)
  for root in roots {
    @checksum += checksum(session, session.get(root), reading_depth)
  }

  @watch.lap("read, working")

  var exports = Map<Text, Value>()
  for at, root in roots { exports[@theorem_names[at]] = session.get(root) }
  if @has_new_lemma and number == 0 { exports["a_new_lemma"] = author.term(edit session, 32) }

  @watch.lap("caller: name exports")
  image = session.seal(module_name(number), exports)
  @watch.lap(if is_recursive(number) { "seal, recursive" } else { "seal" })
  for root in take roots { session.release(root) }
  (image, modules)
}

// One module in ten has a recursive definition, and so does one of the large ones.
fn is_recursive(module: Int) -> Bool { module % 10 == 3 or module == 470 }

fn Run.prove_theorems(
  edit self,
  edit session: Session,
  edit author: Author,
  module: Int,
) -> List<Root> {
  var roots = List<Root>()
  if is_recursive(module) {
    knot = session.allocate(definition, [Value.of_int(0)], "fix")
    author.recent.fill(knot)
    body = author.term(edit session, 20)
    session.set_field(knot, 0, session.allocate(application, [body, knot]))
    roots.push(session.root(knot))
  }

  for at in roots.size..theorem_count(module) {
    if is_recursive(module) and at % 2 == 0 { author.recent[0] = session.get(roots[0]) }
    size_before = session.working_bytes()
    theorem = author.term(edit session, author.rng.between(16, 48))
    roots.push(session.root(theorem))
    search(edit session, theorem, scratch_ratio * (session.working_bytes() - size_before))
    if session.is_collection_due() {
      @watch.lap("allocate")
      @checksum += session.collect().objects_kept
      author.recent.fill(Value.of_int(0))
      @watch.lap("collect")
    }
  }

  @watch.lap("allocate")
  roots
}

fn Run.build(edit self, module_count: Size) -> Map<Text, Image> {
  var shelf = Map<Text, Image>()
  for number in 0..module_count {
    var session = Session()
    @watch.lap("drop")
    (image, _) = @make_module(edit session, number, shelf)
    shelf[image.name()] = image
  }

  shelf
}

// Makes a module again from the saved bytes of its dependencies, and expects the same image.
fn Run.check(edit self, number: Int, saved: Map<Text, Image>) {
  @watch.lap("drop")
  var shelf = Map<Text, Image>(), session = Session()
  for needed in dependencies_of(number) {
    file = copy saved[module_name(needed)].bytes()
    @watch.lap("caller: copy files")
    image = Image.load(file)
    shelf[image.name()] = image
    @watch.lap("load")
  }

  (image, modules) = @make_module(edit session, number, shelf)
  if image.digest() != saved[image.name()].digest() { panic("a check gave another image") }
  for module in take modules { session.close(module) }
  report = session.collect()
  @checksum += report.objects_kept + report.detached.size
  @watch.lap("close and collect")
}

fn run(module_count: Size, check_count: Size) {
  var state = Run { watch: Stopwatch() }, whole_run = Stopwatch()
  saved = state.build(module_count)
  for turn in 0..check_count { state.check(module_count - 1 - turn, saved) }
  whole_run.lap("total")

  var objects = 0, size = 0, digests = sha256.Sha256.new()
  for _, image in saved {
    objects += image.object_count()
    size += image.bytes().size
    digests.add(image.digest())
  }

  Console.print("{objects.with_commas()} sealed objects in {size.with_commas()} bytes")
  Console.print("checksum {state.checksum}, images {codec.hex(digests.digest()[..8])}")
  state.watch.report()
  whole_run.report()
}

// Adds a lemma to the lowest module, and expects an update to give what building it all again does.
fn run_update(module_count: Size) {
  var first = Run { watch: Stopwatch() }
  library = first.build(module_count)
  var second = Run { watch: Stopwatch(), has_new_lemma: true }
  rebuilt = second.build(module_count)
  first.watch.report(prefix: "seal")

  edited = rebuilt[module_name(0)]
  verdicts = timed("update", () => layered_heap.update(library.values(), [edited])).answer
  same = verdicts.count((name, verdict) => {
    verdict is :relinked(image) and image.bytes() == rebuilt[name].bytes()
  })

  Console.print("{same} of {verdicts.size} modules relinked to the bytes of a rebuild")
}

// Replaces every module, once after a lemma is added and once after the lowest theorems change.
fn run_steps(module_count: Size) {
  watch = Stopwatch()
  var first = Run { watch }
  library = first.build(module_count).values()
  var second = Run { watch, has_new_lemma: true }, third = Run { watch, has_other_theorems: true }
  compare_steps("added", library, second.build(module_count).values())
  compare_steps("changed", library, third.build(module_count).values())
}

// Hands in the new versions one by one, and expects that to take at most twice as long as a single
// update.
fn compare_steps(what: Str, library: [Image], new_versions: [Image]) {
  var rechecks = 0
  expect_in_time(() => {
    at_once = timed("{what}, at once", () => { _ = layered_heap.update(library, new_versions) })
    in_steps = timed("{what}, in steps", () => hand_in_all(library, new_versions))
    rechecks = in_steps.answer
    in_steps.taken <= at_once.taken * 2
  })

  Console.print("{what}: {rechecks} of {new_versions.size} modules needed rechecking")
}

// Returns how many of the modules needed rechecking.
fn hand_in_all(library: [Image], new_versions: [Image]) -> Int {
  var update = Update(library, []), rechecks = 0
  for image in new_versions {
    rechecks += update.hand_in(image).count((_, verdict) => verdict is :recheck(_))
  }

  if not update.verdicts().is_empty() { panic("a module that was handed in still has a verdict") }
  rechecks
}

fn main() -> u8 {
  [first, second] =
    Env.args() else return io.report(2, "usage: library MODULES (CHECKS | update | steps)")
  if (second == "update" or second == "steps")
      and first.to_int() is some(modules)
      and 1 <= modules <= 1 << 20 {
    if second == "update" { run_update(modules) } else { run_steps(modules) }
    return 0
  }

  if first.to_int() is some(modules) and second.to_int() is some(checks) {
    if 0 <= checks <= modules <= 1 << 20 {
      run(modules, checks)
      return 0
    }
  }

  io.report(2, "a count is out of range")
}
