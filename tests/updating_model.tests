// Compares updates of random libraries with a slow model, which is written from the rules of an
// update. It reads images through sessions, and relinks a module by building it again.
import codec
import layered_heap { Image, Session, Small, Update, Value, Verdict, update }
import random { Rng }
import ./helpers { shuffled }

// What a module is built from.
type Slot = int(Small) | own(Size) | imported(Value)
data Node { kind: u8, slots: List<Slot>, bytes: List<u8> }
data Source { nodes: List<Node> = [], exports: Map<Text, Slot> = Map() }

// One version of each of some modules, all attached. `objects` has those that are in each image.
type Shelf {
  session: Session,
  images: Map<Text, Image> = Map(),
  exports: Map<Text, Map<Text, Value>> = Map(),
  objects: Map<Text, List<Value>> = Map(),
}

fn Shelf.new() -> Shelf { Shelf { session: Session() } }

fn Shelf.add(edit self, image: Image) {
  (name, module) = (image.name(), @session.attach(image))
  @images[name] = image
  @exports[name] = Map.of(image.export_names(), export => {
    (export, @session.lookup(module, export) else panic("it has that name"))
  })

  var waiting = @exports[name].values()
  @objects[name] = []
  while waiting.pop() is some(value) {
    if value.to_int() is not none or @home_of(value) is not none { continue }
    @objects[name].push(value)
    waiting.extend(@fields_of(value))
  }
}

fn Shelf.home_of(self, object: Value) -> Text? {
  for name, objects in @objects {
    if objects.has(object) { return name }
  }

  none
}

fn Shelf.fields_of(self, object: Value) -> List<Value> {
  List.filled_by(@session.field_count(object), at => @session.field(object, at))
}

fn Shelf.seal(edit self, name: Str, source: Source) -> Image {
  made = source.nodes.map(node => {
    @session.allocate(node.kind, node.slots.map(_ => Value.of_int(0)), node.bytes)
  })

  for at, node in source.nodes {
    for index, slot in node.slots { @session.set_field(made[at], index, value_of(slot, made)) }
  }

  exports = source.exports.map((export, slot) => (export, value_of(slot, made)))
  @session.seal(name, Map.of_pairs(exports))
}

fn value_of(slot: Slot, made: [Value]) -> Value {
  match slot {
    :int(n) => Value.of_int(n)
    :own(at) => made[at]
    :imported(value) => value
  }
}

// Follows both values' fields until they differ, or there's no new pair to compare.
fn are_matching(before: Shelf, old_value: Value, after: Shelf, new_value: Value) -> Bool {
  var pairs: List<(Value, Value)> = [(old_value, new_value)], next = 0
  while next < pairs.size {
    (a, b) = copy pairs[next]
    next += 1
    if a.to_int() != b.to_int() { return false }
    if a.to_int() is not none { continue }
    is_alike = before.home_of(a) == after.home_of(b)
      and before.session.kind(a) == after.session.kind(b)
      and before.session.bytes(a) == after.session.bytes(b)
      and before.session.field_count(a) == after.session.field_count(b)
    if not is_alike { return false }
    for at, field in before.fields_of(a) { pairs.push_unique((field, after.session.field(b, at))) }
  }

  true
}

fn carry(before: Shelf, linked: Value, after: Shelf) -> Value? {
  home = try before.home_of(linked)
  found =
    try (try after.objects.get(home)).first_where(it => are_matching(before, linked, after, it))
  keeps_names = before.exports[home].all((name, value) => {
    value != linked or after.exports[home].get(name) == found
  })

  if keeps_names { found } else { none }
}

// Returns an old module's source, with its links carried over. A link that can't be becomes a 0,
// and its import goes in `lost`.
fn carried_source(before: Shelf, name: Str, after: Shelf, edit lost: Set<Text>) -> Source {
  own = before.objects[name]
  var source = Source {}
  for object in own {
    slots = before.fields_of(object).map(it => carried_slot(before, own, it, after, edit lost))
    (kind, bytes) = (before.session.kind(object), before.session.bytes(object))
    source.nodes.push(Node { kind, slots, bytes })
  }

  for export, value in before.exports[name] {
    source.exports[export] = carried_slot(before, own, value, after, edit lost)
  }

  source
}

fn carried_slot(
  before: Shelf,
  own: [Value],
  value: Value,
  after: Shelf,
  edit lost: Set<Text>,
) -> Slot {
  if value.to_int() is some(n) { return :int(n) }
  if own.find(value) is some(at) { return :own(at) }
  if carry(before, value, after) is some(found) { return :imported(found) }
  lost.add(before.home_of(value) else panic("it's sealed"))
  :int(0)
}

fn model_verdict(before: Shelf, name: Str, edit after: Shelf) -> Verdict {
  imports = before.images[name].imports().sorted()
  absent = imports.filter(it => not after.images.has(it))
  if not absent.is_empty() { return :waiting(absent) }
  if imports.all(it => after.images[it].bytes() == before.images[it].bytes()) { return :unchanged }

  var lost = Set<Text>()
  source = carried_source(before, name, after, edit lost)
  if lost.is_empty() { :relinked(after.seal(name, source)) } else { :recheck(lost.keys().sorted()) }
}

// There are few choices, so that many objects turn out to look alike.
fn random_slot(edit rng: Rng, node_count: Size, shelf: Shelf) -> Slot {
  sealed = shelf.objects.values().flatten()
  if not sealed.is_empty() and rng.chance(0.4) { return :imported(sealed[rng.below(sealed.size)]) }
  if node_count > 0 and rng.chance(0.85) { return :own(rng.below(node_count)) }
  :int(Small(rng.below(2)))
}

fn random_node(edit rng: Rng, node_count: Size, shelf: Shelf) -> Node {
  Node {
    kind: u8(rng.chance(0.2)),
    slots: List.filled_by(rng.below(3), _ => random_slot(edit rng, node_count, shelf)),
    bytes: List.filled(Int(rng.chance(0.3)), u8(rng.below(2))),
  }
}

fn random_export(edit rng: Rng) -> Text { "{rng.below(6)}" }

fn random_source(edit rng: Rng, shelf: Shelf) -> Source {
  (count, may_have_cycles) = (rng.between(1, 6), rng.chance(0.4))
  var source = Source {}
  for at in 0..count {
    source.nodes.push(random_node(edit rng, if may_have_cycles { count } else { at }, shelf))
  }

  for _ in 0..4 {
    source.exports[random_export(edit rng)] = random_slot(edit rng, count, shelf)
  }

  source
}

// Adds, moves or drops an export, or changes an object.
fn change(edit rng: Rng, edit source: Source, shelf: Shelf) {
  (count, export) = (source.nodes.size, random_export(edit rng))
  match rng.below(4) {
    0 => source.exports[export] = random_slot(edit rng, count, shelf)
    1 => _ = source.exports.swap_remove(export)
    2 if count > 0 => source.nodes[rng.below(count)] = random_node(edit rng, count, shelf)
    else => {
      source.nodes.push(random_node(edit rng, count + 1, shelf))
      source.exports["+{export}"] = :own(count)
    }
  }
}

// A library, some new versions, and what the model makes of them.
type Case {
  before: Shelf,
  after: Shelf,
  new_versions: List<Image> = [],
  verdicts: Map<Text, Verdict> = Map(),
}

fn Case.new(edit rng: Rng) -> Case {
  var names: List<Text> = ["", "A", "AB", "B", "C", "a", "é"]
  var case = Case { before: Shelf(), after: Shelf() }
  rng.shuffle(edit names)
  for name in names[1..] {
    source = random_source(edit rng, case.before)
    case.before.add(case.before.seal(name, source))
  }

  // Each name comes after its old imports, unless it's moved. Then it has to be a new version, as
  // must the one that's wholly new, and it may import what used to import it.
  rotated = names.remove(rng.below(names.size))
  names.insert(rng.below(names.size + 1), rotated)
  for at, name in names {
    is_early = case.before.images.get(name) is some(image)
      and image.imports().any(imported => names[at..].has(imported))
    if is_early or not case.before.images.has(name) or rng.chance(if at < 2 { 0.7 } else { 0.2 }) {
      case.replace(edit rng, name)
    } else {
      case.judge(name)
    }
  }

  case
}

fn Case.replace(edit self, edit rng: Rng, name: Str) {
  var source = Source {}, lost = Set<Text>()
  if @before.images.has(name) { source = carried_source(@before, name, @after, edit lost) }
  for _ in 0..rng.below(5) { change(edit rng, edit source, @after) }
  image = @after.seal(name, source)
  @after.add(image)
  @new_versions.push(image)
}

fn Case.judge(edit self, name: Str) {
  verdict = model_verdict(@before, name, edit @after)
  if verdict is :unchanged { @after.add(@before.images[name]) }
  if verdict is :relinked(image) { @after.add(image) }
  @verdicts[name] = verdict
}

fn describe(verdict: Verdict) -> Text {
  match verdict {
    :waiting(imports) => "waiting {imports}"
    :unchanged => "unchanged"
    :recheck(imports) => "recheck {imports}"
    :relinked(image) => "relinked {codec.hex(image.bytes())}"
  }
}

test "an update gives the model's verdicts and images" (seed: u64) {
  var rng = random.new(seed)
  for _ in 0..10 {
    case = Case(edit rng)
    library = shuffled(edit rng, case.before.images.values())
    verdicts = update(library, shuffled(edit rng, case.new_versions))
    expect verdicts.keys() == case.verdicts.keys().sorted()
    for name, verdict in verdicts {
      expect describe(verdict) == describe(case.verdicts[name])

      // `after` has attached these very bytes, along with all the other current versions.
      if verdict is :relinked(image) {
        expect image.export_names() == case.before.images[name].export_names()
        expect case.before.exports[name].all((export, value) => {
          are_matching(case.before, value, case.after, case.after.exports[name][export])
        })
      }
    }
  }
}

test "the random libraries get each verdict often" {
  var rng = random.new(1), counts = Map<Text, Int>()
  for _ in 0..100 {
    for _, verdict in Case(edit rng).verdicts { counts.increment(describe(verdict).cut(' ').0) }
  }

  expect counts.size == 4 and counts.all((_, count) => count >= 20)
}

// Returns a version of most of the modules, which is sometimes from the wrong shelf, or there
// twice.
fn mixed_up(edit rng: Rng, right: [Image], wrong: [Image]) -> List<Image> {
  var images = right.filter(_ => rng.chance(0.95))
  for image in wrong {
    if not rng.chance(0.1) { continue }
    if rng.chance(0.8) { images.retain(other => other.name() != image.name()) }
    images.push(image)
  }

  images
}

// Returns the current versions, or else the refusal.
fn outcome(library: [Image], new_versions: [Image]) -> (List<Image>, Text) {
  verdicts = update(library, new_versions) catch e { return ([], "{e}") }
  var current = new_versions + library.filter(it => verdicts.get(it.name()) is some(:unchanged))
  for _, verdict in verdicts {
    if verdict is :relinked(image) { current.push(image) }
  }

  (current, verdicts.map((name, verdict) => "{name} {describe(verdict)}").join("\n"))
}

test "whatever is mixed up, order doesn't matter, and the current versions can be attached" (
  seed: u64,
) {
  var rng = random.new(seed)
  for _ in 0..10 {
    case = Case(edit rng)
    old_images = case.before.images.values()
    library = mixed_up(edit rng, old_images, case.new_versions)
    new_versions = mixed_up(edit rng, case.new_versions, old_images)
    (current, answer) = outcome(library, new_versions)
    expect outcome(shuffled(edit rng, library), shuffled(edit rng, new_versions)).1 == answer

    var session = Session()
    for image in current {
      _ = session.attach_with_imports(image, name => current.first_where(it => it.name() == name))
    }

    expect session.attached_names() == current.map(image => Text(image.name())).sorted()
  }
}

// Works out the verdicts from scratch for these new versions, by going over every module until
// nothing more can be attached. Returns false if that leaves out one of the new versions.
fn Case.start_over(edit self, new_versions: [Image]) -> Bool {
  @after = Shelf()
  @new_versions = copy new_versions
  @verdicts = Map()
  others = @before.images.keys().filter(name => new_versions.all(it => it.name() != name))
  loop {
    count = @after.images.size
    for image in new_versions {
      if not @after.images.has(image.name()) {
        @after.add(image) catch _ {}
      }
    }

    for name in others {
      if not @after.images.has(name) { @judge(name) }
    }

    if @after.images.size == count { break }
  }

  new_versions.all(image => @after.images.has(image.name()))
}

// Few modules lack a current version, so this favors them.
fn Case.random_name(self, edit rng: Rng) -> Text {
  names = @before.images.keys()
  if rng.choice(names.filter(it => not @after.images.has(it))) is some(name) and rng.chance(0.5) {
    return name
  }

  if rng.chance(0.1) { "wholly new" } else { names[rng.below(names.size)] }
}

// Seals another version of a module, against the current versions that don't depend on it.
fn Case.next_version(self, edit rng: Rng, name: Str) -> Image {
  var shelf = Shelf(), source = Source {}, lost = Set<Text>()
  for other, image in @after.images {
    if other != name {
      shelf.add(image) catch _ {}
    }
  }

  if @before.images.has(name) and rng.chance(0.7) {
    source = carried_source(@before, name, shelf, edit lost)
  }

  for _ in 0..rng.below(5) { change(edit rng, edit source, shelf) }
  shelf.seal(name, source)
}

fn lines_of(verdicts: Map<Text, Verdict>) -> List<Text> {
  verdicts.map((name, verdict) => "{name}: {describe(verdict)}")
}

fn Case.sorted_verdicts(self) -> Map<Text, Verdict> {
  Map.of(@verdicts.keys().sorted(), name => (name, @verdicts[name]))
}

fn Case.lines(self) -> List<Text> { lines_of(@sorted_verdicts()) }

// Returns the changed verdicts, except those of modules that were waiting and still are.
fn Case.news_since(self, earlier: Map<Text, Verdict>) -> List<Text> {
  lines_of(@sorted_verdicts().filter((name, verdict) => {
    is_still_waiting = earlier[name] is :waiting(_) and verdict is :waiting(_)
    describe(verdict) != describe(earlier[name]) and not is_still_waiting
  }))
}

fn refusal_of(edit open: Update, image: Image) -> (Text, Text) {
  _ = open.hand_in(image) catch :not_current(module, needed_by) { return (module, needed_by) }
  panic("the step wasn't refused")
}

// Takes random steps, with fresh images and with ones that were current earlier, and compares each
// with the model and with a repeated update. It counts the kinds of step in `counts`.
fn take_random_steps(edit rng: Rng, edit counts: Map<Text, Int>) {
  var case = Case(edit rng)
  library = case.before.images.values()
  if rng.chance(0.5) { expect case.start_over([]) }
  var open = Update(library, case.new_versions), seen = copy library
  for _ in 0..12 {
    seen.extend(case.after.images.values())
    image = if rng.chance(0.7) {
      name = case.random_name(edit rng)
      case.next_version(edit rng, name)
    } else {
      seen[rng.below(seen.size)]
    }

    (earlier, earlier_verdicts) = (copy case.new_versions, copy case.verdicts)
    kind = if case.verdicts.get(image.name()) is some(it) { describe(it) } else { "new" }
    new_versions = earlier.filter(it => it.name() != image.name()) + [image]
    if case.start_over(new_versions) {
      changed = lines_of(open.hand_in(image))
      expect changed == case.news_since(earlier_verdicts)
      expect lines_of(update(library, new_versions)) == case.lines()
      counts.increment(kind.cut(' ').0)
    } else {
      expect update(library, new_versions) fails :not_current(_, _)
      is_stale = not case.after.images.has(image.name())
      (module, needed_by) = refusal_of(edit open, image)
      expect (needed_by == image.name()) == is_stale
      expect new_versions.any(it => it.name() == needed_by and it.imports().has(module))
      expect case.start_over(earlier)
      counts.increment(if is_stale { "stale" } else { "in the way" })
    }

    expect lines_of(open.verdicts()) == case.lines()
  }
}

test "each step of an open update does what the model and a repeated update do" (seed: u64) {
  var rng = random.new(seed), counts = Map<Text, Int>()
  take_random_steps(edit rng, edit counts)
}

test "the random steps replace each kind of module, and are refused for each reason" {
  var rng = random.new(1), counts = Map<Text, Int>()
  for _ in 0..200 { take_random_steps(edit rng, edit counts) }
  expect counts.size == 7 and counts.all((_, count) => count >= 40)
}

// Hands in a new version of each module that needs rechecking, until none does. A module's new
// version depends only on its name and on the current versions of its old imports.
fn recheck_all(edit case: Case, edit order: Rng) -> List<Text> {
  library = case.before.images.values()
  var open = Update(library, case.new_versions)
  loop {
    due = case.verdicts.filter((_, verdict) => verdict is :recheck(_)).keys()
    name = order.choice(due) else return lines_of(open.verdicts())
    var lost = Set<Text>()
    source = carried_source(case.before, name, case.after, edit lost)
    image = case.after.seal(name, source)
    _ = open.hand_in(image)
    expect case.start_over(case.new_versions + [image])
    expect lines_of(open.verdicts()) == lines_of(update(library, case.new_versions))
  }
}

test "rechecking to the end gives the same library in any order" (seed: u64) {
  var order = random.new(seed)
  for stream in 0..5 {
    var first_rng = random.stream(seed, stream), second_rng = random.stream(seed, stream)
    var first = Case(edit first_rng), second = Case(edit second_rng)
    expect recheck_all(edit first, edit order) == recheck_all(edit second, edit order)
    expect first.before.images.all((name, _) => {
      first.after.images[name].bytes() == second.after.images[name].bytes()
    })
  }
}
