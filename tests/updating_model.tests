// A slow model of an update, which is written from its rules. It reads images through sessions, and
// relinks a module by building it again. updating_random.tests compares the package with it.
import codec
import layered_heap { Image, Session, Small, Value, Verdict }

// What a module is built from.
pub type Slot = int(Small) | own(Size) | imported(Value)
pub data Node { kind: u8, slots: List<Slot>, bytes: List<u8> }
pub data Source { nodes: List<Node> = [], exports: Map<Text, Slot> = Map() }

// One version of each of some modules, all attached. `objects` has those that are in each image.
pub data Snapshot {
  session: Session,
  images: Map<Text, Image> = Map(),
  exports: Map<Text, Map<Text, Value>> = Map(),
  objects: Map<Text, List<Value>> = Map(),
}

pub fn Snapshot.new() -> Snapshot { Snapshot { session: Session() } }

pub fn Snapshot.add(edit self, image: Image) {
  (name, module) = (image.name(), @session.attach(image))
  @images[name] = image
  @exports[name] = Map.of(image.export_names(), export => {
    (export, @session.lookup(module, export) else panic("it has that name"))
  })

  var waiting = @exports[name].values()
  @objects[name] = []
  while waiting.pop() is some(value) {
    if value.to_int() is not none or @home_of(value) is not none { continue }
    @objects[name].push(value)
    waiting.extend(@fields_of(value))
  }
}

fn Snapshot.home_of(self, object: Value) -> Text? {
  for name, objects in @objects {
    if objects.has(object) { return name }
  }

  none
}

fn Snapshot.fields_of(self, object: Value) -> List<Value> {
  List.filled_by(@session.field_count(object), at => @session.field(object, at))
}

pub fn Snapshot.seal(edit self, name: Str, source: Source) -> Image {
  made = source.nodes.map(node => {
    @session.allocate(node.kind, node.slots.map(_ => Value.of_int(0)), node.bytes)
  })

  for at, node in source.nodes {
    for index, slot in node.slots { @session.set_field(made[at], index, value_of(slot, made)) }
  }

  exports = source.exports.map((export, slot) => (export, value_of(slot, made)))
  @session.seal(name, Map.of_pairs(exports))
}

fn value_of(slot: Slot, made: [Value]) -> Value {
  match slot {
    :int(n) => Value.of_int(n)
    :own(at) => made[at]
    :imported(value) => value
  }
}

// Follows both values' fields until they differ, or there's no new pair to compare.
pub fn are_matching(before: Snapshot, old_value: Value, after: Snapshot, new_value: Value) -> Bool {
  var pairs: List<(Value, Value)> = [(old_value, new_value)], next = 0
  while next < pairs.size {
    (a, b) = copy pairs[next]
    next += 1
    if a.to_int() != b.to_int() { return false }
    if a.to_int() is not none { continue }
    is_alike = before.home_of(a) == after.home_of(b)
      and before.session.kind(a) == after.session.kind(b)
      and before.session.bytes(a) == after.session.bytes(b)
      and before.session.field_count(a) == after.session.field_count(b)
    if not is_alike { return false }
    for at, field in before.fields_of(a) { pairs.push_unique((field, after.session.field(b, at))) }
  }

  true
}

fn carry(before: Snapshot, linked: Value, after: Snapshot) -> Value? {
  home = try before.home_of(linked)
  found =
    try (try after.objects.get(home)).first_where(it => are_matching(before, linked, after, it))
  keeps_names = before.exports[home].all((name, value) => {
    value != linked or after.exports[home].get(name) == found
  })

  if keeps_names { found } else { none }
}

// Returns an old module's source, with its links carried over. A link that can't be becomes a 0,
// and its import goes in `lost`.
pub fn carried_source(
  before: Snapshot,
  name: Str,
  after: Snapshot,
  edit lost: Set<Text>,
) -> Source {
  own = before.objects[name]
  var source = Source {}
  for object in own {
    slots = before.fields_of(object).map(it => carried_slot(before, own, it, after, edit lost))
    (kind, bytes) = (before.session.kind(object), before.session.bytes(object))
    source.nodes.push(Node { kind, slots, bytes })
  }

  for export, value in before.exports[name] {
    source.exports[export] = carried_slot(before, own, value, after, edit lost)
  }

  source
}

fn carried_slot(
  before: Snapshot,
  own: [Value],
  value: Value,
  after: Snapshot,
  edit lost: Set<Text>,
) -> Slot {
  if value.to_int() is some(n) { return :int(n) }
  if own.find(value) is some(at) { return :own(at) }
  if carry(before, value, after) is some(found) { return :imported(found) }
  lost.add(before.home_of(value) else panic("it's sealed"))
  :int(0)
}

fn model_verdict(before: Snapshot, name: Str, edit after: Snapshot) -> Verdict {
  imports = before.images[name].imports().sorted()
  absent = imports.filter(it => not after.images.has(it))
  if not absent.is_empty() { return :waiting(absent) }
  if imports.all(it => after.images[it].bytes() == before.images[it].bytes()) { return :unchanged }

  var lost = Set<Text>()
  source = carried_source(before, name, after, edit lost)
  if lost.is_empty() { :relinked(after.seal(name, source)) } else { :recheck(lost.keys().sorted()) }
}

// A library, some new versions, and what the model makes of them.
pub data Model {
  before: Snapshot,
  after: Snapshot,
  new_versions: List<Image> = [],
  verdicts: Map<Text, Verdict> = Map(),
}

pub fn Model.new() -> Model { Model { before: Snapshot(), after: Snapshot() } }

// The image's imports have to be current already.
pub fn Model.replace(edit self, image: Image) {
  @after.add(image)
  @new_versions.push(image)
}

pub fn Model.judge(edit self, name: Str) {
  verdict = model_verdict(@before, name, edit @after)
  if verdict is :unchanged { @after.add(@before.images[name]) }
  if verdict is :relinked(image) { @after.add(image) }
  @verdicts[name] = verdict
}

// Works out the verdicts from scratch for these new versions, by going over every module until
// nothing more can be attached. Returns false if that leaves out one of the new versions.
pub fn Model.start_over(edit self, new_versions: [Image]) -> Bool {
  @after = Snapshot()
  @new_versions = copy new_versions
  @verdicts = Map()
  others = @before.images.keys().filter(name => new_versions.all(it => it.name() != name))
  loop {
    count = @after.images.size
    for image in new_versions {
      if not @after.images.has(image.name()) {
        @after.add(image) catch _ {}
      }
    }

    for name in others {
      if not @after.images.has(name) { @judge(name) }
    }

    if @after.images.size == count { break }
  }

  new_versions.all(image => @after.images.has(image.name()))
}

fn Model.sorted_verdicts(self) -> Map<Text, Verdict> {
  Map.of(@verdicts.keys().sorted(), name => (name, @verdicts[name]))
}

pub fn Model.lines(self) -> List<Text> { lines_of(@sorted_verdicts()) }

// Returns the changed verdicts, except those of modules that were waiting and still are.
pub fn Model.news_since(self, earlier: Map<Text, Verdict>) -> List<Text> {
  lines_of(@sorted_verdicts().filter((name, verdict) => {
    is_still_waiting = earlier[name] is :waiting(_) and verdict is :waiting(_)
    describe(verdict) != describe(earlier[name]) and not is_still_waiting
  }))
}

pub fn lines_of(verdicts: Map<Text, Verdict>) -> List<Text> {
  verdicts.map((name, verdict) => "{name}: {describe(verdict)}")
}

pub fn describe(verdict: Verdict) -> Text {
  match verdict {
    :waiting(imports) => "waiting {imports}"
    :unchanged => "unchanged"
    :recheck(imports) => "recheck {imports}"
    :relinked(image) => "relinked {codec.hex(image.bytes())}"
  }
}
