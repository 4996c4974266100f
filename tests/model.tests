// Runs random sessions beside a model whose objects never move and are never freed.
import layered_heap { AttachError, Image, Module, Root, Session, Small, Value }
import random { Rng }
import ./helpers { export_of }

type Slot = int(Small) | node(Size)

// `home` is the position of the node's image on the shelf, or none for a working object.
data Node { kind: u8, slots: List<Slot>, bytes: List<u8>, home: Size? }
data Shelved { image: Image, name: Text, top: Slot, imports: Set<Size> }

type World {
  session: Session,
  roots: List<(Root, Slot)> = [],
  modules: List<(Module, Size)> = [],
  // The references that the program has in hand.
  held: List<(Value, Slot)> = [(Value.of_int(5), :int(5))],
  nodes: List<Node> = [],
  shelf: List<Shelved> = [],
  attached: Set<Size> = Set(),
}

fn World.pick(self, edit rng: Rng) -> (Value, Slot) {
  @held[@held.size - 1 - rng.below(if rng.chance(0.7) { min(@held.size, 4) } else { @held.size })]
}

fn World.home(self, slot: Slot) -> Size? {
  if slot is :node(n) { @nodes[n].home } else { none }
}

// Returns the working nodes that these slots reach, and the images that they point into.
fn World.reach(self, slots: [Slot]) -> (Set<Size>, Set<Size>) {
  var working = Set<Size>(), images = Set<Size>(), waiting = copy slots
  while waiting.pop() is some(slot) {
    :node(n) = slot else continue
    if @nodes[n].home is some(home) {
      images.add(home)
    } else if working.add(n) {
      waiting.extend(@nodes[n].slots)
    }
  }

  (working, images)
}

fn World.with_imports(self, take images: Set<Size>) -> Set<Size> {
  for at in reverse 0..@shelf.size {
    if images.has(at) { images.add_all(@shelf[at].imports) }
  }

  images
}

fn World.names(self, images: Set<Size>) -> List<Text> { images.map(at => @shelf[at].name).sorted() }

fn World.allocate(edit self, edit rng: Rng) {
  children = List.filled_by(rng.below(6), _ => @pick(edit rng))
  (kind, bytes) = (u8(rng.below(3)), rng.bytes([0, 0, 3, 8, 13][rng.below(5)]))
  value = @session.allocate(kind, children.map(child => child.0), bytes)
  @held.push((value, :node(@nodes.size)))
  @nodes.push(Node { kind, slots: children.map(child => child.1), bytes, home: none })
}

// Reads a field, and sometimes changes it if the object is a working one.
fn World.use_field(edit self, edit rng: Rng) {
  (object, slot) = @pick(edit rng)
  :node(n) = slot else return
  if @nodes[n].slots.is_empty() { return }
  index = rng.below(@nodes[n].slots.size)
  if @nodes[n].home is none and rng.chance(0.5) {
    (value, target) = @pick(edit rng)
    @session.set_field(object, index, value)
    @nodes[n].slots[index] = target
  }

  @held.push((@session.field(object, index), @nodes[n].slots[index]))
}

fn World.add_root(edit self, edit rng: Rng) {
  (value, slot) = @pick(edit rng)
  @roots.push((@session.root(value), slot))
}

// Releases a root, or gives it another value.
fn World.change_root(edit self, edit rng: Rng) {
  if @roots.is_empty() { return }
  (root, _) = @roots.swap_remove(rng.below(@roots.size))
  if rng.chance(0.5) { return @session.release(root) }
  (value, slot) = @pick(edit rng)
  @session.set(root, value)
  @roots.push((root, slot))
}

fn World.seal(edit self, edit rng: Rng) {
  (value, top) = @pick(edit rng)
  name = ["A", "B", "C", "D", "E"][rng.below(5)]
  (working, imports) = @reach([top])
  exports: Map<Text, Value> = Map.of_pairs([("it", value)])
  if @names(@with_imports(copy imports)).has(name) {
    expect @session.seal(name, exports) fails :imports_itself(_)
    return
  }

  image = @session.seal(name, exports)
  expect image.imports().sorted() == @names(imports)
  if @shelf.any(other => other.image.bytes() == image.bytes()) { return }

  (first, originals) = (@nodes.size, working.keys())
  for n in originals {
    slots = @nodes[n].slots.map(slot => relocated(slot, originals, first))
    @nodes.push(Node { ..@nodes[n], slots, home: @shelf.size })
  }

  @shelf.push(Shelved { image, name, top: relocated(top, originals, first), imports })
}

fn relocated(slot: Slot, originals: [Size], first: Size) -> Slot {
  if slot is :node(n) and originals.find(n) is some(at) { :node(first + at) } else { slot }
}

fn World.attach(edit self, edit rng: Rng) {
  if @shelf.is_empty() { return }
  at = @shelf.size - 1 - rng.below(min(@shelf.size, 6))
  wanted = @shelf[at]
  has_rival = @attached.any(other => other != at and @shelf[other].name == wanted.name)
  if has_rival or not @attached.has_all(wanted.imports) {
    expect @session.attach(wanted.image) fails _
    return
  }

  module = @session.attach(wanted.image)
  @held.push((export_of(@session, module), wanted.top))
  @modules.push((module, at))
  @attached.add(at)
}

// The library that's searched usually has the right version of each import, but not always.
fn World.attach_with_imports(edit self, edit rng: Rng) {
  if @shelf.is_empty() { return }
  at = rng.below(@shelf.size)
  needed = @with_imports(Set.of([Size(at)]))
  var library = Map<Text, Size>()
  for other, shelved in @shelf {
    if rng.chance(0.5) { library[shelved.name] = other }
  }

  for other in needed {
    if rng.chance(0.7) { library[@shelf[other].name] = other }
  }

  is_complete = needed.difference(@attached).all(other => {
    name = @shelf[other].name
    not @names(@attached).has(name) and (other == at or library.get(name) == other)
  })

  images = Map.of(library.entry_list(), entry => (entry.key, @shelf[entry.value].image))
  module = @session.attach_with_imports(@shelf[at].image, name => images.get(name)) catch _ {
    expect not is_complete and @session.attached_names() == @names(@attached)
    return
  }

  expect is_complete
  @held.push((export_of(@session, module), @shelf[at].top))
  @modules.push((module, at))
  @attached.add_all(needed)
}

fn World.collect(edit self) {
  var (working, needed) = @reach(@roots.map(root => root.1))
  for module in @modules { needed.add(module.1) }
  needed = @with_imports(needed)

  report = @session.collect()
  expect report.objects_kept == working.size
  sizes = working.map(n => 8 + 8 * @nodes[n].slots.size + @nodes[n].bytes.size.round_up(8))
  expect report.bytes_kept == sizes.sum()
  expect report.detached == @names(@attached.difference(needed))
  @attached = needed

  for (value, slot) in @held {
    should_last = slot is :int(_) or (@home(slot) is some(home) and @attached.has(home))
    expect @session.is_live(value) == should_last
  }

  @held.retain(entry => @session.is_live(entry.0))
  for root in @roots { @held.push((@session.get(root.0), root.1)) }
}

// Compares all that the held references reach. A working node has to be exactly one object.
fn World.check(self) {
  expect @session.attached_names() == @names(@attached)
  @session.audit()
  var seen = Map<Size, Value>(), waiting = copy @held
  while waiting.pop() is some((value, slot)) {
    :node(n) = slot else {
      expect slot is :int(number) and value.to_int() == number
      continue
    }

    if seen.get(n) is some(earlier) {
      expect value == earlier
      continue
    }

    seen[n] = value
    node = @nodes[n]
    expect value.is_sealed() == (node.home is not none)
    expect @session.kind(value) == node.kind and @session.bytes(value) == node.bytes
    expect @session.field_count(value) == node.slots.size
    for index, child in node.slots { waiting.push((@session.field(value, index), child)) }
  }
}

fn World.step(edit self, edit rng: Rng) {
  match rng.below(22) {
    0..=4 => @allocate(edit rng)
    5..=7 => @use_field(edit rng)
    8..=9 => @seal(edit rng)
    10..=12 => @attach(edit rng)
    13 => @add_root(edit rng)
    14 => @change_root(edit rng)
    15..=17 => if not @modules.is_empty() {
      (module, _) = @modules.swap_remove(rng.below(@modules.size))
      @session.close(module)
    }
    18..=19 => @attach_with_imports(edit rng)
    else => {
      @collect()
      @check()
    }
  }
}

test "a session agrees with a model that never moves or frees anything" (seed: u64) {
  var rng = random.new(seed), world = World { session: Session() }
  for _ in 0..330 { world.step(edit rng) }
  world.check()
}

// The survivors pile up in many tiers here, and now and then a change lands among them.
test "frequent collections with few changes between them agree with the model" (seed: u64) {
  var rng = random.new(seed), world = World { session: Session() }
  for _ in 0..40 {
    for _ in 0..3 { world.allocate(edit rng) }
    world.add_root(edit rng)
    for _ in 0..4 { world.step(edit rng) }
    world.collect()
  }

  world.check()
}
