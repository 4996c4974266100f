import layered_heap { Image, Session, Small, Value }
import random { Rng }
import ./helpers { chain, chain_image, export_of, shuffled }
import ./plain { Import, Node, Slot }

// An import's export is its second object, and points to its first.
const inner_offset = 28
const outer_offset = 36

// There are few choices, so that many nodes turn out to be equal.
fn random_slot(edit rng: Rng, node_count: Size) -> Slot {
  if node_count > 0 and rng.chance(0.75) { return :node(rng.below(node_count)) }
  if rng.chance(0.5) { return :int([0, -1, (1 << 30) - 1][rng.below(3)]) }
  :linked(rng.below(3), [inner_offset, outer_offset][rng.below(2)])
}

fn random_graph(edit rng: Rng, may_have_cycles: Bool) -> List<Node> {
  count = rng.between(1, 14)
  List.filled_by(count, at => {
    targets = if may_have_cycles and rng.chance(0.5) { count } else { at }
    Node {
      kind: if rng.chance(0.2) { 255 } else { 0 },
      slots: List.filled_by(
        rng.below(if rng.chance(0.2) { 6 } else { 4 }),
        _ => random_slot(edit rng, targets),
      ),
      bytes: if rng.chance(0.2) { List.filled(rng.below(10), u8(rng.below(2))) } else { [] },
    }
  })
}

// Builds up to three copies of each node, in any order and among garbage, and points each field to
// any copy of its target. It attaches the imports in any order too.
fn build_and_seal(
  edit rng: Rng,
  nodes: [Node],
  exports: [(Text, Slot)],
  images: [Image],
  max_size: Size = layered_heap.max_image_size,
) -> Image {
  var session = Session(), outers = List.filled(images.size, Value.of_int(0))
  for at in shuffled(edit rng, List.filled_by(images.size, at => at)) {
    module = session.attach(images[at])
    outers[at] = export_of(session, module)
  }

  var copies = List.filled(nodes.size, List<Value>())
  for at in shuffled(
    edit rng,
    List.filled_by(nodes.size, at => [at].repeat(1 + rng.below(3))).flatten(),
  ) {
    _ = chain(edit session, rng.below(3), outers[0])
    node = nodes[at]
    copies[at].push(session.allocate(node.kind, node.slots.map(_ => Value.of_int(9)), node.bytes))
  }

  for at, node in nodes {
    for object in copies[at] {
      for index, slot in node.slots {
        value = value_for(edit rng, session, slot, copies, outers)
        session.set_field(object, index, value)
      }
    }
  }

  values = exports.map(entry => value_for(edit rng, session, entry.1, copies, outers))
  roots = values.map(value => session.root(value))
  if rng.chance(0.5) { session.collect() }
  var named = Map<Text, Value>()
  for at in shuffled(edit rng, List.filled_by(exports.size, at => at)) {
    named[exports[at].0] = session.get(roots[at])
  }

  session.seal("Module", named, max_size)
}

fn value_for(
  edit rng: Rng,
  session: Session,
  slot: Slot,
  copies: [List<Value>],
  outers: [Value],
) -> Value {
  match slot {
    :int(n) => Value.of_int(Small(n))
    :node(at) => copies[at][rng.below(copies[at].size)]
    :linked(at, offset) => if offset == outer_offset {
      outers[at]
    } else {
      session.field(outers[at], 0)
    }
  }
}

test "however a graph is built, its image is the plain sealer's" (
  seed: u64,
  may_have_cycles: Bool,
) {
  var rng = random.new(seed)
  images = ["A", "B", "C"].map(name => chain_image(name, 2))
  imports = images.map(image => Import { name: image.name(), digest: image.digest() })
  for _ in 0..5 {
    nodes = random_graph(edit rng, may_have_cycles)
    exports: List<(Text, Slot)> =
      ["", "a", "ab", "é"].map(name => (name, random_slot(edit rng, nodes.size)))
    image = build_and_seal(edit rng, nodes, exports, images)
    expect image.bytes() == plain.seal("Module", nodes, exports, imports)
  }
}

// Gives a node about as many fields or bytes as a short header can count. Its own fields go last.
fn enlarge(edit rng: Rng, edit node: Node) {
  if rng.chance(0.5) {
    node.bytes = List.filled(rng.between(4095, 4097), u8(1))
  } else {
    node.slots = List.filled(rng.between(2046, 2048), Slot.int(0)) + node.slots
  }
}

test "so is one with large objects, and it's refused only if it's over the limit" (seed: u64) {
  var rng = random.new(seed), nodes = random_graph(edit rng, each(true, false))
  for edit node in nodes {
    if rng.chance(0.25) { enlarge(edit rng, edit node) }
  }

  images = ["A", "B", "C"].map(name => chain_image(name, 2))
  imports = images.map(image => Import { name: image.name(), digest: image.digest() })
  exports: List<(Text, Slot)> = ["a", "b"].map(name => (name, random_slot(edit rng, nodes.size)))
  expected = plain.seal("Module", nodes, exports, imports)
  expect build_and_seal(edit rng, nodes, exports, images, expected.size).bytes() == expected
  expect build_and_seal(edit rng, nodes, exports, images, expected.size - 1) fails :too_large(_)
}
