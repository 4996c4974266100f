// A slow sealer, written from FORMAT.md. It shares no code with the package.
import sha256

// `linked` has an import's position, and the offset of an object in it.
pub type Slot = int(Int) | node(Size) | linked(Size, Size)
pub data Node { kind: u8, slots: List<Slot>, bytes: List<u8> }
pub data Import { name: Text, digest: [u8; 32] }

// Returns, for each node, the first node that's equal to it.
fn first_equals(nodes: [Node]) -> List<Size> {
  var firsts = List.filled(nodes.size, Size(0))
  for _ in 0..nodes.size {
    views = nodes.map(node => Node { ..node, slots: merged(node.slots, firsts) })
    firsts = views.map(view => views.find(view) else panic("a list has its own items"))
  }

  firsts
}

fn merged(slots: [Slot], firsts: [Size]) -> List<Slot> {
  slots.map(slot => if slot is :node(n) { :node(firsts[n]) } else { slot })
}

// `met` has each slot in the order that it's first met, and `done` has nodes after their children.
type Walk { met: List<Slot> = [], done: List<Size> = [], has_cycle: Bool = false }

fn Walk.depth_first(edit self, nodes: [Node], slot: Slot) {
  is_new = not @met.has(slot)
  @met.push_unique(slot)
  :node(n) = slot else return
  if is_new {
    for child in nodes[n].slots { @depth_first(nodes, child) }
    @done.push(n)
  } else if not @done.has(n) {
    @has_cycle = true
  }
}

fn walk(nodes: [Node], roots: [Slot]) -> Walk {
  var deep = Walk {}
  for root in roots { deep.depth_first(nodes, root) }
  if not deep.has_cycle { return deep }

  var wide = Walk {}, at = 0
  for root in roots { wide.met.push_unique(root) }
  while at < wide.met.size {
    if wide.met[at] is :node(n) {
      wide.done.push(n)
      for child in nodes[n].slots { wide.met.push_unique(child) }
    }

    at += 1
  }

  wide
}

fn put(edit out: List<u8>, n: Int) { out.put_le32(u32.wrap(n)) }

fn header_of(node: Node) -> List<Int> {
  (kind, field_count, byte_count) = (Int(node.kind), node.slots.size, node.bytes.size)
  if field_count >= 2048 or byte_count >= 4096 { return [kind + 256, field_count, byte_count] }
  [kind + 512 * field_count + 1_048_576 * byte_count]
}

// The exports have to be in order of their names. This only writes small images: a name's length is
// one byte, and the digest is of one chunk.
pub fn seal(name: Str, graph: [Node], exports: [(Text, Slot)], attached: [Import]) -> List<u8> {
  firsts = first_equals(graph)
  nodes = graph.map(node => Node { ..node, slots: merged(node.slots, firsts) })
  roots = merged(exports.map(entry => entry.1), firsts)
  order = walk(nodes, roots)

  var fields = Map<Slot, Int>(), end = 28
  for n in order.done {
    fields[:node(n)] = end
    end += 4 * (header_of(nodes[n]).size + nodes[n].slots.size) + nodes[n].bytes.size.round_up(4)
  }

  var imports = List<Size>(), links = List<u8>()
  for slot in order.met {
    if slot is :int(n) { fields[slot] = 2 * n + 1 }
    if slot is :linked(imported, offset) {
      fields[slot] = 4 * (links.size / 8) + 2
      imports.push_unique(imported)
      put(edit links, imports.find(imported) else panic("it was just added"))
      put(edit links, offset)
    }
  }

  names = exports.map(entry => entry.0).join("")
  names_start = end + links.size + 8 * exports.size
  var out = concat(["LHEAPIM", [1]])
  for n in [order.done.size, end, end + links.size, names_start, names_start + names.size] {
    put(edit out, n)
  }

  for n in order.done {
    node = nodes[n]
    for word in header_of(node) { put(edit out, word) }
    for slot in node.slots {
      put(edit out, fields.get(slot) else panic("the walk met it"))
    }

    out.extend(node.bytes)
    while out.size % 4 != 0 { out.push(0) }
  }

  out.extend(links)
  var name_end = names_start
  for at, root in roots {
    name_end += exports[at].0.size
    put(edit out, fields.get(root) else panic("the walk met it"))
    put(edit out, name_end)
  }

  out.extend(concat([names, [u8(name.size)], name]))
  for position in imports {
    imported = attached[position]
    out.extend(concat([[u8(imported.name.size)], imported.name, imported.digest]))
  }

  out.extend(sha256.sha256(sha256.sha256(out)))
  out
}
