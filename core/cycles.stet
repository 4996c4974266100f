// Copies exports that reach a cycle. A cycle has no bottom to merge twins from, so this first finds
// the classes of equal objects in the whole graph, and then writes one object for each.
import ./format { Field }
import ./links { Links }
import ./partition { Edge }
import ./space { Space }
import ./word { Word }
import ./writer { TooLarge, Writer }

// The working objects that the roots reach, which are numbered as they're found.
type Graph {
  addresses: List<Size> = [],
  // For each 8 bytes of the heap, this has one more than the number of the object there, or 0.
  marks: List<u32>,
  // Two objects have the same label if they differ only in which working objects they point to.
  labels: List<u32> = [],
  edges: List<Edge> = [],
}

fn Graph.new(space: Space, roots: [Word], max_size: Size) -> Graph fails TooLarge {
  var graph = Graph { marks: List.filled(space.size() / 8, u32(0)) }
  for root in roots {
    if root.is_working() { _ = graph.visit(root.address()) }
  }

  // A label is an offset in a scratch image, which has 0 for each field that points to a working
  // object. That's no larger than the real image will be.
  var scratch = Writer(max_size), scratch_links = Links(), fields = List<Field>()
  while graph.labels.size < graph.addresses.size {
    source = u32(graph.labels.size)
    address = graph.addresses[source]
    header = space.header(address)
    fields.clear()
    for position in 0..header.field_count() {
      word = space.field(address, position)
      if word.is_working() {
        target = graph.visit(word.address())
        graph.edges.push(Edge { source, position: u32(position), target })
        fields.push(Field.of_local(0))
      } else {
        fields.push(scratch_links.field_for(word))
      }
    }

    graph.labels.push(u32(scratch.add_once(header.kind(), fields, space.bytes(address))))
  }

  graph
}

// Returns an object's number, and gives it one if it's new.
fn Graph.visit(edit self, address: Size) -> u32 {
  if @marks[address / 8] == 0 {
    @addresses.push(address)
    @marks[address / 8] = u32(@addresses.size)
  }

  @marks[address / 8] - 1
}

// Gives each class an offset when it's first met, so an object can point to one that's unwritten.
type Layout {
  marks: List<u32>,
  classes: List<u32>,
  // This is 0 for a class that hasn't been met.
  offset_by_class: List<u32>,
  // The address of one object from each class that's been met, in the image's order.
  queue: List<Size> = [],
  end: Size = format.objects_start,
  max_size: Size,
}

fn Layout.field_for(edit self, space: Space, word: Word, edit links: Links) -> Field
    fails TooLarge {
  if not word.is_working() { return links.field_for(word) }

  class = @classes[@marks[word.address() / 8] - 1]
  if @offset_by_class[class] == 0 {
    header = space.header(word.address())
    @offset_by_class[class] = u32(@end)
    @queue.push(word.address())
    @end += format.object_size(u32(header.field_count()), u32(header.byte_count()))
    if @end > @max_size { fail TooLarge { max_size: @max_size } }
  }

  Field.of_local(@offset_by_class[class])
}

// Writes the classes breadth first to an empty image, and returns the roots as fields.
pub fn copy_all(space: Space, roots: [Word], edit links: Links, edit out: Writer) -> List<Field>
    fails TooLarge {
  Graph { marks, labels, edges, .. } = Graph(space, roots, out.max_size)
  var layout = Layout {
    marks,
    classes: partition.classes_of(labels, edges),
    offset_by_class: List.filled(labels.size, u32(0)),
    max_size: out.max_size,
  }

  root_fields = roots.map(root => layout.field_for(space, root, edit links))
  var fields = List<Field>(), written = 0
  while written < layout.queue.size {
    address = layout.queue[written]
    header = space.header(address)
    fields.clear()
    for position in 0..header.field_count() {
      fields.push(layout.field_for(space, space.field(address, position), edit links))
    }

    _ = out.add(header.kind(), fields, space.bytes(address))
    written += 1
  }

  root_fields
}
