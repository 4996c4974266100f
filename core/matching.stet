// Finds which objects of a module's old version are still in its new one. The objects of both go
// into one graph, and two of them match if they end up in the same class.
import ./contents { Contents }
import ./format { Field }
import ./partition { Edge }

// `offsets` has an item for each 4 bytes of the old objects. Where one of them starts, that's the
// offset of its match, or 0.
pub type Matches { offsets: List<u32> }

// `links` has, for each link of `before`, the link of `after` that leads to a matching object.
pub fn Matches.new(before: Contents, after: Contents, links: [Field?]) -> Matches {
  claim result.are_right(before, after, links)

  no_such_link = Field.of_link(after.link_count())
  (old_starts, new_starts) = (starts_of(before), starts_of(after))
  var graph = Graph {}
  graph.add(before, old_starts, link => links[link.link_index()] else no_such_link)
  graph.add(after, new_starts, link => link)
  classes = partition.classes_of(graph.labels, graph.edges)

  // Sealing merges equal objects, so a class has at most one from each image.
  var new_in_class = List.filled(classes.size, u32(0))
  for at, start in new_starts { new_in_class[classes[old_starts.size + at]] = start }
  var offsets = List.filled(before.links_start / 4, u32(0))
  for at, start in old_starts { offsets[start / 4] = new_in_class[classes[at]] }

  // A wrong match would silently turn one theorem into another, and checking costs little.
  matches = Matches { offsets }
  if not matches.are_right(before, after, links) { panic("two objects were wrongly matched") }
  matches
}

// Says whether each object is like its match, and each of its fields leads to a match. If so, they
// agree however far they're followed.
pub fn Matches.are_right(self, before: Contents, after: Contents, links: [Field?]) -> Bool {
  for at, found in @offsets {
    if found == 0 { continue }
    (a, b) = (before.shape(u32(4 * at)), after.shape(found))
    if a.kind != b.kind or a.field_count != b.field_count { return false }
    if before.object_bytes(a) != after.object_bytes(b) { return false }
    for position in 0..a.field_count {
      if @field_for(before.field(a, position), links) != after.field(b, position) { return false }
    }
  }

  true
}

// Returns what a match has to hold in place of this old field.
fn Matches.field_for(self, field: Field, links: [Field?]) -> Field? {
  if field.is_int() { return field }
  if field.is_link() { links[field.link_index()] } else { Field.of_local(try @get(field.offset())) }
}

// Returns the offset of the match of the old object at this offset.
pub fn Matches.get(self, offset: u32) -> u32? {
  found = @offsets[offset / 4]
  if found == 0 { none } else { found }
}

// Returns the offset of each object.
fn starts_of(image: Contents) -> List<u32> { image.objects().map(((offset, _)) => offset) }

// An object's outline is its bytes in the image, with 0 in each field that has become an edge. Two
// nodes have the same label if they have the same outline.
type Graph {
  labels: List<u32> = [],
  edges: List<Edge> = [],
  label_by_outline: Map<List<u8>, u32> = Map(),
}

// Adds a node for each object. `as_new_link` renumbers a link, so that both images' agree.
fn Graph.add(edit self, image: Contents, starts: [u32], as_new_link: fn(Field) -> Field) {
  var nodes = List.filled(image.links_start / 4, u32(0)), outline = List<u8>()
  for at, start in starts { nodes[start / 4] = u32(@labels.size + at) }
  for start in starts {
    shape = image.shape(start)
    outline.clear()
    outline.extend(image.bytes[start..shape.end()])
    for position in 0..shape.field_count {
      field = image.field(shape, position)
      at = shape.fields_start - start + 4 * position
      if field.is_link() {
        outline.store_le32(at, as_new_link(field).bits)
      } else if field.is_local() {
        outline.store_le32(at, 0)
        target = nodes[field.offset() / 4]
        @edges.push(Edge { source: u32(@labels.size), position: u32(position), target })
      }
    }

    next = u32(@label_by_outline.size)
    @labels.push(@label_by_outline.get_or_insert(outline, next))
  }
}
