// Copies exports that reach a cycle. A cycle has no bottom to merge twins from, so this finds the
// classes of equal objects among those that the draft left over, and then starts the image again.
import ./draft { Copied, Draft }
import ./format { Field }
import ./links { Links }
import ./partition { Edge }
import ./space { Space }
import ./word { Word }
import ./writer { TooLarge, Writer }

// Turns the draft's marks into classes: two objects get the same one exactly when they're equal.
// Returns those, and a number that's above them all.
fn classify(space: Space, take first: Draft) -> (List<u32>, Size) {
  first_cyclic_class = first.out.size() / 4
  var marks = take first.marks

  // A mark that's an offset is even, so these odd ones can be told from it.
  for number, object in first.cyclic { marks[object.address / 8] = u32(2 * number + 1) }

  var edges = List<Edge>()
  for number, object in first.cyclic {
    for position in 0..space.header(object.address).field_count() {
      word = space.field(object.address, position)
      if word.is_working() and marks[word.address() / 8] % 2 == 1 {
        target = marks[word.address() / 8] / 2
        edges.push(Edge { source: u32(number), position: u32(position), target })
      }
    }
  }

  classes = partition.classes_of(first.cyclic.map(object => object.label), edges)
  for edit mark in marks {
    mark = if mark % 2 == 0 { mark / 4 } else { u32(first_cyclic_class + classes[mark / 2]) }
  }

  (marks, first_cyclic_class + classes.size)
}

// Gives each class an offset when it's first met, so an object can point to one that's unwritten.
type Layout {
  // For each 8 bytes of the heap, this has the class of the object there.
  classes: List<u32>,
  // This is 0 for a class that hasn't been met.
  offset_by_class: List<u32>,
  // The address of one object from each class that's been met, in the image's order.
  queue: List<Size> = [],
  end: Size = format.objects_start,
  max_size: Size,
}

fn Layout.field_for(edit self, space: Space, word: Word, edit links: Links) -> Field
    fails TooLarge {
  if not word.is_working() { return links.field_for(word) }

  class = @classes[word.address() / 8]
  if @offset_by_class[class] == 0 {
    header = space.header(word.address())
    @offset_by_class[class] = u32(@end)
    @queue.push(word.address())
    @end += format.object_size(u32(header.field_count()), u32(header.byte_count()))
    if @end > @max_size { fail TooLarge { max_size: @max_size } }
  }

  Field.of_local(@offset_by_class[class])
}

// Writes one object for each class, breadth first.
pub fn copy_all(space: Space, roots: [Word], take first: Draft) -> Copied fails TooLarge {
  max_size = first.out.max_size
  (classes, class_count) = classify(space, first)
  var layout = Layout { classes, offset_by_class: List.filled(class_count, u32(0)), max_size }
  var out = Writer(max_size), links = Links()

  root_fields = roots.map(root => layout.field_for(space, root, edit links))
  var fields = List<Field>(), written = 0
  while written < layout.queue.size {
    address = layout.queue[written]
    header = space.header(address)
    fields.clear()
    for position in 0..header.field_count() {
      fields.push(layout.field_for(space, space.field(address, position), edit links))
    }

    _ = out.add(header.kind(), fields, space.bytes(address))
    written += 1
  }

  Copied { out, links, root_fields }
}
