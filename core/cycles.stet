// Finishes exports that reach a cycle. A cycle has no bottom to merge twins from, so this finds the
// classes of equal objects among those that the draft left holes in. It fills the holes, and then
// copies the draft into the order that such an image has.
import ./contents
import ./draft { Copied, Draft }
import ./format { Field }
import ./partition
import ./word { Word }
import ./writer { TooLarge, Writer, slack }

pub fn copy_all(take first: Draft) -> Copied fails TooLarge {
  fill_holes(edit first)
  in_breadth_first_order(first.into_copied())
}

// Leaves the draft with exactly one object for each class, and no holes.
fn fill_holes(edit first: Draft) fails TooLarge {
  classes = partition.classes_of(first.labels, first.edges)

  // The first class with each label takes over the object there, and the others get copies of it.
  // Labels are first used in rising order, since they're offsets in the draft.
  var offsets = List.filled(classes.size, u32(0)), last_label: u32 = 0
  for number, class in classes {
    if offsets[class] != 0 { continue }
    label = first.labels[number]
    offsets[class] = if label > last_label { label } else { first.out.duplicate(label) }
    last_label = max(last_label, label)
  }

  for edge in first.edges {
    shape = contents.shape_at(first.out.buffer, offsets[classes[edge.source]])
    at = shape.fields_start + 4 * Int(edge.position)
    first.out.buffer.store_le32(at, offsets[classes[edge.target]])
  }

  var filled = 0
  for edit root in first.fields {
    if root != draft.hole { continue }
    root = Field.of_local(offsets[classes[first.cyclic_roots[filled]]])
    filled += 1
  }
}

// Cheney's algorithm: an object is copied when it's first met, and its fields are mended later.
type Reordering {
  objects: List<u8>,
  end: Size = format.objects_start,
  targets: List<Word> = [],
  // The new field for each 4 bytes of the draft, and then for each of its links, or 0.
  moved: List<u32>,
}

fn in_breadth_first_order(take copied: Copied) -> Copied {
  size = copied.out.size
  var order = Reordering {
    objects: List.filled(size + slack, u8(0)),
    moved: List.filled(size / 4 + copied.targets.size, u32(0)),
  }

  root_fields = copied.root_fields.map(field => order.move(copied, field))
  var scan = format.objects_start
  while scan < size {
    shape = contents.shape_at(order.objects, u32(scan))
    for position in 0..shape.field_count {
      at = shape.fields_start + 4 * position
      field = order.move(copied, Field { bits: order.objects.load_le32(at) })
      order.objects.store_le32(at, field.bits)
    }

    scan = shape.end()
  }

  var out = take copied.out
  out.buffer = take order.objects
  Copied { out, targets: order.targets, root_fields }
}

inline fn Reordering.move(edit self, from: Copied, field: Field) -> Field {
  if field.is_int() { return field }
  edit moved = @moved[Int(field.bits >> 2) + Int(field.is_link()) * (from.out.size / 4)]
  if moved != 0 { return Field { bits: moved } }

  if field.is_link() {
    moved = Field.of_link(@targets.size).bits
    @targets.push(from.targets[field.link_index()])
  } else {
    start = Int(field.offset())
    size = contents.shape_at(from.out.buffer, field.offset()).end() - start

    // Most objects are small, and a copy of a fixed size is faster. What it takes beyond the object
    // is overwritten by the next ones, or else falls in the slack after the last.
    if size <= slack {
      @objects[@end..@end + slack].copy_from(from.out.bytes_at(start, slack))
    } else {
      @objects[@end..@end + size].copy_from(from.out.bytes_at(start, size))
    }

    moved = u32(@end)
    @end += size
  }

  Field { bits: moved }
}
