// Works out which images have to be attached for one that's wanted.
import ./attachments { AttachError, Attachments }
import ./contents { Contents }
import ./format { Digest }

// An image that's waiting for its imports, and the next of those to look at.
type Frame { image: Frozen<Contents>, next: Size }

// Returns the images that `wanted` needs and that aren't attached, each after its own imports. It
// calls `find` once for each. If this succeeds, they and then `wanted` can all be attached.
pub fn absent_imports<E>(
  attached: Attachments,
  wanted: Frozen<Contents>,
  find: fn(Str) -> Frozen<Contents>? fails E,
) -> List<Frozen<Contents>> fails E | AttachError {
  if attached.version_of(wanted.name) is some(digest) and digest != wanted.digest {
    fail AttachError.name_taken(wanted.name)
  }

  var planned = Map<Text, Digest>(), order = List<Frozen<Contents>>()
  var frames: List<Frame> = [Frame { image: wanted, next: 0 }]
  planned[wanted.name] = wanted.digest
  while frames.last() is some(frame) {
    image = frame.image
    next = first_absent(attached, planned, image, frame.next) else {
      done = frames.remove(frames.size - 1)
      if not frames.is_empty() { order.push(done.image) }
      continue
    }

    needed = image.imports[next]
    found = find(needed.name) else fail AttachError.missing(needed.name, image.name)
    if found.name != needed.name or found.digest != needed.digest {
      fail AttachError.changed(needed.name, image.name)
    }

    planned[needed.name] = needed.digest
    frames[frames.size - 1].next = next + 1

    // Each name is in a block of its own, so waiting for them in turn would take most of the time.
    for imported in found.imports { imported.name.bytes.prefetch(0) }
    frames.push(Frame { image: found, next: 0 })
  }

  order
}

// Returns the position of the first import, from `start` on, that's neither planned nor attached.
// It fails if one before that is there in another version.
fn first_absent(
  attached: Attachments,
  planned: Map<Text, Digest>,
  image: Contents,
  start: Size,
) -> Size? fails AttachError {
  for at in start..image.imports.size {
    needed = image.imports[at]
    digest = (planned.get(needed.name) else attached.version_of(needed.name)) else return at
    if digest != needed.digest { fail AttachError.changed(needed.name, image.name) }
  }

  none
}
