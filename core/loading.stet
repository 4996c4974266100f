// Works out which images have to be attached for one that's wanted.
import ./attachments { AttachError, Attachments }
import ./contents { Contents }
import ./format { Digest }

// An image that's waiting for its imports, and the next of those to look at.
type Frame { image: Frozen<Contents>, next: Size }

// Returns the images that `wanted` needs and that aren't attached, each after its own imports. It
// calls `find` once for each. If this succeeds, they and then `wanted` can all be attached.
pub fn absent_imports<E>(
  attached: Attachments,
  wanted: Frozen<Contents>,
  find: fn(Str) -> Frozen<Contents>? fails E,
) -> List<Frozen<Contents>> fails E | AttachError {
  if attached.version_of(wanted.name) is some(digest) and digest != wanted.digest {
    fail AttachError.name_taken(wanted.name)
  }

  var planned = Map<Text, Digest>(), order = List<Frozen<Contents>>()
  var frames: List<Frame> = [Frame { image: wanted, next: 0 }]
  planned[wanted.name] = wanted.digest
  while frames.pop() is some(frame) {
    image = frame.image
    needed = image.imports.get(frame.next) else {
      if not frames.is_empty() { order.push(image) }
      continue
    }

    frames.push(Frame { image, next: frame.next + 1 })
    if (attached.version_of(needed.name) else planned.get(needed.name)) is some(digest) {
      if digest != needed.digest { fail AttachError.changed(needed.name, image.name) }
      continue
    }

    found = find(needed.name) else fail AttachError.missing(needed.name, image.name)
    if found.name != needed.name or found.digest != needed.digest {
      fail AttachError.changed(needed.name, image.name)
    }

    planned[needed.name] = needed.digest
    frames.push(Frame { image: found, next: 0 })
  }

  order
}
