// Works out which images have to be attached before one that's wanted, and attaches them.
import ./attachments { AttachError, Attachments }
import ./contents { Contents }
import ./format { Digest, Import }

// An image that's waiting for its imports, and the first of those that may not be ready.
type Frame { image: Frozen<Contents>, next: Size }

// An image that has been found. It's ready once all of its imports are.
type Found { digest: Digest, is_ready: Bool }

// The import is attached in the right version, or will be once these images are.
pub spec fn is_provided(needed: Import, attached: Attachments, images: [Frozen<Contents>]) -> Bool {
  attached.version_of(needed.name) == needed.digest
    or any image in images { image.name == needed.name and image.digest == needed.digest }
}

// Each of these can be attached in its turn.
pub spec fn is_plan(order: [Frozen<Contents>], attached: Attachments) -> Bool {
  every at, image in order {
    attached.version_of(image.name) is none
      and (every earlier in 0..at { order[earlier].name != image.name })
      and every needed in image.imports { is_provided(needed, attached, order[..at]) }
  }
}

// `full` is some session that has `wanted`, and so has all that it depends on. Each of its images
// is either attached here in the same version, or absent and what `find` returns.
pub spec fn can_complete<E>(
  full: Attachments,
  attached: Attachments,
  wanted: Frozen<Contents>,
  find: fn(Str) -> Frozen<Contents>? fails E,
) -> Bool {
  full.has_image(wanted) and every name: Text {
    if full.named(name) is some(known) {
      if attached.version_of(name) is some(digest) {
        digest == known.contents.digest
      } else {
        find(name) returns some(found) and identical(found, known.contents)
      }
    }
  }
}

// Each of these is what `find` gives for its name.
pub spec fn came_from<E>(
  images: [Frozen<Contents>],
  find: fn(Str) -> Frozen<Contents>? fails E,
) -> Bool {
  every image in images {
    if find(image.name) returns found { identical(found, some(image)) }
  }
}

// Returns the images that `wanted` needs and that aren't attached, each after its own imports. It
// calls `find` once for each.
pub fn absent_imports<E>(
  attached: Attachments,
  wanted: Frozen<Contents>,
  find: fn(Str) -> Frozen<Contents>? fails E,
) -> List<Frozen<Contents>> fails E | AttachError {
  claim if succeeds {
    is_plan(result, attached)
      and (every image in result { image.name != wanted.name })
      and (every needed in wanted.imports { is_provided(needed, attached, result) })
      and (attached.version_of(wanted.name) is none
        or attached.version_of(wanted.name) == wanted.digest)
  }

  claim if succeeds { came_from(result, find) }
  claim every full: Attachments {
    if can_complete(full, attached, wanted, find) { succeeds }
  }

  if attached.version_of(wanted.name) is some(digest) and digest != wanted.digest {
    fail AttachError.name_taken(wanted.name)
  }

  var planned = Map<Text, Found>(), order = List<Frozen<Contents>>()
  var frames: List<Frame> = [Frame { image: wanted, next: 0 }]
  planned[wanted.name] = Found { digest: wanted.digest, is_ready: false }
  loop {
    invariant frames.size > 0 and identical(frames[0].image, wanted)
    invariant every name, found in planned {
      found.is_ready or any frame in frames { frame.image.name == name }
    }

    invariant every full: Attachments {
      if can_complete(full, attached, wanted, find) { is_descent(frames, planned, full) }
    }

    invariant is_plan(order, attached), lists_ready(planned, order)
    invariant are_waiting(frames, planned, attached)
    invariant came_from(order, find), came_from(frames[1..].map(frame => frame.image), find)
    invariant every frame in frames {
      frame.next <= frame.image.imports.size
        and every at in 0..frame.next { is_provided(frame.image.imports[at], attached, order) }
    }

    frame = frames[frames.size - 1]
    image = frame.image
    prove every full: Attachments {
      if full.has_image(image) { full.has_earlier_imports(image) }
    } by {
      full.imports_come_first(image)
    }

    next = first_absent(attached, planned, image, frame.next) else {
      if frames.size == 1 { return order }
      done = frames.remove(frames.size - 1).image
      planned[done.name] = Found { digest: done.digest, is_ready: true }
      order.push(done)
      continue
    }

    needed = image.imports[next]
    found = find(needed.name) else fail AttachError.missing(needed.name, image.name)
    if found.name != needed.name or found.digest != needed.digest {
      fail AttachError.changed(needed.name, image.name)
    }

    planned[needed.name] = Found { digest: needed.digest, is_ready: false }
    frames[frames.size - 1].next = next

    // Each name is in a block of its own, so waiting for them in turn would take most of the time.
    for imported in found.imports { imported.name.bytes.prefetch(0) }
    frames.push(Frame { image: found, next: 0 })
  }
}

spec fn lists_ready(planned: Map<Text, Found>, order: [Frozen<Contents>]) -> Bool {
  (every image in order { planned.get(image.name) is some(found) and found.is_ready })
    and every name, found in planned {
      if found.is_ready {
        any image in order { image.name == name and image.digest == found.digest }
      }
    }
}

// Each waiting image was attached to `full` before the one that imports it, so none is met twice.
spec fn is_descent(frames: [Frame], planned: Map<Text, Found>, full: Attachments) -> Bool {
  (every name, found in planned { full.version_of(name) == found.digest })
    and every at, frame in frames {
      full.has_image(frame.image) and every earlier in 0..at {
        full.serial_of(frames[earlier].image.name) > full.serial_of(frame.image.name)
      }
    }
}

spec fn are_waiting(frames: [Frame], planned: Map<Text, Found>, attached: Attachments) -> Bool {
  every at, frame in frames {
    planned.get(frame.image.name) is some(found)
      and not found.is_ready
      and (at == 0 or attached.version_of(frame.image.name) is none)
      and every earlier in 0..at { frames[earlier].image.name != frame.image.name }
  }
}

// Returns the position of the first import, from `start` on, that's neither planned nor attached.
// It fails if one before that is there in another version, or is itself waiting for this image.
fn first_absent(
  attached: Attachments,
  planned: Map<Text, Found>,
  image: Contents,
  start: Size,
) -> Size? fails AttachError {
  claim if fails {
    any needed in image.imports {
      if planned.get(needed.name) is some(found) {
        not found.is_ready or found.digest != needed.digest
      } else {
        attached.version_of(needed.name) is some(digest) and digest != needed.digest
      }
    }
  }

  claim if succeeds and result is some(at) {
    start <= at < image.imports.size
      and not planned.has(image.imports[at].name)
      and attached.version_of(image.imports[at].name) is none
  }

  claim if succeeds {
    every at in start..(result else image.imports.size) {
      needed = image.imports[at]
      attached.version_of(needed.name) == needed.digest
        or planned.get(needed.name) == Found { digest: needed.digest, is_ready: true }
    }
  }

  for at in start..image.imports.size {
    needed = image.imports[at]
    is_right = if planned.get(needed.name) is some(found) {
      found.is_ready and found.digest == needed.digest
    } else {
      (attached.version_of(needed.name) else return at) == needed.digest
    }

    if not is_right { fail AttachError.changed(needed.name, image.name) }
  }

  none
}

// Attaches the images in turn. They get no holds of their own, since their importers keep them.
pub fn attach_all(edit attached: Attachments, order: [Frozen<Contents>]) fails AttachError {
  proved require is_plan(order, attached)
  claim succeeds and attached.keeps_all_of(old attached) and attached.reuses_no_serial(old attached)
  claim every slot: u32 { attached.holds_on(slot) == (old attached).holds_on(slot) }
  claim every image in order { attached.version_of(image.name) == image.digest }
  claim every name: Text {
    attached.version_of(name) == (old attached).version_of(name)
      or any image in order { image.name == name }
  }

  claim only_adds(order, old attached, attached)

  for at, image in order {
    invariant attached.keeps_all_of(old attached) and attached.reuses_no_serial(old attached)
    invariant every slot: u32 { attached.holds_on(slot) == (old attached).holds_on(slot) }
    invariant only_adds(order[..at], old attached, attached)
    invariant every done in order[..at] { attached.version_of(done.name) == done.digest }
    invariant every name: Text {
      attached.version_of(name) == (old attached).version_of(name)
        or any done in order[..at] { done.name == name }
    }

    slot = attached.attach(image)
    attached.let_go(slot)
  }
}

// Whatever `after` has that `before` doesn't is one of these very images.
pub spec fn only_adds(images: [Frozen<Contents>], before: Attachments, after: Attachments) -> Bool {
  every name: Text {
    identical(after.image_named(name), before.image_named(name)) or any image in images {
      image.name == name and identical(after.image_named(name), some(image))
    }
  }
}
