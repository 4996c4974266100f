// Brings a library up to date. It goes through the old modules, each after its imports, and works
// out what has become of each one's objects.
//
// That order suits the new versions too, whatever they import. An old object only points into the
// old imports, so a new one that points anywhere else can't be its match.
import ./attachments { AttachError, Attachments }
import ./contents { Contents }
import ./format { Field, Import, Link }
import ./loading
import ./matching { Matches }
import ./writer

pub type UpdateError =
  | named_twice(module: Text)
  | broken_import(module: Text, needed_by: Text)
  | not_current(module: Text, needed_by: Text)

pub UpdateError is Shown {
  fn text(self) -> Text {
    match self {
      :named_twice(module) => "a list of images has {module} twice"
      :broken_import(module, needed_by) => {
        "the old library lacks the version of {module} that {needed_by} was sealed against"
      }
      :not_current(module, needed_by) => {
        "the new {needed_by} wasn't sealed against the current version of {module}"
      }
    }
  }
}

// What an update has found for an old module. Unlike a caller's Verdict, it doesn't say what a
// module is waiting for. That can change at every step, so it's only listed when it's wanted.
pub type Status =
  | waiting
  | unchanged
  | recheck(imports: List<Text>)
  | relinked(image: Frozen<Contents>)

pub type Library = Map<Text, Frozen<Contents>>

// All that an update has worked out.
pub data Outcome {
  library: Library,
  // The same old modules. Each has a later slot than its imports.
  attached: Attachments,
  // The current version of the old module in each of those slots, if it has one.
  successors: List<Successor?>,
  // Each old module that has no new version has one of these.
  statuses: Map<Text, Status>,
  // The current version of each module, old or wholly new.
  current: Attachments,
}

// The statuses are in byte order of their names.
pub fn update(old_images: [Frozen<Contents>], new_images: [Frozen<Contents>]) -> Outcome
    fails UpdateError {
  claim if succeeds {
    result.statuses.keys().strictly_sorted((a, b) => a < b) and every name: Text {
      result.statuses.has(name)
        == (has_module(old_images, name) and not has_module(new_images, name))
    }
  }

  claim if succeeds {
    every image in old_images {
      if result.statuses.get(image.name) is some(:relinked(relinked)) {
        is_relinked(image, relinked)
      }
    }
  }

  claim if succeeds {
    (every image in new_images { result.current.version_of(image.name) == image.digest })
      and every image in old_images {
        if result.statuses.get(image.name)?.current_version(image) is some(version) {
          result.current.version_of(version.name) == version.digest
        }
      }
  }

  claim if succeeds {
    (every image in old_images { identical(result.library.get(image.name), some(image)) })
      and every name: Text { result.library.has(name) == has_module(old_images, name) }
  }

  (library, new_versions) = (by_name(old_images), by_name(new_images))
  attached = attach_together(library) catch e {
    (module, needed_by) = modules_in(e)
    fail :broken_import(module, needed_by)
  }

  (judged, successors) = judge_all(library, attached, new_versions)
  var statuses = Map<Text, Status>(), current = copy new_versions
  names = library.keys().filter(name => not new_versions.has(name))
  prove names.strictly_sorted((a, b) => a < b)
  prove every name: Text {
    names.has(name) == (library.has(name) and not new_versions.has(name))
  }

  for at, name in names {
    invariant statuses.keys() == names[..at]
    invariant every done, image in new_versions { identical(current.get(done), some(image)) }
    invariant every done, image in library {
      if statuses.get(done)?.current_version(image) is some(version) {
        identical(current.get(done), some(version))
      }
    }

    statuses[name] = judged[name]
    if judged[name].current_version(library[name]) is some(version) { current[name] = version }
  }

  // Only a new version can be refused here, since the others were made to fit.
  full = attach_together(current) catch e {
    (module, needed_by) = modules_in(e)
    fail :not_current(module, needed_by)
  }

  prove every image in old_images {
    if statuses.get(image.name)?.current_version(image) is some(version) {
      full.version_of(version.name) == version.digest
    }
  }

  Outcome { library, attached, successors, statuses, current: full }
}

pub spec fn has_module(images: [Frozen<Contents>], name: Str) -> Bool {
  any image in images { image.name == name }
}

// `after` is `before` with other offsets in its links, and other digests for its imports.
pub spec fn is_relinked(before: Contents, after: Contents) -> Bool {
  if before.is_read_from(before.bytes) and format.has_signature(before.bytes) {
    after.is_read_from(after.bytes)
      and format.is_image_of(after.bytes, after.name, after.imports)
      and after.name == before.name
      and after.imports.map(it => it.name) == before.imports.map(it => it.name)
      and format.differ_only_in_links(before.bytes, after.bytes)
  }
}

spec fn are_relinked(library: Library, statuses: Map<Text, Status>) -> Bool {
  every name, status in statuses {
    if status is :relinked(after) {
      library.get(name) is some(before) and is_relinked(before, after)
    }
  }
}

// The names are in byte order, so that nothing afterward depends on the list's.
fn by_name(images: [Frozen<Contents>]) -> Library fails UpdateError {
  claim if succeeds {
    result.keys().strictly_sorted((a, b) => a < b)
      and (every image in images { identical(result.get(image.name), some(image)) })
      and (every name, image in result { image.name == name })
      and every name: Text { result.has(name) == has_module(images, name) }
  }

  var library = Library()
  sorted = images.sorted_by(image => image.name)
  for at, image in sorted {
    invariant library.keys() == sorted[..at].map(it => it.name)
    invariant every done in sorted[..at] { identical(library.get(done.name), some(done)) }

    if library.has(image.name) { fail :named_twice(image.name) }
    library[image.name] = image
  }

  library
}

// Attaches each image after its imports. It fails if one of those is missing or has changed.
fn attach_together(library: Library) -> Attachments fails AttachError {
  claim if succeeds {
    every _, image in library { result.version_of(image.name) == image.digest }
  }

  var attached = Attachments()
  for _, image in library {
    absent = loading.absent_imports(attached, image, name => library.get(name))
    loading.attach_all(edit attached, absent)
    _ = attached.attach(image)
  }

  attached
}

// `attached` has the old library. The statuses come in the order that it was attached in.
fn judge_all(
  library: Library,
  attached: Attachments,
  new_versions: Library,
) -> (Map<Text, Status>, List<Successor?>) fails UpdateError {
  claim if succeeds { are_relinked(library, result.0) }

  var successors: List<Successor?> = List.filled(attached.slot_count(), none)
  var statuses = Map<Text, Status>()
  for slot in attached.used_slots() {
    name = attached.at(slot).contents.name
    (before, import_slots) = (library[name], attached.at(slot).import_slots)
    if new_versions.get(name) is some(after) {
      successors[slot] = replacement_for(before, after, import_slots, successors)
      continue
    }

    status = status_for(before, import_slots, successors)
    if status.current_version(before) is some(image) { successors[slot] = Successor(image) }

    statuses[name] = status
  }

  (statuses, successors)
}

fn modules_in(error: AttachError) -> (Text, Text) {
  match error {
    :missing(module, needed_by) | :changed(module, needed_by) => (module, needed_by)
    :name_taken(_) => panic("a library has one version of each module")
  }
}

// The current version of an old module.
pub type Successor {
  image: Frozen<Contents>,
  // This is none if each old object is at the offset that it had.
  matches: Matches? = none,
  // The old objects that were exported under a name that doesn't lead to their match.
  renamed: Set<u32> = Set(),
}

// This is for an image that has each old object at the offset that it had.
pub fn Successor.new(take image: Frozen<Contents>) -> Successor { Successor { image } }

fn Successor.match_of(self, offset: u32) -> u32? {
  if @matches is some(matches) { matches.get(offset) } else { offset }
}

// Returns where a link to this old object has to point now, or none if it can't be carried over.
fn Successor.carry(self, offset: u32) -> u32? {
  if @renamed.has(offset) { none } else { @match_of(offset) }
}

pub fn Status.current_version(self, old_image: Frozen<Contents>) -> Frozen<Contents>? {
  match self {
    :unchanged => old_image
    :relinked(image) => image
    :waiting | :recheck(_) => none
  }
}

// Returns an old module's imports that have no current version, in byte order.
pub fn awaited_by(old_image: Contents, current: Attachments) -> List<Text> {
  var absent = List<Text>()
  for imported in old_image.imports {
    if current.slot_of(imported.name) is none { absent.push(imported.name) }
  }

  absent.sort()
  absent
}

// `successors` has the current version of the old module in each slot, if it has one.
pub fn status_for(image: Contents, import_slots: [u32], successors: [Successor?]) -> Status {
  claim if result is :relinked(relinked) { is_relinked(image, relinked) }

  var imports = List<Import>()
  for at, imported in image.imports {
    invariant imports.map(it => it.name) == image.imports[..at].map(it => it.name)

    successor = successors[import_slots[at]] else return :waiting
    imports.push(Import { name: imported.name, digest: successor.image.digest })
  }

  if imports == image.imports { return :unchanged }

  var links = List<Link>(), lost = Set<u32>()
  for index in 0..image.link_count() {
    link = image.link(index)
    if successors[import_slots[link.from]]?.carry(link.offset) is some(offset) {
      links.push(Link { from: link.from, offset })
    } else {
      lost.add(link.from)
    }
  }

  if not lost.is_empty() {
    return :recheck(lost.map(from => imports[from].name).sorted())
  }

  bytes = writer.relink(image, imports, links)
  relinked = Contents.of_hashed(bytes) catch e { panic("a relinked image has to load, but {e}") }
  :relinked(Frozen.of(relinked))
}

pub fn replacement_for(
  before: Contents,
  image: Frozen<Contents>,
  import_slots: [u32],
  successors: [Successor?],
) -> Successor fails UpdateError {
  links = matching_links(before, image, import_slots, successors)
  if image.digest == before.digest { return Successor(image) }

  matches = Matches(before, image, links)
  var renamed = Set<u32>()
  for index in 0..before.export_count() {
    field = before.export_field(index)
    if not field.is_local() { continue }
    found = matches.get(field.offset()) else continue
    if image.find_export(before.export_text(index)) != Field.of_local(found) {
      renamed.add(field.offset())
    }
  }

  Successor { image, matches, renamed }
}

// Returns, for each of an old module's links, the link of its new version that leads to a match.
fn matching_links(
  before: Contents,
  after: Contents,
  import_slots: [u32],
  successors: [Successor?],
) -> List<Field?> fails UpdateError {
  var position_by_name = Map<Text, u32>(), positions = List<u32?>()
  for at, imported in after.imports { position_by_name[imported.name] = u32(at) }
  for at, imported in before.imports {
    position = position_by_name.get(imported.name)

    // Offsets in any other version would mean nothing, and the blame could fall on an importer.
    if position is some(found)
        and successors[import_slots[at]]?.image.digest != after.imports[found].digest {
      fail :not_current(imported.name, after.name)
    }

    positions.push(position)
  }

  var field_by_link = Map<Link, Field>()
  for index in 0..after.link_count() { field_by_link[after.link(index)] = Field.of_link(index) }
  List.filled_by(before.link_count(), index => {
    link = before.link(index)
    offset = try successors[import_slots[link.from]]?.match_of(link.offset)
    field_by_link.get(Link { from: try positions[link.from], offset })
  })
}
