// Brings a library up to date. It goes through the old modules, each after its imports, and works
// out what has become of each one's objects.
//
// That order suits the new versions too, whatever they import. An old object only points into the
// old imports, so a new one that points anywhere else can't be its match.
import ./attachments { AttachError, Attachment, Attachments }
import ./contents { Contents }
import ./format { Field, Import, Link }
import ./loading
import ./matching { Matches }
import ./writer

pub type UpdateError =
  | named_twice(module: Text)
  | broken_import(module: Text, needed_by: Text)
  | not_current(module: Text, needed_by: Text)

pub UpdateError is Shown {
  fn text(self) -> Text {
    match self {
      :named_twice(module) => "a list of images has {module} twice"
      :broken_import(module, needed_by) => {
        "the old library lacks the version of {module} that {needed_by} was sealed against"
      }
      :not_current(module, needed_by) => {
        "the new {needed_by} wasn't sealed against the current version of {module}"
      }
    }
  }
}

pub type Verdict =
  | waiting(imports: List<Text>)
  | unchanged
  | recheck(imports: List<Text>)
  | relinked(image: Frozen<Contents>)

type Library = Map<Text, Frozen<Contents>>

// Returns a verdict for each old module that has no new version, in byte order of their names.
pub fn update(old_images: [Frozen<Contents>], new_images: [Frozen<Contents>]) -> Map<Text, Verdict>
    fails UpdateError {
  (library, new_versions) = (by_name(old_images), by_name(new_images))
  attached = attach_together(library) catch e {
    (module, needed_by) = modules_in(e)
    fail :broken_import(module, needed_by)
  }

  var successors: List<Successor?> = List.filled(attached.slot_count(), none)
  var verdicts = Map<Text, Verdict>(), current = copy new_versions
  for slot in attached.used_slots() {
    module = attached.at(slot)
    name = module.contents.name
    if new_versions.get(name) is some(image) {
      successors[slot] = replacement_for(module, image, successors)
      continue
    }

    verdict = verdict_for(module, successors)
    if verdict.current_version(module.contents) is some(image) {
      successors[slot] = Successor { image }
      current[name] = image
    }

    verdicts[name] = verdict
  }

  // Only a new version can be refused here, since the others were made to fit.
  _ = attach_together(current) catch e {
    (module, needed_by) = modules_in(e)
    fail :not_current(module, needed_by)
  }

  Map.of(verdicts.keys().sorted(), name => (name, verdicts[name]))
}

fn by_name(images: [Frozen<Contents>]) -> Library fails UpdateError {
  var library = Library()
  for image in images.sorted_by(image => image.name[..]) {
    if library.has(image.name) { fail :named_twice(image.name) }
    library[image.name] = image
  }

  library
}

// Attaches each image after its imports. It fails if one of those is missing or has changed.
fn attach_together(library: Library) -> Attachments fails AttachError {
  var attached = Attachments()
  for _, image in library {
    absent = loading.absent_imports(attached, image, name => library.get(name))
    loading.attach_all(edit attached, absent)
    _ = attached.attach(image)
  }

  attached
}

fn modules_in(error: AttachError) -> (Text, Text) {
  match error {
    :missing(module, needed_by) | :changed(module, needed_by) => (module, needed_by)
    :name_taken(_) => panic("a library has one version of each module")
  }
}

// The current version of an old module.
type Successor {
  image: Frozen<Contents>,
  // This is none if each old object is at the offset that it had.
  matches: Matches? = none,
  // The old objects that were exported under a name that doesn't lead to their match.
  renamed: Set<u32> = Set(),
}

fn Successor.match_of(self, offset: u32) -> u32? {
  if @matches is some(matches) { matches.get(offset) } else { offset }
}

// Returns where a link to this old object has to point now, or none if it can't be carried over.
fn Successor.carry(self, offset: u32) -> u32? {
  if @renamed.has(offset) { none } else { @match_of(offset) }
}

fn Verdict.current_version(self, old_image: Frozen<Contents>) -> Frozen<Contents>? {
  match self {
    :unchanged => old_image
    :relinked(image) => image
    :waiting(_) | :recheck(_) => none
  }
}

// `successors` has the current version of the old module in each slot, if it has one.
fn verdict_for(module: Attachment, successors: [Successor?]) -> Verdict {
  image = module.contents
  var imports = List<Import>(), absent = List<Text>()
  for at, slot in module.import_slots {
    name = image.imports[at].name
    if successors[slot] is some(successor) {
      imports.push(Import { name, digest: successor.image.digest })
    } else {
      absent.push(name)
    }
  }

  if not absent.is_empty() { return :waiting(absent.sorted()) }
  if imports == image.imports { return :unchanged }

  var links = List<Link>(), lost = Set<u32>()
  for index in 0..image.link_count() {
    link = image.link(index)
    if successors[module.import_slots[link.from]]?.carry(link.offset) is some(offset) {
      links.push(Link { from: link.from, offset })
    } else {
      lost.add(link.from)
    }
  }

  if not lost.is_empty() {
    return :recheck(lost.map(from => imports[from].name).sorted())
  }

  bytes = writer.relink(image, imports, links)
  relinked = Contents.of_hashed(bytes) catch e { panic("a relinked image has to load, but {e}") }
  :relinked(Frozen.of(relinked))
}

fn replacement_for(
  module: Attachment,
  image: Frozen<Contents>,
  successors: [Successor?],
) -> Successor fails UpdateError {
  before = module.contents
  links = matching_links(module, image, successors)
  if image.digest == before.digest { return Successor { image } }

  matches = Matches(before, image, links)
  var renamed = Set<u32>()
  for index in 0..before.export_count() {
    field = before.export_field(index)
    if not field.is_local() { continue }
    found = matches.get(field.offset()) else continue
    if image.find_export(before.export_text(index)) != Field.of_local(found) {
      renamed.add(field.offset())
    }
  }

  Successor { image, matches, renamed }
}

// Returns, for each of an old module's links, the link of its new version that leads to a match.
fn matching_links(module: Attachment, after: Contents, successors: [Successor?]) -> List<Field?>
    fails UpdateError {
  before = module.contents
  var position_by_name = Map<Text, u32>(), positions = List<u32?>()
  for at, imported in after.imports { position_by_name[imported.name] = u32(at) }
  for at, imported in before.imports {
    position = position_by_name.get(imported.name)

    // Offsets in any other version would mean nothing, and the blame could fall on an importer.
    if position is some(found)
        and successors[module.import_slots[at]]?.image.digest != after.imports[found].digest {
      fail :not_current(imported.name, after.name)
    }

    positions.push(position)
  }

  var field_by_link = Map<Link, Field>()
  for index in 0..after.link_count() { field_by_link[after.link(index)] = Field.of_link(index) }
  List.filled_by(before.link_count(), index => {
    link = before.link(index)
    offset = try successors[module.import_slots[link.from]]?.match_of(link.offset)
    field_by_link.get(Link { from: try positions[link.from], offset })
  })
}
