// The old modules of an update, and what has become of each one's objects. A module has to be
// judged or replaced after its imports are, since their matches decide its own.
import ./attachments { Attachment, Attachments }
import ./contents { Contents }
import ./format { Field, Import, Link }
import ./matching { Matches }
import ./updating { UpdateError }
import ./writer

// What an update has found for an old module. Unlike a caller's Verdict, it doesn't say what a
// module is waiting for. That can change at every step, so it's only listed when it's wanted.
pub type Status =
  | waiting
  | unchanged
  | recheck(imports: List<Text>)
  | relinked(image: Frozen<Contents>)

pub fn Status.current_version(self, old_image: Frozen<Contents>) -> Frozen<Contents>? {
  match self {
    :unchanged => old_image
    :relinked(image) => image
    :waiting | :recheck(_) => none
  }
}

// `after` is `before` with other offsets in its links, and other digests for its imports.
pub spec fn is_relinked(before: Contents, after: Contents) -> Bool {
  if before.is_read_from(before.bytes) and format.has_signature(before.bytes) {
    after.is_read_from(after.bytes)
      and format.is_image_of(after.bytes, after.name, after.imports)
      and after.name == before.name
      and after.imports.map(it => it.name) == before.imports.map(it => it.name)
      and format.differ_only_in_links(before.bytes, after.bytes)
  }
}

// The current version of an old module.
type Successor {
  image: Frozen<Contents>,
  // This is none if each old object is at the offset that it had.
  matches: Matches? = none,
  // The old objects that were exported under a name that doesn't lead to their match.
  renamed: Set<u32> = Set(),
}

fn Successor.match_of(self, offset: u32) -> u32? {
  if @matches is some(matches) { matches.get(offset) } else { offset }
}

// Returns where a link to this old object has to point now, or none if it can't be carried over.
fn Successor.carry(self, offset: u32) -> u32? {
  if @renamed.has(offset) { none } else { @match_of(offset) }
}

pub type OldLibrary {
  // Each has a later slot than its imports.
  pub readonly images: Attachments,
  // The current version of the module in each of those slots, if it has one.
  successors: List<Successor?>,
}

// No module has a current version yet.
pub fn OldLibrary.new(take images: Attachments) -> OldLibrary {
  successors: List<Successor?> = List.filled(images.slot_count(), none)
  OldLibrary { images, successors }
}

pub spec fn OldLibrary.get(self, name: Str) -> Frozen<Contents>? { @images.image_named(name) }

pub fn OldLibrary.slot_of(self, name: Str) -> u32 {
  @images.slot_of(name) else panic("only an old module has a status")
}

pub fn OldLibrary.image_of(self, name: Str) -> read Frozen<Contents> {
  @images.at(@slot_of(name)).contents
}

pub fn OldLibrary.has_successor(self, slot: u32) -> Bool { @successors[slot] is not none }

// Takes away a module's current version.
pub fn OldLibrary.withdraw(edit self, name: Str) { @successors[@slot_of(name)] = none }

// Works out the status of a module that has no current version. If it's unchanged or relinked, that
// image becomes its current version.
pub fn OldLibrary.judge(edit self, name: Str) -> Status {
  claim identical(@images, old @images)
  claim @get(name) is some(before) and if result is :relinked(after) { is_relinked(before, after) }

  slot = @slot_of(name)
  module = @images.at(slot)
  status = @status_for(module)
  if status.current_version(module.contents) is some(image) {
    @successors[slot] = Successor { image }
  }

  status
}

fn OldLibrary.status_for(self, module: Attachment) -> Status {
  claim if result is :relinked(relinked) { is_relinked(module.contents, relinked) }

  (image, import_slots) = (module.contents, module.import_slots)
  var imports = List<Import>()
  for at, imported in image.imports {
    invariant imports.map(it => it.name) == image.imports[..at].map(it => it.name)

    successor = @successors[import_slots[at]] else return :waiting
    imports.push(Import { name: imported.name, digest: successor.image.digest })
  }

  if imports == image.imports { return :unchanged }

  var links = List<Link>(), lost = Set<u32>()
  for index in 0..image.link_count() {
    link = image.link(index)
    if @successors[import_slots[link.from]]?.carry(link.offset) is some(offset) {
      links.push(Link { from: link.from, offset })
    } else {
      lost.add(link.from)
    }
  }

  if not lost.is_empty() {
    return :recheck(lost.map(from => imports[from].name).sorted())
  }

  bytes = writer.relink(image, imports, links)
  relinked = Contents.of_hashed(bytes) catch e { panic("a relinked image has to load, but {e}") }
  :relinked(Frozen.of(relinked))
}

// Makes a new version current, and finds the old objects in it. A wholly new module has none.
pub fn OldLibrary.replace(edit self, image: Frozen<Contents>) fails UpdateError {
  claim identical(@images, old @images)
  claim if fails { identical(self, old self) }

  slot = @images.slot_of(image.name) else return
  @successors[slot] = @replacement_for(@images.at(slot), image)
}

fn OldLibrary.replacement_for(self, module: Attachment, image: Frozen<Contents>) -> Successor
    fails UpdateError {
  before = module.contents
  links = @matching_links(module, image)
  if image.digest == before.digest { return Successor { image } }

  matches = Matches(before, image, links)
  var renamed = Set<u32>()
  for index in 0..before.export_count() {
    field = before.export_field(index)
    if not field.is_local() { continue }
    found = matches.get(field.offset()) else continue
    if image.find_export(before.export_text(index)) != Field.of_local(found) {
      renamed.add(field.offset())
    }
  }

  Successor { image, matches, renamed }
}

// Returns, for each of an old module's links, the link of its new version that leads to a match.
fn OldLibrary.matching_links(self, module: Attachment, after: Contents) -> List<Field?>
    fails UpdateError {
  (before, import_slots) = (module.contents, module.import_slots)
  var position_by_name = Map<Text, u32>(), positions = List<u32?>()
  for at, imported in after.imports { position_by_name[imported.name] = u32(at) }
  for at, imported in before.imports {
    position = position_by_name.get(imported.name)

    // Offsets in any other version would mean nothing, and the blame could fall on an importer.
    if position is some(found)
        and @successors[import_slots[at]]?.image.digest != after.imports[found].digest {
      fail :not_current(imported.name, after.name)
    }

    positions.push(position)
  }

  var field_by_link = Map<Link, Field>()
  for index in 0..after.link_count() { field_by_link[after.link(index)] = Field.of_link(index) }
  List.filled_by(before.link_count(), index => {
    link = before.link(index)
    offset = try @successors[import_slots[link.from]]?.match_of(link.offset)
    field_by_link.get(Link { from: try positions[link.from], offset })
  })
}
