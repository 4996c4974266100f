// Keeps an update open. A step compares one module with its old version, and then judges just the
// modules that have an import whose current version has come, gone or changed.
//
// No other new version has to be compared again. Its matches only depend on what it imports, and a
// step that would change any of that is refused.
import sorted { SortedMap }
import ./attachments { Attachments }
import ./contents { Contents }
import ./updating { Outcome, Successor, UpdateError, Verdict }

// The first four fields are an Outcome's, though the verdicts are in no particular order.
pub type Progress {
  library: Attachments,
  successors: List<Successor?>,
  verdicts: Map<Text, Verdict>,
  current: Attachments,
  importers: Importers,
}

pub fn Progress.new(old_images: [Frozen<Contents>], new_images: [Frozen<Contents>]) -> Progress
    fails UpdateError {
  Outcome { library, successors, verdicts, current } = updating.update(old_images, new_images)
  var importers = Importers {}
  for image in new_images { importers.add(image) }
  for image in old_images {
    if verdicts.has(image.name) { importers.add(image) }
  }

  Progress { library, successors, verdicts, current, importers }
}

pub fn Progress.verdicts(self) -> Map<Text, Verdict> {
  Map.of(@verdicts.keys().sorted(), name => (name, @verdicts[name]))
}

// Returns the other modules' verdicts that have changed, in byte order.
pub fn Progress.hand_in(edit self, image: Frozen<Contents>) -> Map<Text, Verdict>
    fails UpdateError {
  for needed in image.imports {
    if @current.version_of(needed.name) != needed.digest {
      fail :not_current(needed.name, image.name)
    }
  }

  if @current.version_of(image.name) == image.digest {
    @verdicts.swap_remove(image.name)
    return Map()
  }

  dependents = @dependents_of(image.name)
  if @library.slot_of(image.name) is some(slot) {
    before = @library.at(slot)
    @successors[slot] =
      updating.replacement_for(before.contents, image, before.import_slots, @successors)
  }

  // Nothing is refused from here on.
  var pending = Pending()
  for name in reverse dependents {
    @current.remove(name)
    @successors[@old_slot(name)] = none
    @add_importers(name, edit pending)
  }

  @replace(image)
  @add_importers(image.name, edit pending)
  @record(@judge(pending))
}

// Returns the modules whose current versions depend on this one's, each after its imports. It fails
// if one of them is a new version, since only an old image can be relinked.
fn Progress.dependents_of(self, module: Str) -> List<Text> fails UpdateError {
  var found = Set<Text>(), unvisited: List<Text> = [module], conflicts = List<(Text, Text)>()
  while unvisited.pop() is some(name) {
    for importer in @importers.of(name) {
      if not @verdicts.has(importer) {
        conflicts.push((importer, name))
      } else if @current.version_of(importer) is not none and found.add(importer) {
        unvisited.push(importer)
      }
    }
  }

  if conflicts.min() is some((importer, name)) { fail :not_current(name, importer) }
  found.keys().sorted_by(name => @old_slot(name))
}

// Puts a new version in place of its module's verdict, or of an earlier new version.
fn Progress.replace(edit self, image: Frozen<Contents>) {
  if @verdicts.swap_remove(image.name) is not none {
    @importers.remove(@library.at(@old_slot(image.name)).contents)
  } else if @current.slot_of(image.name) is some(slot) {
    @importers.remove(@current.at(slot).contents)
  }

  @importers.add(image)
  @current.remove(image.name)
  make_current(edit @current, image)
}

// The names of some old modules that have to be judged again, by their slots.
type Pending = SortedMap<u32, Text>

fn Progress.add_importers(self, module: Str, edit pending: Pending) {
  for importer in @importers.of(module) { _ = pending.put(@old_slot(importer), importer) }
}

// Judges these modules, none of which has a current version, and the importers of any that get one.
// It goes in order of their slots, so each is judged once, after all of its imports.
fn Progress.judge(edit self, take pending: Pending) -> Map<Text, Verdict> {
  var judged = Map<Text, Verdict>()
  while pending.pop_first() is some(entry) {
    (slot, name) = (entry.key, entry.value)
    before = @library.at(slot)
    verdict = updating.verdict_for(before.contents, before.import_slots, @successors)
    if verdict.current_version(before.contents) is some(image) {
      make_current(edit @current, image)
      @successors[slot] = Successor(image)
      @add_importers(name, edit pending)
    }

    judged[name] = verdict
  }

  judged
}

// Stores these verdicts, and returns those that differ from what was there, in byte order.
fn Progress.record(edit self, judged: Map<Text, Verdict>) -> Map<Text, Verdict> {
  var changed = Map<Text, Verdict>()
  for name in judged.keys().sorted() {
    if judged[name] == @verdicts[name] { continue }
    @verdicts[name] = judged[name]
    changed[name] = judged[name]
  }

  changed
}

fn Progress.old_slot(self, name: Str) -> u32 {
  @library.slot_of(name) else panic("only an old module has a verdict")
}

fn make_current(edit current: Attachments, image: Frozen<Contents>) {
  _ = current.attach(image) catch e { panic("the current versions have to fit together, but {e}") }
}

// Which modules import each one. That goes by a module's new version, or else its old image.
type Importers { by_name: Map<Text, Set<Text>> = Map() }

fn Importers.of(self, module: Str) -> List<Text> { @by_name.get(module)?.keys() else [] }

fn Importers.add(edit self, image: Contents) {
  for needed in image.imports {
    _ = @by_name.get_or_insert(needed.name, Set()).add(image.name)
  }
}

fn Importers.remove(edit self, image: Contents) {
  for needed in image.imports { _ = @by_name[needed.name].swap_remove(image.name) }
}
