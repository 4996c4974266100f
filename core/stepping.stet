// Keeps an update open. A step compares one module with its old version, and then judges just the
// modules that have an import whose current version has come, gone or changed. It passes over
// those that are still waiting, so that one with many imports isn't judged again for each.
//
// No other new version has to be compared again. Its matches only depend on what it imports, and a
// step that would change any of that is refused.
import sorted { SortedMap }
import ./attachments { Attachments }
import ./contents { Contents }
import ./format { Digest }
import ./old_library { OldLibrary, Status, is_relinked }
import ./updating { Outcome, UpdateError }

pub type Progress {
  // What the update has worked out so far. After a step, its statuses are in no particular order.
  pub readonly outcome: Outcome,
  importers: Importers,
  // For the old module in each slot, the position of the import that it was last found to lack.
  last_lacked: List<Size>,
}
  claim every name, _ in @outcome.statuses { @outcome.library.get(name) is not none }

pub spec fn Progress.status_of(self, name: Str) -> Status? { @outcome.statuses.get(name) }

pub spec fn Progress.version_of(self, name: Str) -> Digest? { @outcome.current.version_of(name) }

spec fn Progress.old_images(self) -> Attachments { @outcome.library.images }

// Each unchanged or relinked image is attached along with the other current versions.
pub spec fn Progress.is_sound(self) -> Bool {
  is_sealed(@outcome.library)
    and every name, status in @outcome.statuses { fits(name, status, @outcome) }
}

spec fn is_sealed(library: OldLibrary) -> Bool {
  every name: Text {
    if library.get(name) is some(image) {
      image.name == name and image.is_read_from(image.bytes) and format.has_signature(image.bytes)
    }
  }
}

spec fn fits(name: Str, status: Status, outcome: Outcome) -> Bool {
  outcome.library.get(name) is some(before)
    and (if status is :relinked(after) { is_relinked(before, after) })
    and if status.current_version(before) is some(image) {
      outcome.current.version_of(name) == image.digest
    }
}

pub fn Progress.new(old_images: [Frozen<Contents>], new_images: [Frozen<Contents>]) -> Progress
    fails UpdateError {
  claim if succeeds and every image in old_images {
    image.is_read_from(image.bytes) and format.has_signature(image.bytes)
  } {
    result.is_sound()
  }

  claim if succeeds {
    every image in new_images { result.version_of(image.name) == image.digest }
  }

  claim if succeeds {
    every name: Text {
      (result.status_of(name) is not none)
        == (updating.has_module(old_images, name) and not updating.has_module(new_images, name))
    }
  }

  outcome = updating.update(old_images, new_images)
  var importers = Importers {}
  for image in new_images { importers.add(image) }
  for image in old_images {
    if outcome.statuses.has(image.name) { importers.add(image) }
  }

  last_lacked: List<Size> = List.filled(outcome.library.images.slot_count(), 0)
  Progress { outcome, importers, last_lacked }
}

// Returns the other modules whose statuses have changed, in byte order.
pub fn Progress.hand_in(edit self, image: Frozen<Contents>) -> List<Text> fails UpdateError {
  claim if fails { identical(self, old self) }
  claim if succeeds {
    every needed in image.imports { (old self).version_of(needed.name) == needed.digest }
  }

  claim if succeeds {
    @version_of(image.name) == image.digest and @status_of(image.name) is none
  }

  claim if succeeds {
    result.strictly_sorted((a, b) => a < b) and every name: Text {
      result.has(name) == (name != image.name and @status_of(name) != (old self).status_of(name))
    }
  }

  claim every name: Text {
    name == image.name or (@status_of(name) is none) == ((old self).status_of(name) is none)
  }

  claim every name: Text {
    if name != image.name
        and @status_of(name) is none
        and (old self).version_of(name) is some(digest) {
      @version_of(name) == digest
    }
  }

  claim if (old self).is_sound() { @is_sound() }

  for needed in image.imports {
    if @outcome.current.version_of(needed.name) != needed.digest {
      fail :not_current(needed.name, image.name)
    }
  }

  if @outcome.current.version_of(image.name) == image.digest {
    @outcome.statuses.swap_remove(image.name)
    return []
  }

  dependents = @dependents_of(image.name)
  @outcome.library.replace(image)

  // Nothing is refused from here on.
  @withdraw(dependents)
  @replace(image)
  var importers = @importers_to_judge(image.name)
  for name in dependents { importers.append(@importers_to_judge(name)) }
  judged = @judge(dependents + importers)
  record(edit @outcome.statuses, judged)
}

// Returns the modules whose current versions depend on this one's, each after its imports. It fails
// if one of them is a new version, since only an old image can be relinked.
fn Progress.dependents_of(self, module: Str) -> List<Text> fails UpdateError {
  claim if succeeds {
    every name in result { @outcome.statuses.has(name) }
  }

  var found = Set<Text>(), unvisited: List<Text> = [module], conflicts = List<(Text, Text)>()
  while unvisited.pop() is some(name) {
    for importer in @importers.of(name) {
      if not @outcome.statuses.has(importer) {
        conflicts.push((importer, name))
      } else if @outcome.current.version_of(importer) is not none and found.add(importer) {
        unvisited.push(importer)
      }
    }
  }

  if conflicts.min() is some((importer, name)) { fail :not_current(name, importer) }
  found.keys().sorted_by(name => @outcome.library.slot_of(name))
}

// Takes away these modules' current versions, starting from the last.
fn Progress.withdraw(edit self, modules: [Text]) {
  claim identical(@old_images(), old @old_images())
    and identical(@outcome.statuses, old @outcome.statuses)
  claim every name: Text {
    modules.has(name) or @version_of(name) == (old self).version_of(name)
  }

  for name in reverse modules {
    @outcome.current.remove(name)
    @outcome.library.withdraw(name)
  }
}

// Puts a new version in place of its module's status, or of an earlier new version.
fn Progress.replace(edit self, image: Frozen<Contents>) {
  claim identical(@old_images(), old @old_images())
  claim @version_of(image.name) == image.digest and @status_of(image.name) is none
  claim every name: Text {
    name == image.name
      or (@version_of(name) == (old self).version_of(name)
        and identical(@status_of(name), (old self).status_of(name)))
  }

  if @outcome.statuses.swap_remove(image.name) is not none {
    @importers.remove(@outcome.library.image_of(image.name))
  } else if @outcome.current.slot_of(image.name) is some(slot) {
    @importers.remove(@outcome.current.at(slot).contents)
  }

  @importers.add(image)
  @outcome.current.remove(image.name)
  make_current(edit @outcome.current, image)
}

// Returns a module's importers, except those that were waiting and still are.
fn Progress.importers_to_judge(edit self, module: Str) -> List<Text> {
  claim identical(self, Progress { ..old self, last_lacked: @last_lacked })

  var names = List<Text>()
  for name in @importers.of(module) {
    if @outcome.statuses[name] is :waiting and @lacks_an_import(@outcome.library.slot_of(name)) {
      continue
    }

    names.push(name)
  }

  names
}

// Says whether the old module in this slot has an import with no current version. The search starts
// where the last one stopped, so imports that have become current aren't gone over at every step.
// It has to wrap around, since one of those may have been withdrawn.
fn Progress.lacks_an_import(edit self, slot: u32) -> Bool {
  claim identical(self, Progress { ..old self, last_lacked: @last_lacked })

  import_slots = @outcome.library.images.at(slot).import_slots
  for passed in 0..import_slots.size {
    at = (@last_lacked[slot] + passed) % import_slots.size
    if not @outcome.library.has_successor(import_slots[at]) {
      @last_lacked[slot] = at
      return true
    }
  }

  false
}

// The names of some old modules that have to be judged again, by their slots.
type Pending = SortedMap<u32, Text>

spec fn Progress.is_pending(self, name: Str, pending: Pending) -> Bool {
  @outcome.library.images.slot_of(name) is some(slot) and pending.get(slot) == name
}

fn Progress.add_pending(self, modules: [Text], edit pending: Pending) {
  proved require pending.is_valid()
  claim pending.is_valid() and every name: Text {
    if modules.has(name) or @is_pending(name, old pending) { @is_pending(name, pending) }
  }

  for at, module in modules {
    invariant pending.is_valid() and every name: Text {
      if modules[..at].has(name) or @is_pending(name, old pending) { @is_pending(name, pending) }
    }

    _ = pending.put(@outcome.library.slot_of(module), module)
  }
}

// Judges these modules, none of which has a current version, and the importers of any that get one.
// It goes in order of their slots, so each is judged once, after all of its imports.
fn Progress.judge(edit self, modules: [Text]) -> Map<Text, Status> {
  claim identical(@old_images(), old @old_images())
    and identical(@outcome.statuses, old @outcome.statuses)
  claim every name: Text {
    if (old self).version_of(name) is some(digest) { @version_of(name) == digest }
  }

  claim every name in modules { result.has(name) }
  claim if is_sealed(@outcome.library) {
    every name, status in result { fits(name, status, @outcome) }
  }

  var judged = Map<Text, Status>(), pending = Pending()
  @add_pending(modules, edit pending)
  while pending.pop_first() is some(entry) {
    invariant identical(@old_images(), old @old_images())
      and identical(@outcome.statuses, old @outcome.statuses)
    invariant every name: Text {
      if (old self).version_of(name) is some(digest) { @version_of(name) == digest }
    }

    invariant pending.is_valid()
    invariant every name in modules { judged.has(name) or @is_pending(name, pending) }
    invariant if is_sealed(@outcome.library) {
      every name, status in judged { fits(name, status, @outcome) }
    }

    name = entry.value
    status = @outcome.library.judge(name)
    if status.current_version(@outcome.library.image_of(name)) is some(image) {
      make_current(edit @outcome.current, image)
      importers = @importers_to_judge(name)
      @add_pending(importers, edit pending)
    }

    judged[name] = status
  }

  judged
}

// Stores these statuses, and returns the modules that had different ones, in byte order.
fn record(edit statuses: Map<Text, Status>, judged: Map<Text, Status>) -> List<Text> {
  claim result.strictly_sorted((a, b) => a < b)
  claim every name: Text {
    statuses.has(name) == (old statuses).has(name)
      and statuses.get(name) == (judged.get(name) else (old statuses).get(name))
      and result.has(name) == (statuses.get(name) != (old statuses).get(name))
  }

  changed = judged.keys().filter(name => judged[name] != statuses[name]).sorted()
  for at, name in changed {
    invariant every other: Text {
      statuses.get(other)
        == if changed[..at].has(other) { judged.get(other) } else { (old statuses).get(other) }
    }

    statuses[name] = judged[name]
  }

  changed
}

fn make_current(edit current: Attachments, image: Frozen<Contents>) {
  _ = current.attach(image) catch e { panic("the current versions have to fit together, but {e}") }
}

// Which modules import each one. That goes by a module's new version, or else its old image.
type Importers { by_name: Map<Text, Set<Text>> = Map() }

fn Importers.of(self, module: Str) -> List<Text> { @by_name.get(module)?.keys() else [] }

fn Importers.add(edit self, image: Contents) {
  for needed in image.imports {
    _ = @by_name.get_or_insert(needed.name, Set()).add(image.name)
  }
}

fn Importers.remove(edit self, image: Contents) {
  for needed in image.imports { _ = @by_name[needed.name].swap_remove(image.name) }
}
