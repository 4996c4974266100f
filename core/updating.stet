// Brings a library up to date. It goes through the old modules, each after its imports, and works
// out what has become of each one's objects.
//
// That order suits the new versions too, whatever they import. An old object only points into the
// old imports, so a new one that points anywhere else can't be its match.
import ./attachments { AttachError, Attachments }
import ./contents { Contents }
import ./dependencies
import ./old_library { OldLibrary, Status, is_relinked }

pub type UpdateError =
  | named_twice(module: Text)
  | broken_import(module: Text, needed_by: Text)
  | not_current(module: Text, needed_by: Text)

pub UpdateError is Shown {
  fn text(self) -> Text {
    match self {
      :named_twice(module) => "a list of images has {module} twice"
      :broken_import(module, needed_by) => {
        "the old library lacks the version of {module} that {needed_by} was sealed against"
      }
      :not_current(module, needed_by) => {
        "the new {needed_by} wasn't sealed against the current version of {module}"
      }
    }
  }
}

type ImagesByName = Map<Text, Frozen<Contents>>

// All that an update has worked out.
pub data Outcome {
  library: OldLibrary,
  // Each old module that has no new version has one of these.
  statuses: Map<Text, Status>,
  // The current version of each module, old or wholly new.
  current: Attachments,
}

// Returns an old module's imports that have no current version, in byte order.
pub fn Outcome.awaited_by(self, old_image: Contents) -> List<Text> {
  var absent = List<Text>()
  for imported in old_image.imports {
    if @current.slot_of(imported.name) is none { absent.push(imported.name) }
  }

  absent.sort()
  absent
}

// The statuses are in byte order of their names.
pub fn update(old_images: [Frozen<Contents>], new_images: [Frozen<Contents>]) -> Outcome
    fails UpdateError {
  claim if succeeds {
    result.statuses.keys().strictly_sorted((a, b) => a < b) and every name: Text {
      result.statuses.has(name)
        == (has_module(old_images, name) and not has_module(new_images, name))
    }
  }

  claim if succeeds {
    every image in old_images {
      if result.statuses.get(image.name) is some(:relinked(relinked)) {
        is_relinked(image, relinked)
      }
    }
  }

  claim if succeeds {
    (every image in new_images { result.current.version_of(image.name) == image.digest })
      and every image in old_images {
        if result.statuses.get(image.name)?.current_version(image) is some(version) {
          result.current.version_of(version.name) == version.digest
        }
      }
  }

  claim if succeeds {
    (every image in old_images { identical(result.library.get(image.name), some(image)) })
      and every name: Text {
        (result.library.get(name) is not none) == has_module(old_images, name)
      }
  }

  (old_versions, new_versions) = (by_name(old_images), by_name(new_images))
  images = attach_together(old_versions) catch e {
    (module, needed_by) = modules_in(e)
    fail :broken_import(module, needed_by)
  }

  var library = OldLibrary(images)
  judged = judge_all(edit library, new_versions)
  var statuses = Map<Text, Status>(), current = copy new_versions
  names = old_versions.keys().filter(name => not new_versions.has(name))
  prove names.strictly_sorted((a, b) => a < b)
  prove every name: Text {
    names.has(name) == (old_versions.has(name) and not new_versions.has(name))
  }

  for at, name in names {
    invariant statuses.keys() == names[..at]
    invariant every done, image in new_versions { identical(current.get(done), some(image)) }
    invariant every done, image in old_versions {
      if statuses.get(done)?.current_version(image) is some(version) {
        identical(current.get(done), some(version))
      }
    }

    statuses[name] = judged[name]
    if judged[name].current_version(old_versions[name]) is some(version) { current[name] = version }
  }

  // Only a new version can be refused here, since the others were made to fit.
  full = attach_together(current) catch e {
    (module, needed_by) = modules_in(e)
    fail :not_current(module, needed_by)
  }

  prove every image in old_images {
    if statuses.get(image.name)?.current_version(image) is some(version) {
      full.version_of(version.name) == version.digest
    }
  }

  Outcome { library, statuses, current: full }
}

pub spec fn has_module(images: [Frozen<Contents>], name: Str) -> Bool {
  any image in images { image.name == name }
}

spec fn are_relinked(library: OldLibrary, statuses: Map<Text, Status>) -> Bool {
  every name, status in statuses {
    if status is :relinked(after) {
      library.get(name) is some(before) and is_relinked(before, after)
    }
  }
}

spec fn is_by_name(images: ImagesByName) -> Bool {
  every name, image in images { image.name == name }
}

// The names are in byte order, so that nothing afterward depends on the list's.
fn by_name(images: [Frozen<Contents>]) -> ImagesByName fails UpdateError {
  claim if succeeds {
    result.keys().strictly_sorted((a, b) => a < b)
      and (every image in images { identical(result.get(image.name), some(image)) })
      and is_by_name(result)
      and every name: Text { result.has(name) == has_module(images, name) }
  }

  var named = ImagesByName()
  sorted = images.sorted_by(image => image.name)
  for at, image in sorted {
    invariant named.keys() == sorted[..at].map(it => it.name)
    invariant every done in sorted[..at] { identical(named.get(done.name), some(done)) }

    if named.has(image.name) { fail :named_twice(image.name) }
    named[image.name] = image
  }

  named
}

// Attaches each image after its imports. It fails if one of those is missing or has changed.
fn attach_together(images: ImagesByName) -> Attachments fails AttachError {
  claim if succeeds {
    every _, image in images { result.version_of(image.name) == image.digest }
  }

  claim if succeeds and is_by_name(images) {
    every name: Text { identical(result.image_named(name), images.get(name)) }
  }

  var attached = Attachments()
  for _, image in images {
    invariant if is_by_name(images) {
      every name: Text {
        attached.image_named(name) is none
          or identical(attached.image_named(name), images.get(name))
      }
    }

    absent = dependencies.absent_imports(attached, image, name => images.get(name))
    dependencies.attach_all(edit attached, absent)
    _ = attached.attach(image)
  }

  attached
}

// Replaces or judges each old module. The statuses come in that order, each after its imports'.
fn judge_all(edit library: OldLibrary, new_versions: ImagesByName) -> Map<Text, Status>
    fails UpdateError {
  claim identical(library.images, old library.images)
  claim if succeeds { are_relinked(library, result) }

  var statuses = Map<Text, Status>()
  for slot in library.images.used_slots() {
    before = library.images.at(slot).contents
    if new_versions.get(before.name) is some(after) {
      library.replace(after)
    } else {
      statuses[before.name] = library.judge(before.name)
    }
  }

  statuses
}

fn modules_in(error: AttachError) -> (Text, Text) {
  match error {
    :missing(module, needed_by) | :changed(module, needed_by) => (module, needed_by)
    :name_taken(_) => panic("a library has one version of each module")
  }
}
