// Bringing a library up to date, at once or in steps.
part of layered_heap

// What an update says about an old module. It gets the first of these that applies.
pub type Verdict =
  // These imports have no current version.
  | waiting(imports: List<Text>)
  // Each import's current version is the one that it was sealed against.
  | unchanged
  // Some of its links into these imports can't be carried over.
  | recheck(imports: List<Text>)
  // This is its new image, with every link carried over.
  | relinked(image: Image)

// Works out what some new versions of modules mean for the rest of a library. It returns a verdict
// for each old module that wasn't replaced. Those, and the names in each, are in byte order.
//
// A module's current version is its new one, or else its unchanged or relinked image. Each new
// version has to have been sealed against the current versions of its imports.
pub fn update(library: [Image], new_versions: [Image]) -> Map<Text, Verdict> fails UpdateError {
  claim if succeeds {
    result.keys().strictly_sorted((a, b) => a < b) and every name: Text {
      result.has(name) == (has_module(library, name) and not has_module(new_versions, name))
    }
  }

  // Relinking changes no object, export or name, and `Image.load` will take the bytes back.
  claim if succeeds {
    every image in library {
      if result.get(image.name()) is some(:relinked(relinked)) and image.is_well_formed() {
        relinked.is_well_formed() and old_library.is_relinked(image.contents, relinked.contents)
      }
    }
  }

  // One session can hold all the current versions. By the claims on Attachments, each of those was
  // then sealed against the others.
  claim if succeeds {
    any full: Attachments {
      (every image in new_versions { full.version_of(image.name()) == image.digest() })
        and every image in library {
          (if result.get(image.name()) is some(:unchanged) {
            full.version_of(image.name()) == image.digest()
          })
            and if result.get(image.name()) is some(:relinked(relinked)) {
              full.version_of(relinked.name()) == relinked.digest()
            }
        }
    }
  }

  outcome = updating.update(contents_of(library), contents_of(new_versions))
  verdicts_of(outcome, outcome.statuses.keys())
}

// An update that stays open, so that it can take more new versions, one at a time.
pub type Update { progress: Progress }

// Opens an update. Its verdicts, or its refusal, are those that `update` gives.
pub fn Update.new(library: [Image], new_versions: [Image]) -> Update fails UpdateError {
  claim if succeeds {
    every image in new_versions { result.version_of(image.name()) == image.digest() }
  }

  claim if succeeds {
    every name: Text {
      (result.verdict_of(name) is not none)
        == (has_module(library, name) and not has_module(new_versions, name))
    }
  }

  claim if succeeds and every image in library { image.is_well_formed() } { result.is_sound() }

  Update { progress: Progress(contents_of(library), contents_of(new_versions)) }
}

// Returns the verdict of each old module that hasn't been replaced so far, in byte order.
pub fn Update.verdicts(self) -> Map<Text, Verdict> {
  claim result.keys().strictly_sorted((a, b) => a < b)
  claim every name: Text { result.get(name) == @verdict_of(name) }

  verdicts_of(@progress.outcome, @progress.outcome.statuses.keys().sorted())
}

// Makes this image its module's current version, whether that's an old module or a wholly new one.
// It returns the other modules' verdicts that this changed, in byte order. A module that was
// waiting and still is isn't among them, but `verdicts` says what it's waiting for now.
//
// It fails with `not_current`, and changes nothing, if the image wasn't sealed against the current
// versions of its imports, or if an earlier new version depends on the one that it would replace.
pub fn Update.hand_in(edit self, image: Image) -> Map<Text, Verdict> fails UpdateError {
  claim if fails { identical(self, old self) }
  claim if succeeds {
    (every needed in image.contents.imports { (old self).version_of(needed.name) == needed.digest })
      and @version_of(image.name()) == image.digest()
      and @verdict_of(image.name()) is none
  }

  // A caller who only looks at what the steps return just misses what a module is still waiting
  // for.
  claim if succeeds {
    result.keys().strictly_sorted((a, b) => a < b) and every name: Text {
      (before, after) = ((old self).verdict_of(name), @verdict_of(name))
      is_still_waiting = before is some(:waiting(_)) and after is some(:waiting(_))
      result.get(name) == if after == before or is_still_waiting { none } else { after }
    }
  }

  // No other module gains or loses a verdict, and no other new version stops being current.
  claim every name: Text {
    name == image.name() or (@verdict_of(name) is none) == ((old self).verdict_of(name) is none)
  }

  claim every name: Text {
    if name != image.name()
        and @verdict_of(name) is none
        and (old self).version_of(name) is some(digest) {
      @version_of(name) == digest
    }
  }

  claim if (old self).is_sound() { @is_sound() }

  changed = @progress.hand_in(image.contents)
  verdicts_of(@progress.outcome, changed)
}

fn verdicts_of(outcome: Outcome, modules: [Text]) -> Map<Text, Verdict> {
  proved require modules.strictly_sorted((a, b) => a < b)
  claim result.keys() == modules
    and every name, verdict in result { identical(verdict_in(outcome, name), some(verdict)) }

  var verdicts = Map<Text, Verdict>()
  for at, name in modules {
    invariant verdicts.keys() == modules[..at]

    verdicts[name] = match outcome.statuses[name] {
      :waiting => :waiting(outcome.awaited_by(outcome.library.image_of(name)))
      :unchanged => :unchanged
      :recheck(imports) => :recheck(imports)
      :relinked(contents) => :relinked(Image { contents })
    }
  }

  verdicts
}

fn contents_of(images: [Image]) -> List<Frozen<Contents>> {
  claim every name: Text {
    updating.has_module(result, name) == has_module(images, name)
  }

  claim result.size == images.size
    and every at, image in images { identical(result[at], image.contents) }

  images.map(image => image.contents)
}
