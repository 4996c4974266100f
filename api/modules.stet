// Attaching images to a session, and finding their exports.
part of layered_heap

// Keeps an image attached until it's passed to `close`. If it's dropped instead, the image stays.
pub unique type Module { slot: u32, session_id: Int }

// Makes an image's exports available. Its imports have to be attached already, exactly as they were
// when it was sealed. The time that this takes depends only on how many imports it has.
pub fn Session.attach(edit self, image: Image) -> Module fails AttachError {
  claim succeeds == (old @attached).can_attach(image.contents)
  claim if fails { identical(self, old self) } else { @version_of(image.name()) == image.digest() }
  claim if succeeds { @holds_one_more(old self, result, image) }

  Module { slot: @attached.attach(image.contents), session_id: @id }
}

// Attaches an image, along with all that it depends on. It calls `find` once with the name of each
// of those that isn't attached yet. If any is missing or has changed, it attaches nothing.
//
// An attached version is used ahead of any that `find` has, even once it's closed.
pub fn Session.attach_with_imports<E>(
  edit self,
  image: Image,
  find: fn(Str) -> Image? fails E,
) -> Module fails E | AttachError {
  claim if fails { identical(self, old self) } else { @holds_one_more(old self, result, image) }

  // By the claims on Attachments, the imports' own imports are then right too.
  claim if succeeds {
    @version_of(image.name()) == image.digest()
      and every needed in image.contents.imports { @version_of(needed.name) == needed.digest }
  }

  // It succeeds if the images that are attached and those that `find` has could all be in a
  // session.
  claim every full: Attachments {
    if full.has_image(image.contents) and every name: Text {
      if full.named(name) is some(known) {
        if (old self).version_of(name) is some(digest) {
          digest == known.contents.digest
        } else {
          find(name) returns some(found) and identical(found.contents, known.contents)
        }
      }
    } {
      succeeds
    }
  }

  absent = dependencies.absent_imports(@attached, image.contents, name => (try find(name)).contents)
  dependencies.attach_all(edit @attached, absent)
  @attach(image)
}

// Gives up a hold on an image. The next collection detaches it, unless something else needs it.
pub fn Session.close(edit self, take module: Module) {
  claim module.session_id == @id
  claim every slot: u32 {
    @attached.holds_on(slot)
      == (old @attached).holds_on(slot) - if slot == module.slot { 1 } else { 0 }
  }

  @attached.let_go(@slot_of(module))
}

// Returns the names of the attached images, in byte order.
pub fn Session.attached_names(self) -> List<Text> { @attached.names() }

// Returns the digest of the attached image that has this name.
pub fn Session.version_of(self, name: Str) -> [u8; 32]? { @attached.version_of(name) }

// Finds an export, by a binary search.
pub fn Session.lookup(self, module: Module, name: Str) -> Value? {
  claim module.session_id == @id
  claim if result is some(value) { not value.word.is_working() and @is_live(value) }
  claim every exports: List<NamedTerm> {
    if @attached.in_slot(module.slot) is some(home) and home.contents.has_exports(exports) {
      if result is some(value) {
        any entry in exports { entry.name == name and @reads_as(value, entry.term) }
      } else {
        every entry in exports { entry.name != name }
      }
    }
  }

  slot = @slot_of(module)
  image = @attached.at(slot)
  @value_of(image.resolve(slot, try image.contents.find_export(name)))
}

// Checks every object and link of every attached image. Call it before you read images whose maker
// you don't trust, since anyone can put a correct digest on nonsense, and reading that may panic.
pub fn Session.audit(self) fails Malformed { audit.audit(@attached) }

inline fn Session.slot_of(self, module: Module) -> u32 {
  if module.session_id != @id { panic("this module is another session's") }
  module.slot
}
