// The words that the claims on updates use. Nothing here is compiled.
part of layered_heap

spec fn has_module(images: [Image], name: Str) -> Bool {
  any image in images { image.name() == name }
}

spec fn verdict_in(outcome: Outcome, name: Str) -> Verdict? {
  match try outcome.statuses.get(name) {
    :waiting => :waiting(outcome.awaited_by(try outcome.library.get(name)))
    :unchanged => :unchanged
    :recheck(imports) => :recheck(imports)
    :relinked(contents) => :relinked(Image { contents })
  }
}

spec fn Update.verdict_of(self, name: Str) -> Verdict? { verdict_in(@progress.outcome, name) }

// Returns the digest of a module's current version. Those are all kept in one Attachments, so by
// its claims, each was sealed against the others.
spec fn Update.version_of(self, name: Str) -> [u8; 32]? { @progress.version_of(name) }

// If a module is unchanged or relinked, `version_of` gives that very image's digest. A relinked one
// has the old image's name, objects and exports.
spec fn Update.is_sound(self) -> Bool { @progress.is_sound() }
