// A garbage-collected heap whose finished parts are sealed into read-only images.
//
// This file has Session, and the types that callers get from core/. Each part in api/ has the calls
// for one job.

pub module

part api/values, api/objects, api/roots, api/images, api/modules, api/updates
part proofs/sessions, proofs/updates

import splitmix
import ./core/attachments { Attachment, Attachments }
import ./core/audit
import ./core/collector { Collector }
import ./core/contents { Contents }
import ./core/dependencies
import ./core/format { Field, Import }
import ./core/old_library
import ./core/proofs/layout { Object }
import ./core/proofs/parts { NamedTerm }
import ./core/proofs/terms { Term, World }
import ./core/sealing { NamedWord }
import ./core/space { Space }
import ./core/stepping { Progress }
import ./core/updating { Outcome }
import ./core/word { Address, Word }
import ./core/writer

// An integer that a field can hold directly, from -2^30 to 2^30 - 1. Keep larger ones in bytes.
pub type Small = word.Small

pub type LoadError = contents.LoadError
pub type AttachError = attachments.AttachError
pub type Malformed = audit.Malformed
pub type UpdateError = updating.UpdateError

// A working heap, and the images that are attached to it.
//
// Each object has a kind, which is yours to define, some fields and some bytes.
//
// It can't be copied, since the copy would take the original's references for its own.
pub unique type Session {
  // Eras, serial numbers and roots' keys count up from this. Two sessions' ids are far apart, so
  // the test that a reference hasn't expired, or that a root exists, also tells whose it is.
  id: Int,
  space: Space = Space(),
  attached: Attachments,
  collector: Collector = Collector(),
  // This counts the collections. A reference to a working object has the era that it was made in.
  // One to a sealed object has its attachment's serial number instead.
  era: Int,
  next_collection_size: Size = first_collection_size,
}
  // What's claimed about working objects is for a sound session. A new one is sound, and each call
  // keeps it so if it's given values and roots that came from that session.
  claim every pub method except [allocate, set_field, root, set, release] {
    if (old self).is_sound() { @is_sound() }
  }
  claim every pub method except [allocate, set_field, collect] { identical(@space, old @space) }
  claim every pub method except [root, set, release, collect] {
    every root: Root { @held_by(root) == (old self).held_by(root) }
  }
  claim every pub method {
    every value: Value {
      if (old self).gave(value) { @gave(value) }
    }
  }
  // Only a collection ends a reference, and one that has ended never comes to mean another object.
  claim every pub method except [collect] {
    every value: Value {
      if (old self).is_live(value) { @is_live(value) }
    }
  }
  claim every pub method {
    every value: Value {
      (if (old self).is_live(value) { @is_live(value) or @has_expired(value) })
        and if (old self).has_expired(value) { @has_expired(value) }
    }
  }
  // No call replaces an attached image, and only a collection detaches one.
  claim every pub method except [collect] { @attached.keeps_all_of(old @attached) }
  // A hold on an image is only taken by making a Module, and only given up by closing one.
  claim every pub method except [attach, attach_with_imports, close] {
    every slot: u32 { @attached.holds_on(slot) == (old @attached).holds_on(slot) }
  }

// The random number only tells this session from others, and affects no answer.
pub fn Session.new() -> Session uses Random.below {
  Session.numbered(Random.below(Int.max_value()))
}

// This is like `new`, for code that can't use Random, such as a parallel loop. Sessions that you
// give the same number can't tell their references, roots and modules apart.
pub fn Session.numbered(number: Int) -> Session {
  claim result.is_sound()

  id = Int(splitmix.mix(u64.wrap(number)) >> 2)
  Session { id, attached: Attachments(id), era: id }
}
