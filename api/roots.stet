// Roots, and the collections that keep what they reach.
part of layered_heap

// A heap that's smaller than this isn't worth collecting.
const first_collection_size = 4 << 20

// Keeps a value alive until it's passed to `release`. If it's dropped instead, the value stays.
pub unique type Root {
  // This is the session's id plus an index, so that a long list of roots takes little of the cache.
  key: Int,
}

// What one collection did. The numbers are of the working heap, and `detached` has images' names.
pub data Collection {
  objects_kept: Size,
  bytes_kept: Size,
  bytes_freed: Size,
  detached: List<Text>,
}

pub fn Session.root(edit self, value: Value) -> Root {
  claim (old self).is_live(value)
  claim if (old self).is_sound() and (old self).gave(value) {
    @is_sound() and @held_by(result) == value.word and (old self).held_by(result) is none
  }

  claim @keeps_other_roots(old self, result)

  @check_live(value)
  Root { key: @id + @collector.add_root(value.word) }
}

// Returns a fresh reference to what the root holds.
pub fn Session.get(self, root: Root) -> Value {
  claim @owns(root)
  claim if @is_sound() and @held_by(root) is some(word) {
    result.word == word and @gave(result) and @is_live(result)
  }

  word = @collector.root(@index_of(root))

  // A new term is likely to be in the cache already.
  if word.is_working() and word.address() < @space.survivors_end {
    @space.prefetch_term(word.address())
  }

  @value_of(word)
}

pub fn Session.set(edit self, root: Root, value: Value) {
  claim (old self).is_live(value)
  claim @owns(root) and @keeps_other_roots(old self, root)
  claim if (old self).is_sound()
      and (old self).gave(value)
      and (old self).held_by(root) is not none {
    @is_sound() and @held_by(root) == value.word
  }

  @check_live(value)
  @collector.set_root(@index_of(root), value.word)
}

pub fn Session.release(edit self, take root: Root) {
  claim @owns(root) and @keeps_other_roots(old self, root)
  claim if (old self).is_sound() and (old self).held_by(root) is not none { @is_sound() }
  claim @held_by(root) is none

  @collector.release_root(@index_of(root))
}

// Returns the number of bytes in the working heap, garbage included.
pub fn Session.working_bytes(self) -> Size { @space.size() }

// Says whether the working heap has grown enough to be worth collecting. If you collect only then,
// collecting costs a constant amount for each byte allocated.
pub fn Session.is_collection_due(self) -> Bool { @space.size() >= @next_collection_size }

// Frees the working objects that no root reaches, and detaches the images that nothing needs. An
// image is needed if a Module holds it, if a root or a surviving working object points into it, or
// if an image that's needed imports it. No sealed object is visited.
pub fn Session.collect(edit self) -> ignorable Collection {
  // Whichever fields are followed from a root, they lead to the same kinds, bytes, integers and
  // sealed objects as before. Two paths meet if they did before, and only then.
  claim if (old self).is_sound() {
    every root: Root {
      if (old self).held_by(root) is some(before) {
        @held_by(root) is some(after) and @collector.last_trace().becomes(before, after)
      }
    }
  }

  claim if (old self).is_sound() {
    @collector.last_trace().is_whole(old @space.objects, @space.objects)
  }

  claim every root: Root {
    (@held_by(root) is none) == ((old self).held_by(root) is none)
  }

  // The working objects may have moved, so every reference to one expires.
  claim every value: Value {
    if value.word.is_working() and (old self).is_live(value) { @has_expired(value) }
  }

  // All the rest is freed, and an image only counts as pointed into if it really is.
  claim if (old self).is_sound() {
    layout.has_no_garbage(@space.objects, @collector.last_trace().slots, @collector.words())
      and every slot: u32 {
        @collector.last_trace().slots.has(slot) == (@collector.is_pointed_into().get(slot) == true)
      }
  }

  // An image that a root or a survivor points into stays.
  claim if (old self).is_sound() {
    every slot in @collector.last_trace().slots {
      identical(@attached.in_slot(slot), (old @attached).in_slot(slot))
    }
  }

  claim (old @attached).keeps_all_of(@attached)
  claim every slot: u32 {
    if (old @attached).in_slot(slot) is not none {
      (@attached.in_slot(slot) is not none)
        == @attached.is_needed(slot, @collector.is_pointed_into())
    }
  }

  size_before = @space.size()
  objects_kept = @collector.collect(edit @space, @attached.slot_count())
  detached = @attached.detach_unneeded(@collector.is_pointed_into())
  bytes_kept = @space.size()
  @era += 1

  // Each collection also looks at every root and every slot, so the next waits for those too.
  overhead = 8 * (@collector.root_count() + @attached.slot_count())
  @next_collection_size = max(2 * bytes_kept + overhead, first_collection_size)
  if @space.trim_if_oversized(@next_collection_size) { @collector.trim() }
  Collection { objects_kept, bytes_kept, bytes_freed: size_before - bytes_kept, detached }
}

inline fn Session.index_of(self, root: Root) -> Size {
  index = root.key - @id
  if not 0 <= index < @collector.root_count() { panic("this root is another session's") }
  index
}
