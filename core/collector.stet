// The roots, and a copying collector that doesn't trace again what it knows to be still alive.
//
// The survivors lie at the bottom of the heap, in tiers. A tier holds exactly what some roots reach
// beyond the tiers below, so it never points upward. Until one of those roots or objects changes,
// or one in a lower tier does, all of it is alive, and a collection can leave it where it is. So
// unlike a generational collector's, every collection frees all of the garbage.
import ./proofs/layout { Object }
import ./proofs/tracing
import ./space { Space }
import ./survivors { Survivors }
import ./word { Address, Word }

// These are totals for a tier and all those below it.
type Tier { bytes: Size = 0, objects: Size = 0, roots: Size = 0, slots: Size = 0 }

// A root is idle if it has held the same integer since the last collection.
type Standing = idle | changed | traced(tier: Size)

type Entry { word: Word, standing: Standing }

pub type Collector {
  roots: List<Entry> = [],
  vacant: List<Size> = [],
  // The roots that have changed since the last collection.
  changed: List<Size> = [],
  // The roots of each tier in turn, as the last collection left them.
  traced: List<Size> = [],
  // A tier is dropped from here as soon as it may hold garbage, or point upward.
  tiers: List<Tier> = [],
  survivors: Survivors = Survivors(),
}

// All that a collection takes for granted, when the heap has these objects.
pub spec fn Collector.is_sound(self, objects: [Object?]) -> Bool {
  @has_sound_tiers(objects)
    and are_distinct(@changed, @roots.size)
    and are_distinct(@vacant, @roots.size)
    and (every index in @vacant { @roots[index].word.is_int() })
    and (every index in @changed { @roots[index].standing is :changed })
    and every index, root in @roots {
      layout.has_target(objects, root.word) and match root.standing {
        :idle => root.word.is_int()
        :changed => @changed.has(index)
        :traced(_) => @traced.has(index)
      }
    }
}

spec fn Collector.has_sound_tiers(self, objects: [Object?]) -> Bool {
  are_distinct(@traced, @roots.size) and every number, tier in @tiers {
    is_closed_tier(tier, objects, @survivors.slots)
      and tier.roots <= @traced.size
      and layout.has_no_garbage(
        objects[..tier.bytes],
        @survivors.slots[..tier.slots],
        @words_at(@traced[..tier.roots]),
      )
      and (every lower in 0..number { is_below(@tiers[lower], tier) })
      and every at in 0..tier.roots {
        keeps_root(tier, number, @roots[@traced[at]], objects, @survivors.slots)
      }
  }
}

// A tier never points upward, or into an image that isn't noted for it.
spec fn is_closed_tier(tier: Tier, objects: [Object?], slots: [u32]) -> Bool {
  tier.bytes <= objects.size
    and tier.slots <= slots.size
    and layout.is_self_contained(objects[..tier.bytes], slots[..tier.slots])
}

// Nor does one of its roots, and a change to that root would drop the tier.
spec fn keeps_root(tier: Tier, number: Int, root: Entry, objects: [Object?], slots: [u32]) -> Bool {
  root.standing is :traced(own)
    and own <= number
    and tier.bytes <= objects.size
    and tier.slots <= slots.size
    and layout.covers(objects[..tier.bytes], slots[..tier.slots], root.word)
}

spec fn is_below(lower: Tier, upper: Tier) -> Bool {
  lower.bytes <= upper.bytes and lower.roots <= upper.roots and lower.slots <= upper.slots
}

spec fn are_distinct(indexes: [Size], limit: Int) -> Bool {
  every at, index in indexes {
    index < limit and every earlier in 0..at { indexes[earlier] != index }
  }
}

// What each root holds, vacant or not.
pub spec fn Collector.words(self) -> [Word] { @roots.map(root => root.word) }

spec fn Collector.words_at(self, indexes: [Size]) -> [Word] {
  indexes.map(index => if @roots.get(index) is some(root) { root.word } else { Word { bits: 1 } })
}

pub spec fn Collector.is_in_use(self, index: Size) -> Bool {
  index < @roots.size and not @vacant.has(index)
}

// What the last collection did.
pub spec fn Collector.last_trace(self) -> tracing.Trace { @survivors.trace }

pub fn Collector.new() -> Collector {
  claim result.is_sound([])

  Collector {}
}

pub fn Collector.add_root(edit self, word: Word) -> Size {
  claim every objects: List<Object?> {
    if (old self).is_sound(objects) and layout.has_target(objects, word) { @is_sound(objects) }
  }

  claim if are_distinct(old @vacant, old @roots.size) {
    @is_in_use(result) and not (old self).is_in_use(result)
  }

  claim @words().get(result) == word
  claim every other: Size {
    if (old self).is_in_use(other) {
      @is_in_use(other) and @words()[other] == (old self).words()[other]
    }
  }

  index = @vacant.pop() else {
    @roots.push(Entry { word: Word.of_int(0), standing: :idle })
    @roots.size - 1
  }

  @set_root(index, word)
  index
}

// This counts the vacant ones too.
pub fn Collector.root_count(self) -> Size { @roots.size }

pub fn Collector.root(self, index: Size) -> Word { @roots[index].word }

pub fn Collector.set_root(edit self, index: Size, word: Word) {
  claim index < old @roots.size
    and @words() == (old self).words().with_item_at(index, word)
    and @vacant == old @vacant
  claim every objects: List<Object?> {
    if (old self).is_sound(objects)
        and layout.has_target(objects, word)
        and (word.is_int() or not @vacant.has(index)) {
      @is_sound(objects)
    }
  }

  previous = replace(edit @roots[index], Entry { word, standing: :changed })
  if previous.standing is :traced(tier) { @tiers.truncate(tier) }
  if previous.standing is not :changed { @changed.push(index) }
}

pub fn Collector.release_root(edit self, index: Size) {
  claim not @is_in_use(index)
  claim every objects: List<Object?> {
    if (old self).is_sound(objects) and (old self).is_in_use(index) { @is_sound(objects) }
  }

  claim every other: Size {
    if other != index and (old self).is_in_use(other) {
      @is_in_use(other) and @words()[other] == (old self).words()[other]
    }
  }

  @set_root(index, Word.of_int(0))
  @vacant.push(index)
}

// This has to be called whenever a field is changed.
pub fn Collector.note_change(edit self, address: Address) {
  claim identical(self, Collector { ..old self, tiers: @tiers }) and @tiers.is_prefix_of(old @tiers)
  claim @tiers.last() is none or (@tiers.last() is some(top) and top.bytes <= address)

  while @tiers.last() is some(tier) and address < tier.bytes { @tiers.pop() }
}

// Says for each slot whether a root or a survivor of the last collection points into its image.
pub fn Collector.is_pointed_into(self) -> [Bool] { @survivors.is_pointed_into }

// Frees all that the roots don't reach, and returns the number of objects that are left. It isn't
// given the images, so it couldn't trace one.
pub fn Collector.collect(edit self, edit space: Space, slot_count: Size) -> Size {
  spec is_proper = (old space).is_sound()
    and layout.is_closed(old space.objects)
    and (old self).is_sound(old space.objects)
  claim @vacant == old @vacant and @roots.size == old @roots.size
  claim if is_proper {
    space.is_sound()
      and @is_sound(space.objects)
      and @last_trace().is_whole(old space.objects, space.objects)
      and layout.has_no_garbage(space.objects, @last_trace().slots, @words())
      and (every slot: u32 {
        @last_trace().slots.has(slot) == (@is_pointed_into().get(slot) == true)
      })
      and every index, word in (old self).words() { @last_trace().becomes(word, @words()[index]) }
  }

  intact = copy @tiers.last() else Tier {}
  @survivors.begin(intact.bytes, intact.objects, intact.slots, slot_count, space)

  // The roots that haven't changed go below the others, so that one which changes all the time ends
  // up in the top tier, and doesn't disturb the rest.
  var unchanged = @traced.split_off(intact.roots), changed = @changed.take()
  unchanged.retain(index => @roots[index].standing is not :changed)
  prove if is_proper { @is_midway(space, @words(), unchanged + changed) }
  @add_tier(edit space, unchanged, proof_only((old self).words()), proof_only(changed))
  @add_tier(edit space, changed, proof_only((old self).words()), proof_only([]))

  proof if is_proper { @survivors.trace.keeps_enough() }
  proof if is_proper {
    layout.more_roots(@survivors.trace.kept(), @survivors.slots, @words_at(@traced), @words())
  }

  @survivors.finish(edit space)
  @survivors.object_count
}

// A collection is under way. The roots held `words`, and those in `waiting` still do.
spec fn Collector.is_midway(self, space: Space, words: [Word], waiting: [Size]) -> Bool {
  trace = @survivors.trace
  @survivors.is_between_roots(space.memory)
    and trace.heap == space.objects
    and 0 <= trace.start <= trace.heap.size
    and layout.is_self_contained(trace.heap[..trace.start], trace.slots)
    and @has_sound_tiers(trace.kept())
    and layout.has_no_garbage(trace.kept(), trace.slots, @words_at(@traced))
    and @changed.is_empty()
    and words.size == @roots.size
    and are_distinct(waiting, @roots.size)
    and every index, root in @roots {
      layout.has_target(trace.heap, words[index])
        and if waiting.has(index) {
          root.word == words[index] and not @traced.has(index)
        } else {
          trace.becomes(words[index], root.word) and match root.standing {
            :idle => root.word.is_int()
            :changed => false
            :traced(tier) => tier <= @tiers.size and @traced.has(index)
          }
        }
    }
    and every index in @traced { @roots[index].standing is :traced(_) }
}

fn Collector.add_tier(
  edit self,
  edit space: Space,
  indexes: [Size],
  words: ProofOnly<List<Word>>,
  later: ProofOnly<List<Size>>,
) {
  spec is_proper = (old self).is_midway(old space, words, indexes + later)
  claim @vacant == old @vacant
    and @roots.size == old @roots.size
    and space.objects == old space.objects
  claim if is_proper { @is_midway(space, words, later) }

  first = @traced.size
  for at, index in indexes {
    invariant if is_proper { @is_midway(space, words, indexes[at..] + later) }

    if indexes.get(at + 8) is some(ahead) { @roots.prefetch(ahead) }
    @keep_root(edit space, index, words, proof_only(indexes[at + 1..] + later))
  }

  if @traced.size == first { return }
  proof if is_proper { @survivors.trace.keeps_enough() }
  @tiers.push(Tier {
    bytes: @survivors.end(),
    objects: @survivors.object_count,
    roots: @traced.size,
    slots: @survivors.slots.size,
  })
}

inline fn Collector.keep_root(
  edit self,
  edit space: Space,
  index: Size,
  _words: ProofOnly<List<Word>>,
  _later: ProofOnly<List<Size>>,
) {
  claim @vacant == old @vacant
    and @roots.size == old @roots.size
    and space.objects == old space.objects
  spec is_proper = (old self).is_midway(old space, _words, [index] + _later)
  claim if is_proper { @is_midway(space, _words, _later) }

  edit root = @roots[index]
  if root.word.is_int() {
    root.standing = :idle
    return
  }

  root = Entry { word: @survivors.keep(edit space, root.word), standing: :traced(@tiers.size) }
  @traced.push(index)
  proof if is_proper {
    @survivors.trace.keeps_no_garbage(
      old @survivors.trace,
      (old self).words_at(old @traced),
      @roots[index].word,
    )
  }
}

// Gives back the memory that's only used during a collection.
pub fn Collector.trim(edit self) { @survivors.trim() }
