// The roots, and a copying collector that doesn't trace again what it knows to be still alive.
//
// The survivors lie at the bottom of the heap, in tiers. A tier holds exactly what some roots reach
// beyond the tiers below, so it never points upward. Until one of those roots or objects changes,
// or one in a lower tier does, all of it is alive, and a collection can leave it where it is. So
// unlike a generational collector's, every collection frees all of the garbage.
import ./space { Space }
import ./survivors { Survivors }
import ./word { Address, Word }

// These are totals for a tier and all those below it.
type Tier { bytes: Size = 0, objects: Size = 0, roots: Size = 0, slots: Size = 0 }

// A root is idle if it has held the same integer since the last collection.
type Standing = idle | changed | traced(tier: Size)

type Entry { word: Word, standing: Standing }

pub type Collector {
  roots: List<Entry> = [],
  vacant: List<Size> = [],
  // The roots that have changed since the last collection.
  changed: List<Size> = [],
  // The roots of each tier in turn, as the last collection left them.
  traced: List<Size> = [],
  // A tier is dropped from here as soon as it may hold garbage, or point upward.
  tiers: List<Tier> = [],
  survivors: Survivors = Survivors(),
}

pub fn Collector.new() -> Collector { Collector {} }

pub fn Collector.add_root(edit self, word: Word) -> Size {
  index = @vacant.pop() else {
    @roots.push(Entry { word, standing: :idle })
    @roots.size - 1
  }

  @set_root(index, word)
  index
}

// This counts the vacant ones too.
pub fn Collector.root_count(self) -> Size { @roots.size }

pub fn Collector.root(self, index: Size) -> Word { @roots[index].word }

pub fn Collector.set_root(edit self, index: Size, word: Word) {
  previous = replace(edit @roots[index], Entry { word, standing: :changed })
  if previous.standing is :traced(tier) { @tiers.truncate(tier) }
  if previous.standing is not :changed { @changed.push(index) }
}

pub fn Collector.release_root(edit self, index: Size) {
  @set_root(index, Word.of_int(0))
  @vacant.push(index)
}

// This has to be called whenever a field is changed.
pub fn Collector.note_change(edit self, address: Address) {
  while @tiers.last() is some(tier) and address < tier.bytes { @tiers.pop() }
}

// Says for each slot whether a root or a survivor of the last collection points into its image.
pub fn Collector.is_pointed_into(self) -> [Bool] { @survivors.is_pointed_into }

// Frees all that the roots don't reach, and returns the number of objects that are left. It isn't
// given the images, so it couldn't trace one.
pub fn Collector.collect(edit self, edit space: Space, slot_count: Size) -> Size {
  intact = copy @tiers.last() else Tier {}
  @survivors.begin(intact.bytes, intact.objects, intact.slots, slot_count, space)

  // The roots that haven't changed go below the others, so that one which changes all the time ends
  // up in the top tier, and doesn't disturb the rest.
  var unchanged = @traced.split_off(intact.roots), changed = @changed.take()
  unchanged.retain(index => @roots[index].standing is not :changed)
  @add_tier(edit space, unchanged)
  @add_tier(edit space, changed)

  space.replace_from(intact.bytes, @survivors.copies())
  @survivors.object_count
}

fn Collector.add_tier(edit self, edit space: Space, indexes: [Size]) {
  first = @traced.size
  for at, index in indexes {
    if indexes.get(at + 8) is some(later) { @roots.prefetch(later) }
    edit root = @roots[index]
    if root.word.is_int() {
      root.standing = :idle
      continue
    }

    root = Entry { word: @survivors.keep(edit space, root.word), standing: :traced(@tiers.size) }
    @traced.push(index)
  }

  if @traced.size == first { return }
  @tiers.push(Tier {
    bytes: @survivors.end(),
    objects: @survivors.object_count,
    roots: @traced.size,
    slots: @survivors.slots.size,
  })
}

// Gives back the memory that's only used during a collection.
pub fn Collector.trim(edit self) { @survivors.trim() }
