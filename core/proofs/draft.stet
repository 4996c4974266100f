// What holds while a draft is written, if its roots reach no cycle. Nothing here is compiled.
part of draft

spec fn Draft.plain(self) -> Plain {
  Plain { items: @out.items, links: @world.links_for(@links.targets), fields: @fields }
}

// The draft is what the plain sealer makes of the terms so far, and each mark is right.
pub spec fn Draft.is_drafting(self, space: Space) -> Bool {
  @world.is_of(space)
    and @labels.is_empty()
    and @unconnected.is_empty()
    and @twins.is_index_of(@out)
    and @world.has_sources_for(@links.targets)
    and @plain().is_form_of(@pushed)
    and are_right(@marks, @open, @plain(), @world)
}

pub spec fn Draft.is_between_roots(self, space: Space) -> Bool {
  @is_drafting(space) and @open.is_empty() and @frames.is_empty()
}

// A mark says that its object is unseen, or is waiting, or else where its term is.
spec fn are_right(marks: Marks, open: [Int], plain: Plain, world: World) -> Bool {
  opaque

  layout.is_spaced(world.heap) and every address in 0..world.heap.size {
    if world.is_marked_node(address) { is_right(marks.of(address), address, open, plain, world) }
  }
}

spec fn is_right(mark: u32, address: Int, open: [Int], plain: Plain, world: World) -> Bool {
  mark == unseen
    or (mark == waiting and open.has(address))
    or (mark % 4 == 0 and plain.spells(Field { bits: mark }, world.term_at(address)))
}

// Writing more leaves the marks right.
proof fn Draft.keeps_marks(self, earlier: Draft) {
  require are_right(earlier.marks, earlier.open, earlier.plain(), earlier.world)
  require earlier.plain().items.is_prefix_of(@plain().items),
    earlier.plain().links.is_prefix_of(@plain().links)
  claim are_right(earlier.marks, earlier.open, @plain(), earlier.world)

  earlier.plain().all_still_spell(@plain())
}

// So does changing one.
proof fn Draft.changes_one_mark(self, earlier: Draft, address: Int) {
  require are_right(earlier.marks, earlier.open, @plain(), @world), @world.is_marked_node(address)
  require @marks.differs_only_at(earlier.marks, address),
    is_right(@marks.of(address), address, @open, @plain(), @world)
  require every other in earlier.open { other == address or @open.has(other) }
  claim are_right(@marks, @open, @plain(), @world)

  // This is why one mark for each 16 bytes is enough.
  prove every other in 0..@world.heap.size {
    if @world.is_marked_node(other) and other != address { other / 16 != address / 16 }
  }
}

proof fn Draft.has_no_repeats(self) {
  require @world.has_distinct_sources(),
    @world.has_sources_for(@links.targets),
    @twins.is_index_of(@out)
  claim @plain().has_no_repeats()

  prove every index, target in @links.targets {
    every earlier in 0..index {
      @world.imported(@links.targets[earlier]) != @world.imported(target)
    }
  }
}

// An object that's waiting, the terms that were pushed before it, and how many children it has had.
spec data Level { address: Int, before: [Term], done: Int }

spec fn Level.is_at(self, frame: Frame, world: World, fields_read: Int) -> Bool {
  count = world.term_at(@address).children().size
  world.is_marked_node(@address)
    and frame.address == @address
    and 0 <= @done <= fields_read <= count
    and frame.next == @address + 8 + 8 * fields_read
    and frame.end == @address + 8 + 8 * count
}

// Each level is waiting for the next, which is its child. So none is met again while it waits.
spec fn are_waiting(below: [Level], frames: [Frame], top: Level, world: World) -> Bool {
  below.size == frames.size and every at, level in below {
    next = if at + 1 < below.size { below[at + 1] } else { top }
    children = world.term_at(level.address).children()
    level.is_at(frames[at], world, level.done + 1)
      and children[level.done] == world.term_at(next.address)
      and next.before == level.before + children[..level.done]
      and terms.weight(world.term_at(level.address)) > terms.weight(world.term_at(top.address))
      and every lower in 0..at {
        terms.weight(world.term_at(below[lower].address))
          > terms.weight(world.term_at(level.address))
      }
  }
}
