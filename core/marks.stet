// A number for each working object that takes at least 16 bytes, which starts as 0. Only the pages
// of the heap that are used get memory here, so garbage costs almost nothing.
import ./word { Address }

const page_size = 1024
const marks_per_page = page_size / 16

// `blocks` has the position of each page's marks, or 0. The first block isn't used.
pub type Marks { blocks: List<u32>, marks: List<[u32; marks_per_page]> }
  claim @marks.size > 0 and every mark in @marks[0] { mark == 0 }
  claim every page, block in @blocks {
    block < @marks.size and (block == 0 or every earlier in 0..page { @blocks[earlier] != block })
  }

pub spec fn Marks.of(self, address: Int) -> u32 {
  if address >= 0 and @blocks.get(address / page_size) is some(block) {
    @marks[block][address % page_size / 16]
  } else {
    0
  }
}

// Only the objects that start in the same 16 bytes as this address can have another mark.
pub spec fn Marks.differs_only_at(self, earlier: Marks, address: Int) -> Bool {
  every other: Address {
    other / 16 == address / 16 or @of(other) == earlier.of(other)
  }
}

pub fn Marks.new(heap_size: Size) -> Marks {
  claim every address: Address { result.of(address) == 0 }

  Marks { blocks: List.filled(heap_size.ceil_div(page_size), u32(0)), marks: [[0; marks_per_page]] }
}

pub inline fn Marks.get(self, address: Address) -> u32 {
  @marks[@blocks[address / page_size]][address % page_size / 16]
}

pub inline fn Marks.set(edit self, address: Address, mark: u32) {
  claim @of(address) == mark and @differs_only_at(old self, address)

  @at(address) = mark
}

// Returns the mark, and replaces it with `first` if it's 0.
pub inline fn Marks.visit(edit self, address: Address, first: u32) -> u32 {
  claim result == (old self).of(address) and @differs_only_at(old self, address)
  claim @of(address) == if result == 0 { first } else { result }

  edit mark = @at(address)
  if mark != 0 { return mark }
  mark = first
  0
}

inline fn Marks.at(edit self, address: Address) -> edit u32 {
  edit block = @blocks[address / page_size]
  if block == 0 {
    block = u32(@marks.size)
    @marks.push([0; marks_per_page])
  }

  @marks[block][address % page_size / 16]
}
