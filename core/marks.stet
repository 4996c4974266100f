// A number for each working object that takes at least 16 bytes, which starts as 0. Only the pages
// of the heap that are used get memory here, so garbage costs almost nothing.
import ./word { Address }

const page_size = 1024
const marks_per_page = page_size / 16

// `blocks` has the position of each page's marks, or 0. The first block isn't used.
pub type Marks { blocks: List<u32>, marks: List<[u32; marks_per_page]> }

pub fn Marks.new(heap_size: Size) -> Marks {
  Marks { blocks: List.filled(heap_size.ceil_div(page_size), u32(0)), marks: [[0; marks_per_page]] }
}

pub inline fn Marks.at(edit self, address: Address) -> edit u32 {
  edit block = @blocks[address / page_size]
  if block == 0 {
    block = u32(@marks.size)
    @marks.push([0; marks_per_page])
  }

  @marks[block][address % page_size / 16]
}
