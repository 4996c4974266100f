// What a field of a working object holds, in 64 bits. The lowest bits say which of three it is.
//
//   ...1   an integer, in bits 1 to 31
//   ..00   the address of a working object
//   ..10   a sealed object: its offset in its image, with that image's slot in the upper half

// These are the integers that fit in an image's 32-bit field beside its tag.
pub type Small = Int where -(1 << 30) <= it < 1 << 30

// An offset in the working heap. Every Word has one in this range, so reading it needs no test.
pub type Address = Int where 0 <= it < 1 << 62

pub data Word { bits: u64 }

pub fn Word.of_int(n: Small) -> Word {
  claim result.is_int() and result.int() == n and result.bits < 1 << 32

  Word { bits: u64((u32.wrap(n) <<% 1) | 1) }
}

pub fn Word.of_working(address: Address) -> Word {
  claim result.is_working() and result.address() == address

  Word { bits: u64(address) << 2 }
}

pub fn Word.of_sealed(slot: u32, offset: u32) -> Word {
  claim not result.is_working()
  claim if offset % 4 == 0 {
    result.is_sealed() and result.slot() == slot and result.offset() == offset
  }

  Word { bits: (u64(slot) << 32) | u64(offset) | 2 }
}

pub fn Word.is_int(self) -> Bool { (@bits & 1) == 1 }
pub fn Word.is_working(self) -> Bool { (@bits & 3) == 0 }
pub fn Word.is_sealed(self) -> Bool { (@bits & 3) == 2 }

pub fn Word.int(self) -> Small { Int(i32.wrap(@bits)) >> 1 }
pub fn Word.address(self) -> Address { Int(@bits >> 2) }
pub fn Word.slot(self) -> u32 { u32(@bits >> 32) }
pub fn Word.offset(self) -> u32 { u32.wrap(@bits) & ~3 }
