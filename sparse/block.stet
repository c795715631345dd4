// Joins work on blocks of up to 64 entities, so that a test of each takes a bit and not a branch.
pub const block_size = 64

// Some of a block's entities. Bit k stands for the one at position k.
pub type Mask = u64

// A place for each of a block's entities.
pub type Places = [u32; block_size]

// Returns the block that starts at a position. Only the last one is short.
pub inline fn block_at(entities: [u32], start: Size) -> [u32] {
  entities[start..min(start + block_size, entities.size)]
}

// Returns the mask of a whole block.
pub inline fn all_of(block: [u32]) -> Mask {
  require 0 < block.size <= block_size
  claim every k in 0..block_size { has_bit(result, k) == (k < block.size) }

  Mask.max_value() >> (block_size - block.size)
}

// Visits the positions that are in a mask, in order.
pub inline fn each_in<E>(mask: Mask, visit: fn(Int) fails E) fails E {
  var left = mask
  while left != 0 {
    invariant every k in 0..block_size {
      has_bit(left, k) == (has_bit(mask, k) and k >= left.trailing_zeros())
    }

    visit(left.trailing_zeros())
    left &= left - 1
  }
}

// Like each_in, for a full block. In this form a simple visitor becomes vector code. Any other pays
// for a mispredicted branch at each position that's left out, so it's for masks that leave out few.
pub inline fn each_in_dense<E>(mask: Mask, visit: fn(Int) fails E) fails E {
  for half in 0..2 {
    bits = u32.wrap(mask >> (32 * half))
    for k in 0..32 {
      if bits & (u32(1) << k) != 0 { visit(32 * half + k) }
    }
  }
}
