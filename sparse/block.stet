// Joins work on blocks of up to 64 entities, so that a test of each takes a bit and not a branch.
pub const block_size = 64

// Some of a block's entities. Bit k stands for the one at position k.
pub type Mask = u64

// A place for each of a block's entities.
pub type Places = [u32; block_size]

// Returns the block that starts at a position. Only the last one is short.
pub inline fn block_at(entities: [u32], start: Size) -> [u32] {
  entities[start..min(start + block_size, entities.size)]
}

// Returns the mask of a whole block.
pub inline fn all_of(block: [u32]) -> Mask {
  require 0 < block.size <= block_size
  claim every k in 0..block_size { has_bit(result, k) == (k < block.size) }

  Mask.max_value() >> (block_size - block.size)
}

// How many of a mask's positions come before this one.
pub spec fn bits_below(mask: Mask, position: Int) -> Int {
  opaque
  if position <= 0 {
    0
  } else {
    bits_below(mask, position - 1) + Int(has_bit(mask, position - 1))
  }
}

// Visits the positions that are in a mask, in order.
pub inline fn each_in<E>(mask: Mask, visit: fn(Int) fails E) fails E {
  var left = mask
  proof first_position(mask)
  while left != 0 {
    // The positions that are left are those from the next one on.
    invariant is_tail_of(left, mask)

    proof next_position(left, mask)
    visit(left.trailing_zeros())
    left &= left - 1
  }
}

// With more positions than this left out, each_in_dense's branches are likely to cost too much.
const max_dense_gaps = 10

// Like each_in, by whichever loop suits the mask. Only a full block can take the dense one.
pub inline fn each_in_block<E>(mask: Mask, is_full: Bool, visit: fn(Int) fails E) fails E {
  if mask.count_ones() >= block_size - max_dense_gaps and is_full {
    each_in_dense(mask, visit)
  } else {
    each_in(mask, visit)
  }
}

// Like each_in, for a full block. In this form a simple visitor becomes vector code. Any other pays
// for a mispredicted branch at each position that's left out, so it's for masks that leave out few.
inline fn each_in_dense<E>(mask: Mask, visit: fn(Int) fails E) fails E {
  for half in 0..2 {
    bits = u32.wrap(mask >> (32 * half))
    for k in 0..32 {
      if bits & (u32(1) << k) != 0 { visit(32 * half + k) }
    }
  }
}

// Whether `left` is a mask without some of its first positions.
spec fn is_tail_of(left: Mask, mask: Mask) -> Bool {
  opaque
  every k in 0..block_size {
    has_bit(left, k) == (has_bit(mask, k) and k >= left.trailing_zeros())
  }
}

proof fn first_position(mask: Mask) {
  claim is_tail_of(mask, mask) and bits_below(mask, mask.trailing_zeros()) == 0
  claim every k in 0..mask.trailing_zeros() { not has_bit(mask, k) }

  no_bits_between(mask, 0, mask.trailing_zeros())
}

proof fn next_position(left: Mask, mask: Mask) {
  require left != 0, is_tail_of(left, mask)

  spec position = left.trailing_zeros()
  spec next = (left & (left - 1)).trailing_zeros()

  claim has_bit(mask, position) and position < next and is_tail_of(left & (left - 1), mask)
  claim every k in position + 1..next { not has_bit(mask, k) }
  claim bits_below(mask, next) == bits_below(mask, position) + 1

  lowest_bit_is_cleared(left)
  prove has_bit(mask, position) and position < next
  no_bits_between(mask, position + 1, next)
}

proof fn lowest_bit_is_cleared(left: Mask) {
  require left != 0

  spec rest = left & (left - 1)

  claim has_bit(left, left.trailing_zeros()) and left.trailing_zeros() < rest.trailing_zeros()
  claim every k in 0..block_size {
    has_bit(rest, k) == (has_bit(left, k) and k != left.trailing_zeros())
  }

  claim every k in 0..block_size {
    if k < rest.trailing_zeros() { not has_bit(rest, k) }
  }
}

proof fn no_bits_between(mask: Mask, from: Int, to: Int) {
  require 0 <= from <= to, every k in from..to { not has_bit(mask, k) }
  claim bits_below(mask, to) == bits_below(mask, from)
}
