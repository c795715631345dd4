// Typed columns of optional data, keyed by entity number and packed densely with sparse sets.

pub module

part column, filter, matches, sieve, walk, join, removals, update, group, group_join, proofs/turns

import ./sparse/block {
  Mask, Places, all_of, bits_below, block_at, block_size, each_in, each_in_dense,
}
import ./sparse/place_table

// Any u32 can be an entity. The caller chooses the numbers.
pub type Entity = place_table.Entity
