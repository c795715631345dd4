// Typed columns of optional data, keyed by entity number and packed densely with sparse sets.

pub module

part column
part filter
part matches
part driver
part sieve
part batch
part walk
part join
part failure
part removals
part update
part group
part group_join
part entities
part world
part destructions
part lending
part proofs/turns

import ./sparse/block {
  Mask, Places, all_of, bits_below, block_at, block_size, each_in, each_in_block,
}
import ./sparse/place_table

// Any u32 can be an entity. The caller chooses the numbers, or has a World hand them out.
pub type Entity = place_table.Entity
