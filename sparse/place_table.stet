// The sparse half of a sparse set: a table from an entity's number to its place in a packed list.
//
// It has a slot for each number in a window, so a lookup there is one load. The entities that are
// outside it, the strays, are kept in a Map. upkeep.stet decides when the window moves.

part upkeep

import masks
import ./block { Mask, Places, block_size, each_in }
import ./window { Window, max_slots_for, size_to_reach, window_around }

pub type Entity = u32

// A slot takes two bytes while every place fits in those, and otherwise four. These are what it
// holds if its entity has no place.
const narrow_vacant: u16 = 0xffff
const wide_vacant: u32 = 0xffff_ffff

// Every place is below the value that marks a vacant slot, which limits how many each width holds.
const max_narrow_places = Int(narrow_vacant)
pub const max_places = Int(wide_vacant)
pub type Place = Int where 0 <= it < max_places

pub type PlaceTable {
  window: Window,
  is_wide: Bool,
  // These are bytes, so that one list serves for both widths.
  slots: List<u8>,
  strays: Map<Entity, Place>,
  // These are for upkeep.stet, and no lookup depends on them.
  waits: Waits = Waits {},
} where slots.size >= bytes_for(window, is_wide)
  claim @slots.size == bytes_for(@window, @is_wide)
  // There's a spare slot after the window's, which is always vacant.
  claim every at in Int(@window.size) * (if @is_wide { 4 } else { 2 })..@slots.size {
    @slots[at] == 0xff
  }

fn bytes_for(window: Window, is_wide: Bool) -> Size {
  if window.size == 0 { return 0 }
  (Int(window.size) + 1) * (if is_wide { 4 } else { 2 })
}

pub fn PlaceTable.new() -> PlaceTable {
  claim every entity: Entity { result.get(entity) is none }

  PlaceTable { window: Window {}, is_wide: false, slots: [], strays: Map() }
}

// Whether a table gives each entity in a list its place there, and gives no other entity a place.
spec fn PlaceTable.indexes(self, entities: [Entity]) -> Bool {
  (every place in 0..entities.size { @get(entities[place]) == place }) and every entity: Entity {
    if @get(entity) is some(place) { place < entities.size and entities[place] == entity }
  }
}

spec fn has_no_repeats(entities: [Entity]) -> Bool {
  every a in 0..entities.size {
    every b in 0..a { entities[a] != entities[b] }
  }
}

// Which slot is an entity's. For a number below the window this wraps, and so is too large.
inline fn PlaceTable.offset(self, entity: Entity) -> Size { Int(entity -% @window.start) }

inline fn PlaceTable.covers(self, entity: Entity) -> Bool { @offset(entity) < @window.size }

inline fn PlaceTable.can_hold(self, place: Place) -> Bool { @is_wide or place < max_narrow_places }

pub inline fn PlaceTable.get(self, entity: Entity) -> Place? {
  if not @covers(entity) { return @strays.get(entity) }

  if @is_wide {
    slot = @slots.load_le32(4 * @offset(entity))
    if slot == wide_vacant { none } else { Int(slot) }
  } else {
    slot = @slots.load_le16(2 * @offset(entity))
    if slot == narrow_vacant { none } else { Int(slot) }
  }
}

// Whether a block's lookups gave the answers that `get` gives for its wanted entities.
spec fn PlaceTable.finds(self, block: [Entity], wanted: Mask, found: Mask, places: Places) -> Bool {
  every k in 0..block_size {
    if not has_bit(wanted, k) {
      not has_bit(found, k)
    } else if k < block.size {
      @get(block[k]) == if has_bit(found, k) { some(Int(places[k])) } else { none }
    }
  }
}

// Returns which of the wanted entities in a block have a place, and writes those places.
pub inline fn PlaceTable.get_block(
  self,
  block: [Entity],
  wanted: Mask,
  edit places: Places,
) -> Mask {
  claim @finds(block, wanted, result, places)

  if block.size == block_size {
    @get_full_block(block, wanted, edit places)
  } else {
    @get_short_block(block, wanted, edit places)
  }
}

fn PlaceTable.get_short_block(self, block: [Entity], wanted: Mask, edit places: Places) -> Mask {
  claim @finds(block, wanted, result, places)

  var padded = [@window.start; block_size]
  padded[..block.size].copy_from(block)
  @get_full_block(padded, wanted, edit places)
}

simd fn PlaceTable.get_full_block(
  self,
  block: [Entity],
  wanted: Mask,
  edit places: Places,
) -> Mask {
  require block.size == block_size
  claim @finds(block, wanted, result, places)

  if @window.size == 0 { return @get_strays(block, wanted, edit places) }

  // An entity that's outside the window reads the spare slot.
  start = @window.start
  spare = @window.size
  var offsets = [u32(0); block_size], vacant = wide_vacant
  for k in 0..block_size { offsets[k] = min(block[k] -% start, spare) }
  if @is_wide {
    for k in 0..block_size { places[k] = @slots.load_le32(4 * Int(offsets[k])) }
  } else {
    for k in 0..block_size { places[k] = @slots.load_le16(2 * Int(offsets[k])) }
    vacant = narrow_vacant
  }

  var found = masks.bitmask_x64(k => places[k] < vacant)
  if not @strays.is_empty() {
    outside = masks.bitmask_x64(k => offsets[k] == spare) & wanted
    if outside != 0 { found |= @get_strays(block, outside, edit places) }
  }

  found & wanted
}

fn PlaceTable.get_strays(self, block: [Entity], wanted: Mask, edit places: Places) -> Mask {
  require block.size == block_size
  claim every k in 0..block_size {
    if has_bit(wanted, k) and @strays.get(block[k]) is some(place) {
      has_bit(result, k) and places[k] == place
    } else {
      not has_bit(result, k) and places[k] == (old places)[k]
    }
  }

  var found: Mask = 0
  each_in(wanted, k => {
    invariant every j in 0..block_size {
      if j < k and has_bit(wanted, j) and @strays.get(block[j]) is some(place) {
        has_bit(found, j) and places[j] == place
      } else {
        not has_bit(found, j) and places[j] == (old places)[j]
      }
    }

    if @strays.get(block[k]) is some(place) {
      places[k] = u32(place)
      found |= Mask(1) << k
    }
  })

  found
}

// Whether the window, the slots' width and both waits are as they were.
spec fn PlaceTable.keeps_layout_of(self, before: PlaceTable) -> Bool {
  @window == before.window and @is_wide == before.is_wide and @waits == before.waits
}

// Gives an entity a place.
pub inline fn PlaceTable.set(edit self, entity: Entity, place: Place) {
  require @can_hold(place)
  claim @get(entity) == place and @keeps_layout_of(old self)
  claim every other: Entity { other == entity or @get(other) == (old self).get(other) }

  if not @covers(entity) {
    @strays[entity] = place
  } else if @is_wide {
    @slots.store_le32(4 * @offset(entity), u32(place))
  } else {
    @slots.store_le16(2 * @offset(entity), u16(place))
  }
}

pub inline fn PlaceTable.unset(edit self, entity: Entity) {
  claim @get(entity) is none and @keeps_layout_of(old self)
  claim every other: Entity { other == entity or @get(other) == (old self).get(other) }

  if not @covers(entity) {
    @strays.swap_remove(entity)
  } else if @is_wide {
    @slots.store_le32(4 * @offset(entity), wide_vacant)
  } else {
    @slots.store_le16(2 * @offset(entity), narrow_vacant)
  }
}

// Moves the window's end up. There mustn't be any strays, since the new slots would hide them.
fn PlaceTable.extend(edit self, size: u32) {
  require @strays.is_empty(), size >= @window.size
  claim every entity: Entity { @get(entity) == (old self).get(entity) }

  window = Window { ..@window, size }
  @slots.grow_to(bytes_for(window, @is_wide), 0xff)
  @window = window
}

// Starts again from the packed list, with a new window and the narrowest slots that will do.
fn PlaceTable.refill(edit self, entities: [Entity], window: Window) {
  require 0 < entities.size <= max_places
  proved require has_no_repeats(entities)
  claim @indexes(entities) and @strays.size <= entities.size
  claim @window == window and @is_wide == (entities.size > max_narrow_places)

  is_wide = entities.size > max_narrow_places
  var slots = replace(edit self, PlaceTable.new()).slots
  slots.clear()
  slots.grow_to(bytes_for(window, is_wide), 0xff)

  self = PlaceTable { window, is_wide, slots, strays: Map() }
  for place, entity in entities {
    invariant @indexes(entities[..place]) and @strays.size <= place

    @set(entity, place)
  }
}
