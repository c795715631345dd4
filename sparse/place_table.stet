// The sparse half of a sparse set: a table from an entity's number to its place in a packed list.
//
// It has a slot for each number in a window, so a lookup there is one load. The window follows the
// entities as they come and go. The few that are outside it, the strays, are kept in a Map.
import masks
import ./block { Mask, Places, block_size, each_in }
import ./window { Window, window_around }

pub type Entity = u32

// A slot takes two bytes while every place fits in those, and otherwise four. These are what it
// holds if its entity has no place.
const narrow_vacant: u16 = 0xffff
const wide_vacant: u32 = 0xffff_ffff

pub const max_places = Int(wide_vacant)
pub type Place = Int where 0 <= it < max_places

pub type PlaceTable {
  window: Window,
  is_wide: Bool,
  // These are bytes, so that one list serves for both widths.
  slots: List<u8>,
  strays: Map<Entity, Place>,
  // How many more entities have to be added before a stray may cause a rebuild. That's waived if
  // it's over twice their count, since it was then set for a list that has lost many of them.
  patience: Int,
  // How many removals have left many strays, since the window was last chosen or reviewed.
  doubts: u32 = 0,
} where slots.size >= bytes_for(window, is_wide)
  claim @slots.size == bytes_for(@window, @is_wide)
  // There's a spare slot after the window's, which is always vacant.
  claim every at in Int(@window.size) * (if @is_wide { 4 } else { 2 })..@slots.size {
    @slots[at] == 0xff
  }

fn bytes_for(window: Window, is_wide: Bool) -> Size {
  if window.size == 0 { return 0 }
  (Int(window.size) + 1) * (if is_wide { 4 } else { 2 })
}

pub fn PlaceTable.new() -> PlaceTable {
  claim every entity: Entity { result.get(entity) is none }

  PlaceTable { window: Window {}, is_wide: false, slots: [], strays: Map(), patience: 0 }
}

// Whether a table gives each entity in a list its place there, and gives no other entity a place.
spec fn PlaceTable.indexes(self, entities: [Entity]) -> Bool {
  (every place in 0..entities.size { @get(entities[place]) == place }) and every entity: Entity {
    if @get(entity) is some(place) { place < entities.size and entities[place] == entity }
  }
}

spec fn has_no_repeats(entities: [Entity]) -> Bool {
  every a in 0..entities.size {
    every b in 0..a { entities[a] != entities[b] }
  }
}

// Which slot is an entity's. For a number below the window this wraps, and so is too large.
inline fn PlaceTable.offset(self, entity: Entity) -> Size { Int(entity -% @window.start) }

inline fn PlaceTable.covers(self, entity: Entity) -> Bool { @offset(entity) < @window.size }

inline fn PlaceTable.can_hold(self, place: Place) -> Bool { @is_wide or place < narrow_vacant }

pub inline fn PlaceTable.get(self, entity: Entity) -> Place? {
  if not @covers(entity) { return @strays.get(entity) }

  if @is_wide {
    slot = @slots.load_le32(4 * @offset(entity))
    if slot == wide_vacant { none } else { Int(slot) }
  } else {
    slot = @slots.load_le16(2 * @offset(entity))
    if slot == narrow_vacant { none } else { Int(slot) }
  }
}

// Whether a block's lookups gave the answers that `get` gives for its wanted entities.
spec fn PlaceTable.finds(self, block: [Entity], wanted: Mask, found: Mask, places: Places) -> Bool {
  every k in 0..block_size {
    if not has_bit(wanted, k) {
      not has_bit(found, k)
    } else if k < block.size {
      @get(block[k]) == if has_bit(found, k) { some(Int(places[k])) } else { none }
    }
  }
}

// Returns which of the wanted entities in a block have a place, and writes those places.
pub inline fn PlaceTable.get_block(
  self,
  block: [Entity],
  wanted: Mask,
  edit places: Places,
) -> Mask {
  claim @finds(block, wanted, result, places)

  if block.size == block_size {
    @get_full_block(block, wanted, edit places)
  } else {
    @get_short_block(block, wanted, edit places)
  }
}

fn PlaceTable.get_short_block(self, block: [Entity], wanted: Mask, edit places: Places) -> Mask {
  claim @finds(block, wanted, result, places)

  var padded = [@window.start; block_size]
  padded[..block.size].copy_from(block)
  @get_full_block(padded, wanted, edit places)
}

simd fn PlaceTable.get_full_block(
  self,
  block: [Entity],
  wanted: Mask,
  edit places: Places,
) -> Mask {
  require block.size == block_size
  claim @finds(block, wanted, result, places)

  if @window.size == 0 { return @get_strays(block, wanted, edit places) }

  // An entity that's outside the window reads the spare slot.
  start = @window.start
  spare = @window.size
  var offsets = [u32(0); block_size], vacant = wide_vacant
  for k in 0..block_size { offsets[k] = min(block[k] -% start, spare) }
  if @is_wide {
    for k in 0..block_size { places[k] = @slots.load_le32(4 * Int(offsets[k])) }
  } else {
    for k in 0..block_size { places[k] = @slots.load_le16(2 * Int(offsets[k])) }
    vacant = narrow_vacant
  }

  var found = masks.bitmask_x64(k => places[k] < vacant)
  if not @strays.is_empty() {
    outside = masks.bitmask_x64(k => offsets[k] == spare) & wanted
    if outside != 0 { found |= @get_strays(block, outside, edit places) }
  }

  found & wanted
}

fn PlaceTable.get_strays(self, block: [Entity], wanted: Mask, edit places: Places) -> Mask {
  require block.size == block_size
  claim every k in 0..block_size {
    if has_bit(wanted, k) and @strays.get(block[k]) is some(place) {
      has_bit(result, k) and places[k] == place
    } else {
      not has_bit(result, k) and places[k] == (old places)[k]
    }
  }

  var found: Mask = 0
  each_in(wanted, k => {
    invariant every j in 0..block_size {
      if j < k and has_bit(wanted, j) and @strays.get(block[j]) is some(place) {
        has_bit(found, j) and places[j] == place
      } else {
        not has_bit(found, j) and places[j] == (old places)[j]
      }
    }

    if @strays.get(block[k]) is some(place) {
      places[k] = u32(place)
      found |= Mask(1) << k
    }
  })

  found
}

// Whether the window, the slots' width and the wait for a rebuild are all as they were.
spec fn PlaceTable.keeps_layout_of(self, before: PlaceTable) -> Bool {
  @window == before.window and @is_wide == before.is_wide and @patience == before.patience
}

// Whether the waits are those that follow a rebuild of these entities.
spec fn PlaceTable.is_fresh_for(self, entities: [Entity]) -> Bool {
  entities.size / 8 <= @patience <= 3 * entities.size / 2 and @doubts == 0
}

// Gives an entity a place.
pub inline fn PlaceTable.set(edit self, entity: Entity, place: Place) {
  require @can_hold(place)
  claim @get(entity) == place and @keeps_layout_of(old self) and @doubts == old @doubts
  claim every other: Entity { other == entity or @get(other) == (old self).get(other) }

  if not @covers(entity) {
    @strays[entity] = place
  } else if @is_wide {
    @slots.store_le32(4 * @offset(entity), u32(place))
  } else {
    @slots.store_le16(2 * @offset(entity), u16(place))
  }
}

pub inline fn PlaceTable.unset(edit self, entity: Entity) {
  claim @get(entity) is none and @keeps_layout_of(old self) and @doubts == old @doubts
  claim every other: Entity { other == entity or @get(other) == (old self).get(other) }

  if not @covers(entity) {
    @strays.swap_remove(entity)
  } else if @is_wide {
    @slots.store_le32(4 * @offset(entity), wide_vacant)
  } else {
    @slots.store_le16(2 * @offset(entity), narrow_vacant)
  }
}

// Takes in the entity that has just been pushed on the packed list.
pub inline fn PlaceTable.add_last(edit self, entities: [Entity]) {
  require 0 < entities.size <= max_places
  proved require @indexes(entities[..entities.size - 1])
    and @get(entities[entities.size - 1]) is none
  claim @indexes(entities)

  // However far away the entity is, the slots that it brings are in proportion to the list.
  claim @window.size <= max(old @window.size, 64 + 1344 * entities.size)

  // A rebuild waits until the patience has run out, unless the slots have to widen. Each entity
  // uses up one, and a rebuild of n entities buys n / 8, so an insert's share of the rebuilds is
  // constant. It buys at most 3n / 2, so a wait is only waived once n / 4 removals have paid for
  // that.
  claim before PlaceTable.rebuild {
    old @patience <= 0
      or old @patience > 2 * entities.size
      or (not old @is_wide and entities.size > 65_535)
  }

  claim PlaceTable.rebuild.calls.size <= 1
  claim if PlaceTable.rebuild called {
    @is_fresh_for(entities) and @is_wide == (entities.size > 65_535)
  } else {
    @patience == old @patience - 1 and @is_wide == old @is_wide and @doubts == old @doubts
  }

  place = entities.size - 1
  entity = entities[place]
  @patience -= 1
  if @covers(entity) and @can_hold(place) { @set(entity, place) } else { @add_misfit(entities) }
}

// Takes in an entity that's outside the window, or whose place doesn't fit in a slot.
fn PlaceTable.add_misfit(edit self, entities: [Entity]) {
  require 0 < entities.size <= max_places
  proved require not (@covers(entities[entities.size - 1]) and @can_hold(entities.size - 1))
  proved require @indexes(entities[..entities.size - 1])
    and @get(entities[entities.size - 1]) is none
  claim @indexes(entities)

  place = entities.size - 1
  entity = entities[place]
  if @can_hold(place) and @strays.is_empty() and @offset(entity) < 2 * entities.size {
    @extend_to(entity)
    @set(entity, place)
  } else if @can_hold(place) and 0 <= @patience <= 2 * entities.size {
    @strays[entity] = place
  } else {
    @rebuild(entities)
  }
}

// Follows each removal from the packed list, since the window may have lost the entities that it
// was chosen for, and there may be no insert to move it.
pub inline fn PlaceTable.note_removal(edit self, entities: [Entity]) {
  proved require @indexes(entities)
  claim @indexes(entities)

  // A review of n entities waits for n / 16 removals, so a removal's share of the work is constant.
  claim before PlaceTable.review_window { old @doubts >= entities.size / 16 }
  claim PlaceTable.review_window.calls.size <= 1
  claim if PlaceTable.review_window called {
    @doubts == 0 and (@keeps_layout_of(old self) or @is_fresh_for(entities))
  } else {
    @doubts <= old @doubts + 1 and @keeps_layout_of(old self)
  }

  // Most tables have no strays, and their removals should pay for nothing more than this test.
  if not @strays.is_empty() { @doubt_window(entities) }
}

fn PlaceTable.doubt_window(edit self, entities: [Entity]) {
  proved require @indexes(entities)
  claim @indexes(entities)

  if @strays.size <= entities.size / 32 { return }

  // Reviews come less often where they seldom help: in a tiny list, or one that's mostly strays.
  @doubts += 1
  if @doubts > (entities.size + @strays.size) / 16 + 8 { @review_window(entities) }
}

// Rebuilds the table if a new window would leave clearly fewer strays. None does for scattered
// numbers, or for two equal ranges, and there a rebuild would only cost time.
fn PlaceTable.review_window(edit self, entities: [Entity]) {
  require 0 < entities.size <= max_places
  proved require @indexes(entities)
  claim @indexes(entities) and @doubts == 0
  claim @keeps_layout_of(old self) or @is_fresh_for(entities)

  window = window_around(entities)
  saved = @strays.size - entities.count(entity => entity -% window.start >= window.size)
  if saved > @strays.size / 8 + entities.size / 32 { @rebuild(entities) }
  @doubts = 0
}

// Moves the window's end to a little past an entity. While numbers are dense and count upward, this
// saves a rebuild. There mustn't be any strays, since the new slots would hide them.
fn PlaceTable.extend_to(edit self, entity: Entity) {
  require @strays.is_empty(), not @covers(entity)
  claim every other: Entity { @get(other) == (old self).get(other) }

  size = min(@offset(entity) + @offset(entity) / 16 + 32, Int(u32.max_value()))
  window = Window { ..@window, size: u32(size) }
  @slots.grow_to(bytes_for(window, @is_wide), 0xff)
  @window = window
}

// Starts again from the packed list, with a new window.
fn PlaceTable.rebuild(edit self, entities: [Entity]) {
  require 0 < entities.size <= max_places
  proved require has_no_repeats(entities)
  claim @indexes(entities)
  claim @is_fresh_for(entities) and @is_wide == (entities.size > narrow_vacant)
  claim @window.size <= 64 + 1344 * entities.size

  window = window_around(entities)
  is_wide = entities.size > narrow_vacant
  var slots = replace(edit self, PlaceTable.new()).slots
  slots.clear()
  slots.grow_to(bytes_for(window, is_wide), 0xff)

  self = PlaceTable { window, is_wide, slots, strays: Map(), patience: 0 }
  for place, entity in entities {
    invariant @indexes(entities[..place]) and @strays.size <= place

    @set(entity, place)
  }

  // The wait is in proportion to this work, which keeps an insert's amortized time constant.
  @patience = entities.size / 8 + Int(window.size) / 4096 + @strays.size
}
