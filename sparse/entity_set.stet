// A sparse set: a packed list of entities, and a table that finds each one's place in it.
import ./block { Mask, Places, block_size }
import ./place_table { Entity, Place, PlaceTable, max_places }

pub type EntitySet { pub readonly entities: List<Entity>, places: PlaceTable }
  // The list and the table are each other's inverse, so there's no hole and no entity is repeated.
  claim @entities.size <= max_places
  claim every place in 0..@entities.size { @places.get(@entities[place]) == place }
  claim every entity: Entity {
    if @places.get(entity) is some(place) { place < @entities.size and @entities[place] == entity }
  }

pub fn EntitySet.new() -> EntitySet {
  claim result.entities.is_empty()

  EntitySet { entities: [], places: PlaceTable.new() }
}

pub inline fn EntitySet.place_of(self, entity: Entity) -> Place? { @places.get(entity) }

pub inline fn EntitySet.has(self, entity: Entity) -> Bool { @place_of(entity) is not none }

// Returns which of the wanted entities in a block the set has, and writes their places.
pub inline fn EntitySet.find_block(
  self,
  block: [Entity],
  wanted: Mask,
  edit places: Places,
) -> Mask {
  claim every k in 0..block_size {
    if not has_bit(wanted, k) {
      not has_bit(result, k)
    } else if k < block.size {
      has_bit(result, k) == @has(block[k])
        and (not has_bit(result, k) or @place_of(block[k]) == Int(places[k]))
    }
  }

  @places.get_block(block, wanted, edit places)
}

pub inline fn EntitySet.push(edit self, entity: Entity) {
  require not @has(entity), @entities.size < max_places
  claim @entities == old @entities + [entity]

  @entities.push(entity)
  @places.add_last(@entities)
}

// These are given the entity as well as its place. The caller has just looked one up by the other,
// and reading it from the list again would often miss the cache.

// Removes an entity, and moves the last one into the gap.
pub inline fn EntitySet.swap_remove(edit self, entity: Entity, place: Size) {
  proved require place < @entities.size and @entities[place] == entity

  @swap_remove_via(entity, place, place)
}

// Has the effect of swapping an entity to the place `via`, and removing it from there.
pub inline fn EntitySet.swap_remove_via(edit self, entity: Entity, place: Size, via: Size) {
  proved require place <= via < @entities.size and @entities[place] == entity

  moved = @entities[via]
  last = @entities.pop() else never
  @places.unset(entity)
  if via < @entities.size { put(edit @entities, edit @places, last, via) }
  if place < via { put(edit @entities, edit @places, moved, place) }
  @places.note_removal(@entities)
}

// Swaps an entity with the one at another place.
pub inline fn EntitySet.swap(edit self, entity: Entity, place: Size, other: Size) {
  proved require place < @entities.size and other < @entities.size and @entities[place] == entity

  put(edit @entities, edit @places, @entities[other], place)
  put(edit @entities, edit @places, entity, other)
}

inline fn put(edit entities: [Entity], edit places: PlaceTable, entity: Entity, place: Place) {
  entities[place] = entity
  places.set(entity, place)
}
