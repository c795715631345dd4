// A sparse set: a packed list of entities, and a table that finds each one's place in it.
import ./block { Mask, Places }
import ./place_table { Entity, Place, PlaceTable, max_places }

pub type EntitySet { pub readonly entities: List<Entity>, places: PlaceTable }
  // The list and the table are each other's inverse, so there's no hole and no entity is repeated.
  tested claim @entities.size <= max_places
  tested claim every place in 0..@entities.size { @places.get(@entities[place]) == place }
  tested claim every entity: Entity {
    if @places.get(entity) is some(place) { place < @entities.size and @entities[place] == entity }
  }

pub fn EntitySet.new() -> EntitySet {
  tested claim result.entities.is_empty()

  EntitySet { entities: [], places: PlaceTable.new() }
}

pub fn EntitySet.place_of(self, entity: Entity) -> Place? { @places.get(entity) }

pub fn EntitySet.has(self, entity: Entity) -> Bool { @place_of(entity) is not none }

// Returns which of the wanted entities in a block the set has, and writes their places.
pub inline fn EntitySet.find_block(
  self,
  block: [Entity],
  wanted: Mask,
  edit places: Places,
) -> Mask {
  @places.get_block(block, wanted, edit places)
}

pub fn EntitySet.push(edit self, entity: Entity) {
  require not @has(entity), @entities.size < max_places
  tested claim @entities == old @entities + [entity]

  @entities.push(entity)
  @places.add_last(@entities)
}

// Removes the entity at a place, and moves the last entity into the gap.
pub fn EntitySet.swap_remove(edit self, place: Size) {
  require place < @entities.size

  removed = @entities.swap_remove(place)
  @places.unset(removed)
  if place < @entities.size { @places.set(@entities[place], place) }
}

pub fn EntitySet.swap(edit self, a: Size, b: Size) {
  require a < @entities.size, b < @entities.size

  @entities.swap(a, b)
  @places.set(@entities[a], a)
  @places.set(@entities[b], b)
}
