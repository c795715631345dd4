part of columns

import ./sparse/entity_set { EntitySet }

// One property's values, for the entities that have it. Lookups take constant time, as do inserts
// and removals (amortized).
pub type Column<T: Owned> { index: EntitySet, packed: List<T> }
  // There are no holes: each entity has the value at its place, and each value has an entity.
  claim @packed.size == @index.entities.size

pub fn Column.new() -> Column<T> {
  claim result.size() == 0
  claim every entity: Entity { result.get(entity) is none }

  Column { index: EntitySet.new(), packed: [] }
}

pub fn Column.size(self) -> Size { @packed.size }

pub fn Column.is_empty(self) -> Bool {
  claim result == (@size() == 0)

  @packed.is_empty()
}

pub fn Column.has(self, entity: Entity) -> Bool {
  claim result == (@get(entity) is not none)

  @index.has(entity)
}

// Returns the value itself, so "if edit column.get(entity) is some(value)" can change it in place.
pub fn Column.get(self, entity: Entity) -> edit T? { @packed[try @index.place_of(entity)] }

// The entities that have a value, in the same order as values().
pub fn Column.entities(self) -> [Entity] { @index.entities }

// The packed values. A caller that may edit the column can change them, but not their number.
pub fn Column.values(self) -> edit [T] { @packed[..] }

// Stores an entity's value, and returns the one that it replaces. A new entity goes at the end.
pub inline fn Column.insert(edit self, entity: Entity, take value: T) -> ignorable T? {
  claim identical(@get(entity), some(old value))
  claim identical(result, (old self).get(entity))
  claim @size() == (old self).size() + Int(result is none)
  claim @agrees_except(old self, entity)

  if @index.place_of(entity) is some(place) { return some(replace(edit @packed[place], value)) }
  @index.push(entity)
  @packed.push(value)
  none
}

// Takes an entity's value out, if it has one. The last value moves into the gap.
pub inline fn Column.remove(edit self, entity: Entity) -> ignorable T? {
  claim @get(entity) is none
  claim identical(result, (old self).get(entity))
  claim @size() == (old self).size() - Int(result is not none)
  claim @agrees_except(old self, entity)

  place = try @index.place_of(entity)
  @index.swap_remove(entity, place)
  some(@packed.swap_remove(place))
}

// Removes every value, and frees the column's memory.
pub fn Column.clear(edit self) {
  claim @size() == 0

  self = Column.new()
}

// Moves an entity and its value from their place to another, by swapping with what's there.
inline fn Column.move(edit self, entity: Entity, place: Size, other: Size) {
  proved require @index.place_of(entity) == place and other < @size()
  claim @agrees_with(old self)

  if place == other { return }
  @index.swap(entity, place, other)
  @packed.swap(place, other)
}

// Has the effect of moving an entity to the place `via`, and removing it from there.
inline fn Column.remove_via(edit self, entity: Entity, place: Size, via: Size) -> T {
  proved require @index.place_of(entity) == place and place <= via < @size()
  claim @get(entity) is none and @agrees_except(old self, entity)
  claim @size() == (old self).size() - 1
  claim every at in 0..@size() {
    source = if at == via { @size() } else if at == place { via } else { at }
    @index.entities[at] == (old self).index.entities[source]
  }

  @index.swap_remove_via(entity, place, via)
  moved = @packed.swap_remove(via)
  if place == via { moved } else { replace(edit @packed[place], moved) }
}

// Whether two columns give every entity the same value, in whatever order they keep them.
pub spec fn Column.agrees_with(self, before: Column<T>) -> Bool {
  every entity: Entity { identical(@get(entity), before.get(entity)) }
}

// Whether two columns give every entity the same value, apart from one entity.
pub spec fn Column.agrees_except(self, before: Column<T>, changed: Entity) -> Bool {
  every entity: Entity {
    entity == changed or identical(@get(entity), before.get(entity))
  }
}
