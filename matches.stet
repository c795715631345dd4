// What a join has to visit, in words that only proofs use.

part of columns

// The shorter of two lists. A tie goes to the first.
spec fn shorter(first: [Entity], second: [Entity]) -> [Entity] {
  if second.size < first.size { second } else { first }
}

// The entities that a join walks, if `joined` is the smallest of the columns that give it values.
spec fn Filter.driver(self, joined: [Entity]) -> [Entity] {
  if @required.is_empty() { joined } else { shorter(joined, smallest_of(@required)) }
}

// The entities of the smallest set. A tie goes to the earliest.
spec fn smallest_of(sets: [read EntitySet]) -> [Entity] {
  require not sets.is_empty()
  claim every set in sets { result.size <= set.entities.size }
  claim any set in sets { result == set.entities }

  last = sets[sets.size - 1].entities
  if sets.size == 1 { last } else { shorter(smallest_of(sets[..sets.size - 1]), last) }
}

spec fn is_match(sets: [read EntitySet], filter: Filter, entity: Entity) -> Bool {
  (every set in sets { set.has(entity) }) and filter.allows(entity)
}

// Whether these are an entity's places in some sets.
spec fn are_places(sets: [read EntitySet], entity: Entity, places: [Size]) -> Bool {
  places.size == sets.size and every at in 0..sets.size { sets[at].place_of(entity) == places[at] }
}

// Whether a mask has exactly the matches in the driver's block that begins at a place.
spec fn marks_matches(
  mask: Mask,
  sets: [read EntitySet],
  filter: Filter,
  driver: [Entity],
  start: Int,
) -> Bool {
  opaque
  start >= 0 and every k in 0..block_size {
    has_bit(mask, k) == (start + k < driver.size and is_match(sets, filter, driver[start + k]))
  }
}

// The entities that a walk along a driver has to visit, in order.
spec fn matches_along(sets: [read EntitySet], filter: Filter, driver: [Entity]) -> [Entity] {
  opaque
  driver.filter(entity => is_match(sets, filter, entity))
}

// The entities that a join of some sets has to visit, in order.
internal spec fn matches_of(sets: [read EntitySet], filter: Filter) -> [Entity] {
  opaque

  require not sets.is_empty()
  claim result.size <= sets[0].entities.size

  matches_along(sets, filter, filter.driver(smallest_of(sets)))
}

// The entities that a join of a set's front has to visit, in order.
internal spec fn front_matches(set: EntitySet, front_size: Size, filter: Filter) -> [Entity] {
  opaque

  require front_size <= set.entities.size

  front = set.entities[..front_size]
  filter.driver(front).filter(entity => front.has(entity) and filter.allows(entity))
}

// Whether a set is the one that holds a column's entities.
internal spec fn Column.is_indexed_by(self, set: EntitySet) -> Bool { identical(@index, set) }
