// Joins that read their columns. Each one walks its smallest required column, in that column's
// order, and stops at the first visit that fails.

part of columns

// Visits each entity that's in the column and that the filter allows.
pub fn join<A: Owned, E>(
  column: Column<A>,
  filter: Filter = Filter {},
  visit: fn(Entity, A) fails E,
) fails E {
  each_match([column.index], filter, (entity, places) => visit(entity, column.packed[places[0]]))
}

// Visits each entity that's in both columns and that the filter allows.
pub fn join2<A: Owned, B: Owned, E>(
  first: Column<A>,
  second: Column<B>,
  filter: Filter = Filter {},
  visit: fn(Entity, A, B) fails E,
) fails E {
  each_match([first.index, second.index], filter, (entity, places) => {
    visit(entity, first.packed[places[0]], second.packed[places[1]])
  })
}

// Visits each entity that's in all three columns and that the filter allows.
pub fn join3<A: Owned, B: Owned, C: Owned, E>(
  first: Column<A>,
  second: Column<B>,
  third: Column<C>,
  filter: Filter = Filter {},
  visit: fn(Entity, A, B, C) fails E,
) fails E {
  each_match([first.index, second.index, third.index], filter, (entity, places) => {
    visit(entity, first.packed[places[0]], second.packed[places[1]], third.packed[places[2]])
  })
}

// Visits each entity that's in all the sets and that the filter allows, with its place in each set.
fn each_match<n, E>(sets: [read EntitySet; n], filter: Filter, visit: fn(Entity, [Size; n]) fails E)
    fails E {
  require n > 0

  for place, entity in smallest(smallest(sets[0].entities, sets), filter.required) {
    places = places_in(sets, entity, place) else continue
    if filter.allows(entity) { visit(entity, places) }
  }
}

// Returns the shortest among a list of entities and some sets' lists. A tie goes to the earliest.
fn smallest(entities: [Entity], sets: [read EntitySet]) -> [Entity] {
  tested claim result.size <= entities.size and sets.all(set => result.size <= set.entities.size)
  tested claim result == entities or sets.any(set => result == set.entities)

  var shortest = entities
  for set in sets {
    if set.entities.size < shortest.size { shortest = set.entities }
  }

  shortest
}

// Returns an entity's place in each set, or none if a set doesn't have it. Trying its place in
// the driver first saves a lookup in the driver itself, and in a column that's grouped with it.
fn places_in<n>(sets: [read EntitySet; n], entity: Entity, guess: Size) -> [Size; n]? {
  var places: [Size; n] = [0; n]
  for at in 0..n {
    set = sets[at]
    places[at] = if set.entities.get(guess) == entity { guess } else { try set.place_of(entity) }
  }

  places
}
