// Joins that read their columns. Each one walks its smallest required column, in that column's
// order, and stops at the first visit that fails.

part of columns

// Visits each entity that's in the column and that the filter allows.
pub fn join<A: Owned, E>(
  column: Column<A>,
  filter: Filter = Filter {},
  visit: fn(Entity, A) fails E,
) fails E {
  each_match([column.index], filter, (entity, places) => visit(entity, column.packed[places[0]]))
}

// Visits each entity that's in both columns and that the filter allows.
pub fn join2<A: Owned, B: Owned, E>(
  first: Column<A>,
  second: Column<B>,
  filter: Filter = Filter {},
  visit: fn(Entity, A, B) fails E,
) fails E {
  each_match([first.index, second.index], filter, (entity, places) => {
    visit(entity, first.packed[places[0]], second.packed[places[1]])
  })
}

// Visits each entity that's in all three columns and that the filter allows.
pub fn join3<A: Owned, B: Owned, C: Owned, E>(
  first: Column<A>,
  second: Column<B>,
  third: Column<C>,
  filter: Filter = Filter {},
  visit: fn(Entity, A, B, C) fails E,
) fails E {
  each_match([first.index, second.index, third.index], filter, (entity, places) => {
    visit(entity, first.packed[places[0]], second.packed[places[1]], third.packed[places[2]])
  })
}

// Visits each entity that's in all the sets and that the filter allows, with its place in each set.
fn each_match<n, E>(sets: [read EntitySet; n], filter: Filter, visit: fn(Entity, [Size; n]) fails E)
    fails E {
  require n > 0

  (driver, role) = choose_driver(sets, filter)
  sieve = Sieve.new(filter, driver, role, driver.entities.size)
  var places = [[u32(0); block_size]; n]
  for start in 0..driver.entities.size by block_size {
    block = block_at(driver.entities, start)
    var matches = sieve.allowed_in(block, start, edit places[0])
    for at in 0..n {
      if role == :joined(at) {
        for k in 0..block_size { places[at][k] = u32.wrap(start) +% u32(k) }
      } else if matches != 0 {
        matches = sets[at].find_block(block, matches, edit places[at])
      }
    }

    each_in(matches, k => {
      var row: [Size; n] = [0; n]
      for at in 0..n { row[at] = places[at][k] }
      visit(block[k], row)
    })
  }
}

// Where a join's driver was named: among the joined columns, or among those that its filter
// requires. The driver's own entities don't have to be looked up there.
type Role = joined(Size) | required(Size)

// Returns the smallest of the sets that a join requires. A tie goes to the earliest.
fn choose_driver(sets: [read EntitySet], filter: Filter) -> (read EntitySet, Role) {
  require not sets.is_empty()
  tested claim sets.all(set => result.0.entities.size <= set.entities.size)
  tested claim filter.required.all(set => result.0.entities.size <= set.entities.size)
  tested claim match result.1 {
    :joined(at) => result.0.entities == sets[at].entities
    :required(at) => result.0.entities == filter.required[at].entities
  }

  var driver = sets[0], role = Role.joined(0)
  for at, set in sets {
    if set.entities.size < driver.entities.size { (driver, role) = (set, :joined(at)) }
  }

  for at, set in filter.required {
    if set.entities.size < driver.entities.size { (driver, role) = (set, :required(at)) }
  }

  (driver, role)
}
