// Joins that read their columns. Each one walks its smallest required column, in that column's
// order, and stops at the first visit that fails. update.stet has those that edit, and
// group_join.stet has a group's. They all hand values to the visitor, and leave the search to
// walk.stet, which begins with a map of its loops.

part of columns

// Visits each entity that's in the column and that the filter allows.
pub fn join<A: Owned, E>(
  column: Column<A>,
  filter: Filter = Filter {},
  visit: fn(Entity, A) fails E,
) fails E {
  each_in_front(column.index, column.size(), filter, (_, entity, place) => {
    visit(entity, column.packed[place])
  })
}

// Visits each entity that's in both columns and that the filter allows.
pub fn join2<A: Owned, B: Owned, E>(
  first: Column<A>,
  second: Column<B>,
  filter: Filter = Filter {},
  visit: fn(Entity, A, B) fails E,
) fails E {
  each_match([first.index, second.index], filter, (_, entity, places) => {
    visit(entity, first.packed[places[0]], second.packed[places[1]])
  })
}

// Visits each entity that's in all three columns and that the filter allows.
pub fn join3<A: Owned, B: Owned, C: Owned, E>(
  first: Column<A>,
  second: Column<B>,
  third: Column<C>,
  filter: Filter = Filter {},
  visit: fn(Entity, A, B, C) fails E,
) fails E {
  each_match([first.index, second.index, third.index], filter, (_, entity, places) => {
    visit(entity, first.packed[places[0]], second.packed[places[1]], third.packed[places[2]])
  })
}
