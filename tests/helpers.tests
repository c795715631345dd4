import columns { Column, Entity }

// Generated steps choose among a few entities, so that they often name the same one. These are on
// both sides of the edges of the index's pages.
pub const cast: [Entity] = [0, 1, 2, 3, 4095, 4096, 8191, 100_000]
pub type Pick = Int where 0 <= it < cast.size

// The plain version of a column.
pub type Model = Map<Entity, u8>

pub fn expect_holds(column: Column<u8>, model: Model) {
  expect column.size() == model.size and column.is_empty() == model.is_empty()
  expect column.entities().sorted() == model.keys().sorted()
  expect column.values() == column.entities().map(entity => model[entity])
  for entity in cast {
    expect column.get(entity) == model.get(entity) and column.has(entity) == model.has(entity)
  }
}
