part of columns

// Narrows a join by any number of columns whose values the visitor isn't given, as in
// `having(enemies).without(frozen)`. It borrows them, so they can't change while it's in use.
pub type Filter { required: List<read EntitySet> = [], excluded: List<read EntitySet> = [] }

// Returns a filter that allows every entity.
pub fn Filter.new() -> Filter {
  claim every entity: Entity { result.allows(entity) }
  claim every joined: List<Entity> { result.driver(joined) == joined }

  Filter {}
}

// Returns a filter that allows only the entities in a column.
pub fn having<T: Owned>(column: Column<T>) -> Filter {
  claim every entity: Entity { result.allows(entity) == column.has(entity) }
  claim every joined: List<Entity> { result.driver(joined) == shorter(joined, column.entities()) }

  Filter.new().having(column)
}

// Returns a filter that allows only the entities that aren't in a column.
pub fn without<T: Owned>(column: Column<T>) -> Filter {
  claim every entity: Entity { result.allows(entity) == not column.has(entity) }
  claim every joined: List<Entity> { result.driver(joined) == joined }

  Filter.new().without(column)
}

pub fn Filter.having<T: Owned>(take self, column: Column<T>) -> Filter {
  claim every entity: Entity {
    result.allows(entity) == (@allows(entity) and column.has(entity))
  }

  claim every joined: List<Entity> {
    result.driver(joined) == shorter(@driver(joined), column.entities())
  }

  @required.push(column.index)
  self
}

pub fn Filter.without<T: Owned>(take self, column: Column<T>) -> Filter {
  claim every entity: Entity {
    result.allows(entity) == (@allows(entity) and not column.has(entity))
  }

  claim every joined: List<Entity> { result.driver(joined) == @driver(joined) }

  @excluded.push(column.index)
  self
}

pub fn Filter.allows(self, entity: Entity) -> Bool {
  @required.all(set => set.has(entity)) and not @excluded.any(set => set.has(entity))
}

inline fn Filter.is_empty(self) -> Bool { @required.is_empty() and @excluded.is_empty() }

inline fn Filter.requires_fewer_than(self, size: Size) -> Bool {
  @required.any(set => set.entities.size < size)
}
