// The removals that a visitor asks for. They wait until its join has ended, because a removal moves
// another entity, which the join would then skip or visit twice.

part of columns

// The entities that will be removed from one column.
pub type Removals { requested: List<Entity> = [] }

// The removals from each of a join's columns, in the order that the columns were passed.
pub data Removals2 { first: Removals = Removals {}, second: Removals = Removals {} }

pub data Removals3 {
  first: Removals = Removals {},
  second: Removals = Removals {},
  third: Removals = Removals {},
}

// Asks for any entity to be removed once the join has ended. It's harmless to ask twice, or for an
// entity that the column doesn't have.
pub fn Removals.request(edit self, entity: Entity) { @requested.push(entity) }

// Asks for an entity to be removed from both columns.
pub fn Removals2.request(edit self, entity: Entity) {
  @first.request(entity)
  @second.request(entity)
}

// Asks for an entity to be removed from all three columns.
pub fn Removals3.request(edit self, entity: Entity) {
  @first.request(entity)
  @second.request(entity)
  @third.request(entity)
}

fn Removals.apply<T: Owned>(self, edit column: Column<T>) {
  for entity in @requested { _ = column.remove(entity) }
}
