// A world owns its columns, so that destroying an entity can't miss one of them.

part of columns

// What a world keeps its values in: a column, a group, or a record or tuple of any number of these.
pub trait Columns: Owned edits { remove_values(edit self, entity: Entity) }

pub Column<T: Owned> is Columns {
  fn remove_values(edit self, entity: Entity) { _ = @remove(entity) }
}

pub Group<A: Owned, B: Owned> is Columns {
  fn remove_values(edit self, entity: Entity) { @remove(entity) }
}

every record of Columns is Columns {
  fn remove_values(edit self, entity: Entity) {
    for part in Self { self[part].remove_values(entity) }
  }
}

pub type World<C: Columns> { pub columns: C, pub entities: Entities }

// Makes a world with no entities, so its columns should be empty.
pub fn World.new(take columns: C) -> World<C> {
  claim result.entities.living.is_empty() and result.entities.free_numbers().is_empty()
  claim identical(result.columns, old columns)

  World { columns, entities: Entities {} }
}

// Removes an entity's values from every column, and frees its number. Returns false, and changes
// nothing, if it was dead already.
pub fn World.destroy(edit self, handle: Handle) -> ignorable Bool {
  number = @entities.free(handle) else return false
  @columns.remove_values(number)
  true
}
