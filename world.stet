// A world owns its columns, so that destroying an entity can't miss one of them.

part of columns

// What a world keeps its values in: a column, a group, or a record or tuple of any number of these.
pub trait Columns: Owned edits {
  remove_values(edit self, entity: Entity)

  // A type with a remove_values of its own gets this default, and so isn't checked.
  internal has_values(self) -> Bool { false }
}

// Here and for a group, remove_values is marked inline because the compiler wouldn't choose that.
// As calls, they cost a world's simulation 2% more instructions.
pub Column<T: Owned> is Columns {
  inline fn remove_values(edit self, entity: Entity) { _ = @remove(entity) }
  fn has_values(self) -> Bool { not @is_empty() }
}

pub Group<A: Owned, B: Owned> is Columns {
  inline fn remove_values(edit self, entity: Entity) { @remove(entity) }
  fn has_values(self) -> Bool { @first.has_values() or @second.has_values() }
}

every record of Columns is Columns {
  fn remove_values(edit self, entity: Entity) {
    for part in Self { self[part].remove_values(entity) }
  }

  fn has_values(self) -> Bool {
    for part in Self {
      if self[part].has_values() { return true }
    }

    false
  }
}

// What a world needs of its columns to be emptied. It's apart from Columns, so that a type with a
// remove_values of its own only has to meet it in a program that empties a world.
pub trait Clearable edits {
  // Leaves the columns as new ones are, with no values and no memory.
  remove_all_values(edit self)
}

pub Column<T: Owned> is Clearable {
  fn remove_all_values(edit self) { @clear() }
}

pub Group<A: Owned, B: Owned> is Clearable {
  fn remove_all_values(edit self) { self = Group.new() }
}

every record of Clearable is Clearable {
  fn remove_all_values(edit self) {
    for part in Self { self[part].remove_all_values() }
  }
}

pub type World<C: Columns> { pub columns: C, pub readonly entities: Entities }
  // No method revives a destroyed entity. In with_destructions that also depends on the caller's
  // closure, so a claim there would give every importing program a proof to make. It's left out,
  // and the type that it lends keeps the rule instead (see lending.stet).
  claim every method except [with_destructions] { @entities.remembers_deaths_of(old @entities) }

// Makes a world with no entities, and panics if its columns have a value for one to inherit.
pub fn World.new(take columns: C) -> World<C> {
  claim result.entities.living.is_empty() and result.entities.free_numbers().is_empty()
  claim identical(result.columns, old columns)

  if columns.has_values() { panic("a new world's columns have to be empty") }
  World { columns, entities: Entities { loan: () } }
}

// Creates an entity, and returns its number and its handle. A visitor calls `create` on the
// entities that with_destructions lends.
pub fn World.create(edit self) -> (Entity, Handle) { @entities.create() }

// Removes an entity's values from every column, and frees its number. Returns false, and changes
// nothing, if it was dead already.
pub fn World.destroy(edit self, handle: Handle) -> ignorable Bool {
  number = @entities.free(handle) else return false
  @columns.remove_values(number)
  true
}

// Destroys every entity, and returns how many were alive. It empties every column, frees their
// memory and starts the numbers again from 0. No earlier handle is ever alive again.
pub fn World.clear<C: Columns + Clearable>(edit self) -> ignorable Size {
  count = @entities.living.size()
  @entities.free_all()
  @columns.remove_all_values()
  count
}
