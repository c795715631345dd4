// Hands out a world's entity numbers, and knows who has each one now.

part of columns

// Names one entity for good, unlike its number, which passes to another once it's destroyed. The
// serial counts the entities that its world created before it, so no two have the same one.
pub type Handle { serial: Int, number: Entity }

Handle is Ordered

// A world's entities. They're apart from its columns, so that a visitor can use them while its join
// has the columns.
pub type Entities {
  // Each living entity's handle, to use in reading joins and in filters.
  pub readonly living: Column<Handle> = Column.new(),
  // The most recently freed number is last.
  freed: List<Entity> = [],
  next_serial: Int = 0,
}

// Creates an entity with the most recently freed number, or else the lowest that's never been used.
pub fn Entities.create(edit self) -> (Entity, Handle) {
  // If no number is free, the living have all those below their count.
  number = @freed.pop() else Entity(@living.size())
  handle = Handle { serial: @next_serial, number }
  @next_serial += 1
  @living.insert(number, handle)
  (number, handle)
}

pub fn Entities.is_alive(self, handle: Handle) -> Bool { @handle_of(handle.number) == handle }

// Returns an entity's number, or none once it has been destroyed.
pub fn Entities.number_of(self, handle: Handle) -> Entity? {
  if @is_alive(handle) { handle.number } else { none }
}

// Returns the handle of the living entity that has a number, if there is one.
pub fn Entities.handle_of(self, number: Entity) -> Handle? { @living.get(number) }

// Ends an entity's life and returns the number that this frees, or none if it was dead already.
// It's private, since the entity's values have to go too.
fn Entities.free(edit self, handle: Handle) -> Entity? {
  number = try @number_of(handle)
  @living.remove(number)
  @freed.push(number)
  number
}
