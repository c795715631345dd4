// Hands out a world's entity numbers, and knows who has each one now.

part of columns

// Names one entity for good, unlike its number, which passes to another once it's destroyed. The
// serial counts the entities that its world created before it, so no two have the same one.
pub type Handle { serial: Int, number: Entity }

Handle is Ordered

// A world's entities. They're apart from its columns, so that a visitor can use them while its join
// has the columns. L is () in a world, and Loan while they're lent, for the reason in lending.stet.
pub type Entities<L = ()> {
  // Each living entity's handle, to use in reading joins and in filters.
  pub readonly living: Column<Handle> = Column.new(),
  // The most recently freed number is last.
  freed: List<Entity> = [],
  next_serial: Int = 0,
  loan: L,
}
  claim every number: Entity {
    if @living.get(number) is some(handle) {
      handle.number == number and handle.serial < @next_serial
    }
  }
  // The numbers that have been used are the lowest, and each is either living or freed, once.
  claim every number: Entity {
    Int(@living.has(number)) + @freed.count_of(number) == Int(number < @living.size() + @freed.size)
  }
  claim every method { @remembers_deaths_of(old self) }

// Creates an entity with the most recently freed number, or else the lowest that's never been used.
pub fn Entities.create(edit self) -> (Entity, Handle) {
  claim @number_of(result.1) == result.0 and not (old self).has_issued(result.1)
  claim (old self).handle_of(result.0) is none
  claim @agrees_except(old self, result.1) and @living.size() == (old self).living.size() + 1
  claim if (old self).free_numbers().is_empty() {
    @free_numbers().is_empty() and every lower: Entity {
      if lower < result.0 { (old self).handle_of(lower) is not none }
    }
  } else {
    (old self).free_numbers() == @free_numbers() + [result.0]
  }

  // If no number is free, the living have all those below their count.
  number = @freed.pop() else Entity(@living.size())
  handle = Handle { serial: @next_serial, number }
  @next_serial += 1
  @living.insert(number, handle)
  (number, handle)
}

pub fn Entities.is_alive(self, handle: Handle) -> Bool { @handle_of(handle.number) == handle }

// Returns an entity's number, or none once it has been destroyed.
pub fn Entities.number_of(self, handle: Handle) -> Entity? {
  claim (result is not none) == @is_alive(handle)
  claim if result is some(number) { @handle_of(number) == handle }

  if @is_alive(handle) { handle.number } else { none }
}

// Returns the handle of the living entity that has a number, if there is one.
pub fn Entities.handle_of(self, number: Entity) -> Handle? { @living.get(number) }

// Returns a copy to ask about handles later. Unlike `copy`, it also works on lent entities.
pub fn Entities.snapshot(self) -> Entities {
  Entities { living: @living, freed: @freed, next_serial: @next_serial, loan: () }
}

// Ends an entity's life and returns the number that this frees, or none if it was dead already.
// It's private, since the entity's values have to go too.
fn Entities.free(edit self, handle: Handle) -> Entity? {
  claim result == (old self).number_of(handle)
  claim not @is_alive(handle) and @agrees_except(old self, handle)
  claim if result is some(freed) {
    @freed == old @freed + [freed] and @living.size() == (old self).living.size() - 1
  } else {
    identical(self, old self)
  }

  number = try @number_of(handle)
  @living.remove(number)
  @freed.push(number)
  number
}

// Ends every life, and starts the numbers again. The serials carry on, or a new entity would get an
// old one's handle.
fn Entities.free_all(edit self) { (@living, @freed) = (Column.new(), []) }

// The numbers that have been freed and are still free, in the order that they were freed.
internal spec fn Entities.free_numbers(self) -> [Entity] { @freed }

// Whether a handle is too old for a later creation to return.
spec fn Entities.has_issued(self, handle: Handle) -> Bool { handle.serial < @next_serial }

internal spec fn Entities.has_destroyed(self, handle: Handle) -> Bool {
  @has_issued(handle) and not @is_alive(handle)
}

spec fn Entities.remembers_deaths_of(self, before: Entities<L>) -> Bool {
  every handle: Handle {
    if before.has_destroyed(handle) { @has_destroyed(handle) }
  }
}

// Whether the same entities are alive, with the same numbers, apart from one.
spec fn Entities.agrees_except(self, before: Entities<L>, changed: Handle) -> Bool {
  every handle: Handle {
    handle == changed or @number_of(handle) == before.number_of(handle)
  }
}
