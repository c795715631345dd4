// The removals that a visitor asks for. They wait until its join has ended, because a removal moves
// another entity, which the join would then skip or visit twice.

part of columns

// The entities that will be removed from one column.
pub type Removals {
  // Each is here once, in the order first requested.
  requested: List<Entity> = [],
  // The same entities, as a mask for each block of numbers. A Set of them would be far larger when
  // a whole level goes, and so slower.
  masks: Map<Entity, Mask> = Map(),
}
  claim every entity: Entity {
    @requested.count_of(entity)
      == Int(@masks.get(entity / block_size) is some(mask) and has_bit(mask, entity % block_size))
  }

// The removals from each of a join's columns, in the order that the columns were passed.
pub data Removals2 { first: Removals = Removals {}, second: Removals = Removals {} }

pub data Removals3 {
  first: Removals = Removals {},
  second: Removals = Removals {},
  third: Removals = Removals {},
}

// Asks for any entity to be removed once the join has ended. It's harmless to ask twice, or for an
// entity that the column doesn't have.
pub fn Removals.request(edit self, entity: Entity) {
  claim @adds(old self, entity)

  edit mask = @masks.get_or_insert(entity / block_size, 0)
  bit = Mask(1) << (entity % block_size)
  if mask & bit != 0 { return }
  mask |= bit
  @requested.push(entity)
}

// Asks for an entity to be removed from both columns.
pub fn Removals2.request(edit self, entity: Entity) {
  claim @first.adds(old @first, entity)
  claim @second.adds(old @second, entity)

  @first.request(entity)
  @second.request(entity)
}

// Asks for an entity to be removed from all three columns.
pub fn Removals3.request(edit self, entity: Entity) {
  claim @first.adds(old @first, entity)
  claim @second.adds(old @second, entity)
  claim @third.adds(old @third, entity)

  @first.request(entity)
  @second.request(entity)
  @third.request(entity)
}

fn Removals.apply<T: Owned>(self, edit column: Column<T>) {
  claim column.lacks_just(old column, @requested)

  for at, entity in @requested {
    invariant column.lacks_just(old column, @requested[..at])

    _ = column.remove(entity)
  }
}

fn Removals2.apply_to_group<A: Owned, B: Owned>(self, edit group: Group<A, B>) {
  claim group.first.lacks_just((old group).first, @first.requested)
  claim group.second.lacks_just((old group).second, @second.requested)

  for at, entity in @first.requested {
    invariant group.first.lacks_just((old group).first, @first.requested[..at])

    // Breaking a pair reorders the second column, but leaves its values alone.
    invariant group.second.agrees_with((old group).second)

    _ = group.remove_first(entity)
  }

  for at, entity in @second.requested {
    // The first column is finished.
    invariant group.first.lacks_just((old group).first, @first.requested)

    // The second has lost what was requested so far.
    invariant group.second.lacks_just((old group).second, @second.requested[..at])

    _ = group.remove_second(entity)
  }
}

// The earlier requests, and then a new one if it wasn't among them. Destructions use this too.
spec fn with_request<T: Equal + Copy>(earlier: [T], request: T) -> [T] {
  if earlier.has(request) { earlier } else { earlier + [request] }
}

spec fn Removals.adds(self, before: Removals, entity: Entity) -> Bool {
  @requested == with_request(before.requested, entity)
}

// Whether a column shows just these removals, and a value that was stored for one entity before
// them.
internal spec fn Removals.follow_edit(
  self,
  column: Column<Int>,
  before: Column<Int>,
  edited: Entity,
  value: Int,
) -> Bool {
  every entity: Entity {
    column.get(entity)
      == if @requested.has(entity) {
        none
      } else if entity == edited {
        some(value)
      } else {
        before.get(entity)
      }
  }
}

// Whether a column has lost these entities, and has every other value that it had before.
spec fn Column.lacks_just(self, before: Column<T>, removed: [Entity]) -> Bool {
  every entity: Entity {
    if removed.has(entity) {
      @get(entity) is none
    } else {
      identical(@get(entity), before.get(entity))
    }
  }
}
