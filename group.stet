part of columns

// Two columns that keep the entities they share at the front, in the same order. The group owns
// them, so that every insert and removal goes through it.
pub type Group<A: Owned, B: Owned> {
  pub readonly first: Column<A>,
  pub readonly second: Column<B>,
  pub readonly front_size: Size,
}
  claim fronts_match(@first.index, @second.index, @front_size)
  // No entity behind the front section is in both columns.
  claim every place in @front_size..@first.index.entities.size {
    not @second.index.has(@first.index.entities[place])
  }

pub fn Group.new() -> Group<A, B> {
  claim result.first.size() == 0 and result.second.size() == 0

  Group { first: Column.new(), second: Column.new(), front_size: 0 }
}

// Makes a group of two columns, and reorders them. It takes time in proportion to the smaller one.
pub fn Group.bind(take first: Column<A>, take second: Column<B>) -> Group<A, B> {
  claim result.first.agrees_with(old first) and result.second.agrees_with(old second)

  front_size = gather_front(edit first, edit second)
  Group { first, second, front_size }
}

pub fn Group.unbind(take self) -> (Column<A>, Column<B>) {
  claim identical(result.0, @first) and identical(result.1, @second)

  Group { first, second, .. } = take self
  (first, second)
}

// Lends the two columns for any change, such as an update that joins one of them with other
// columns. They're bound again afterward, even if the change fails, which takes time in proportion
// to the smaller one.
pub fn Group.edit_columns<A: Owned, B: Owned, E>(
  edit self,
  change: fn(edit Column<A>, edit Column<B>) fails E,
) fails E {
  var (first, second) = replace(edit self, Group.new()).unbind()
  failure = failure_of(() => change(edit first, edit second))
  self = Group.bind(first, second)
  if take failure is some(e) { fail e }
}

// The front section: the entities that are in both columns.
pub fn Group.entities(self) -> [Entity] {
  claim every entity: Entity {
    result.has(entity) == (@first.has(entity) and @second.has(entity))
  }

  claim result == @first.entities()[..@front_size] and result == @second.entities()[..@front_size]

  @first.entities()[..@front_size]
}

// Says whether an entity is in both columns.
pub fn Group.has(self, entity: Entity) -> Bool {
  claim result == (@first.has(entity) and @second.has(entity))

  @first.index.place_of(entity) is some(place) and place < @front_size
}

// These are like Column.get, and unlike `group.first.get` they can be used to change the value.
pub fn Group.get_first(self, entity: Entity) -> edit A? { @first.get(entity) }
pub fn Group.get_second(self, entity: Entity) -> edit B? { @second.get(entity) }

// Stores an entity's value in the first column, and returns the one that it replaces.
pub inline fn Group.insert_first(edit self, entity: Entity, take value: A) -> ignorable A? {
  claim identical(@first.get(entity), some(old value))
  claim identical(result, (old @first).get(entity))
  claim @first.agrees_except(old @first, entity) and @second.agrees_with(old @second)

  insert_bound(edit @first, edit @second, edit @front_size, entity, value)
}

// Stores an entity's value in the second column, and returns the one that it replaces.
pub inline fn Group.insert_second(edit self, entity: Entity, take value: B) -> ignorable B? {
  claim identical(@second.get(entity), some(old value))
  claim identical(result, (old @second).get(entity))
  claim @second.agrees_except(old @second, entity) and @first.agrees_with(old @first)

  insert_bound(edit @second, edit @first, edit @front_size, entity, value)
}

// Stores an entity's values in both columns.
pub fn Group.insert(edit self, entity: Entity, take first: A, take second: B) {
  claim identical(@first.get(entity), some(old first))
  claim identical(@second.get(entity), some(old second))
  claim @first.agrees_except(old @first, entity) and @second.agrees_except(old @second, entity)

  _ = @insert_first(entity, first)
  _ = @insert_second(entity, second)
}

// Takes an entity's value out of the first column, if it has one.
pub fn Group.remove_first(edit self, entity: Entity) -> ignorable A? {
  claim @first.get(entity) is none
  claim identical(result, (old @first).get(entity))
  claim @first.agrees_except(old @first, entity) and @second.agrees_with(old @second)

  remove_bound(edit @first, edit @second, edit @front_size, entity)
}

// Takes an entity's value out of the second column, if it has one.
pub fn Group.remove_second(edit self, entity: Entity) -> ignorable B? {
  claim @second.get(entity) is none
  claim identical(result, (old @second).get(entity))
  claim @second.agrees_except(old @second, entity) and @first.agrees_with(old @first)

  remove_bound(edit @second, edit @first, edit @front_size, entity)
}

// Removes an entity from both columns.
pub inline fn Group.remove(edit self, entity: Entity) {
  claim @first.get(entity) is none and @second.get(entity) is none
  claim @first.agrees_except(old @first, entity) and @second.agrees_except(old @second, entity)

  place = @first.index.place_of(entity) else {
    _ = @second.remove(entity)
    return
  }

  if place < @front_size {
    @front_size -= 1
    _ = @first.remove_via(entity, place, @front_size)
    _ = @second.remove_via(entity, place, @front_size)
  } else {
    _ = @first.remove_via(entity, place, place)
  }
}

// Inserts into either of a group's columns. If that completes a pair, the front grows to take it
// in.
inline fn insert_bound<T: Owned, U: Owned>(
  edit column: Column<T>,
  edit partner: Column<U>,
  edit front_size: Size,
  entity: Entity,
  take value: T,
) -> T? {
  replaced = column.insert(entity, value)

  // The partner can only have a new entity behind its front section, where there's often nothing.
  if replaced is none
      and partner.size() > front_size
      and partner.index.place_of(entity) is some(place) {
    column.move(entity, column.size() - 1, front_size)
    partner.move(entity, place, front_size)
    front_size += 1
  }

  replaced
}

// Removes from either of a group's columns. A pair first leaves the front, so that the gap is
// behind it.
inline fn remove_bound<T: Owned, U: Owned>(
  edit column: Column<T>,
  edit partner: Column<U>,
  edit front_size: Size,
  entity: Entity,
) -> T? {
  place = try column.index.place_of(entity)
  if place >= front_size { return some(column.remove_via(entity, place, place)) }
  front_size -= 1
  partner.move(entity, place, front_size)
  some(column.remove_via(entity, place, front_size))
}

// Moves the entities that two columns share to the front of both, and returns how many there are.
fn gather_front<A: Owned, B: Owned>(edit first: Column<A>, edit second: Column<B>) -> Size {
  if first.size() <= second.size() {
    gather_along(edit first, edit second)
  } else {
    gather_along(edit second, edit first)
  }
}

fn gather_along<T: Owned, U: Owned>(edit driver: Column<T>, edit partner: Column<U>) -> Size {
  claim fronts_match(driver.index, partner.index, result)
  claim every place in result..driver.size() { not partner.index.has(driver.index.entities[place]) }

  claim driver.agrees_with(old driver) and partner.agrees_with(old partner)

  // Columns that a group has lent usually come back with their front intact.
  var front_size = matching_prefix(driver.entities(), partner.entities())
  for place in front_size..driver.size() {
    invariant front_size <= place and driver.size() == (old driver).size()
    invariant fronts_match(driver.index, partner.index, front_size)
    invariant every passed in front_size..place {
      not partner.index.has(driver.index.entities[passed])
    }

    entity = driver.entities()[place]
    if partner.index.place_of(entity) is some(partner_place) {
      driver.move(entity, place, front_size)
      partner.move(entity, partner_place, front_size)
      front_size += 1
    }
  }

  front_size
}

// Counts the entities that two lists begin with in common.
simd fn matching_prefix(a: [Entity], b: [Entity]) -> Size {
  claim result <= min(a.size, b.size) and a[..result] == b[..result]

  size = min(a.size, b.size)
  var at: Size = 0
  while at + block_size <= size {
    var differences: u32 = 0
    for k in 0..block_size { differences |= a[at + k] ^ b[at + k] }
    if differences != 0 { break }
    at += block_size
  }

  while at < size and a[at] == b[at] { at += 1 }
  at
}

// Whether two sets begin with the same entities, in the same order.
spec fn fronts_match(a: EntitySet, b: EntitySet, size: Int) -> Bool {
  0 <= size <= a.entities.size
    and size <= b.entities.size
    and every place in 0..size { a.entities[place] == b.entities[place] }
}
