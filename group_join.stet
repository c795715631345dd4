// Joins over a group. A pair's values are at the same place in both columns, so walking the front
// section needs no lookups.

part of columns

// Like join2 on the group's columns.
pub fn Group.join<A: Owned, B: Owned, E>(
  self,
  filter: Filter = Filter {},
  visit: fn(Entity, A, B) fails E,
) fails E {
  each_in_front(@first.index, @front_size, filter, (entity, place) => {
    visit(entity, @first.packed[place], @second.packed[place])
  })
}

// Like update2 on the group's columns.
pub fn Group.update<A: Owned, B: Owned, E>(
  edit self,
  filter: Filter = Filter {},
  visit: fn(Entity, edit A, edit B, edit Removals2) fails E,
) fails E {
  var removals = Removals2 {}
  failure = failure_of(() => each_in_front(@first.index, @front_size, filter, (entity, place) => {
    visit(entity, edit @first.packed[place], edit @second.packed[place], edit removals)
  }))

  for entity in removals.first.requested { _ = @remove_first(entity) }
  for entity in removals.second.requested { _ = @remove_second(entity) }
  if take failure is some(e) { fail e }
}

// Lends the two columns for any change, such as an update that joins one of them with other
// columns. They're bound again afterward, even if the change fails, which takes time in proportion
// to the smaller one.
pub fn Group.edit_columns<A: Owned, B: Owned, E>(
  edit self,
  change: fn(edit Column<A>, edit Column<B>) fails E,
) fails E {
  var (first, second) = replace(edit self, Group.new()).unbind()
  failure = failure_of(() => change(edit first, edit second))
  self = Group.bind(first, second)
  if take failure is some(e) { fail e }
}

// Visits each entity in a set's front section that the filter allows, with its place. The front
// drives the join, unless the filter requires a column that's smaller.
fn each_in_front<E>(
  set: EntitySet,
  front_size: Size,
  filter: Filter,
  visit: fn(Entity, Size) fails E,
) fails E {
  if filter.required.any(required => required.entities.size < front_size) {
    each_match([set], filter, (entity, [place]) => if place < front_size { visit(entity, place) })
  } else if front_size < block_size and not filter.is_empty() {
    for place, entity in set.entities[..front_size] {
      if filter.allows(entity) { visit(entity, place) }
    }
  } else {
    each_allowed(set.entities[..front_size], Sieve.new(filter, set, :joined(0), front_size), visit)
  }
}

// Visits each of the driver's entities that the filter allows, with its place.
simd fn each_allowed<E>(driver: [Entity], sieve: Sieve, visit: fn(Entity, Size) fails E) fails E {
  simd512.enable()

  if sieve.filter.is_empty() {
    for place in 0..driver.size { visit(driver[place], place) }
    return
  }

  var scratch = [u32(0); block_size]
  for start in 0..driver.size by block_size {
    allowed = sieve.allowed_in(block_at(driver, start), start, edit scratch)
    if allowed.count_ones() >= block_size - 10 and start + block_size <= driver.size {
      each_in_dense(allowed, k => visit(driver[start + k], start + k))
    } else {
      each_in(allowed, k => visit(driver[start + k], start + k))
    }
  }
}
