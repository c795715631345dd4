// The loops behind every join. They find each match's places, and never touch the values.

part of columns

// Visits each entity at the front of a set that the filter allows, with its place. The front is a
// group's front section, or a whole column. It drives the join, unless the filter requires a column
// that's smaller.
fn each_in_front<E>(
  set: EntitySet,
  front_size: Size,
  filter: Filter,
  visit: fn(Entity, Size) fails E,
) fails E {
  proved require front_size <= set.entities.size

  if filter.required.any(required => required.entities.size < front_size) {
    each_match([set], filter, (entity, [place]) => if place < front_size { visit(entity, place) })
  } else if front_size < block_size and not filter.is_empty() {
    for place, entity in set.entities[..front_size] {
      if filter.allows(entity) { visit(entity, place) }
    }
  } else {
    each_allowed(set.entities[..front_size], Sieve.new(filter, set, :joined(0), front_size), visit)
  }
}

// Visits each of the driver's entities that the filter allows, with its place.
simd fn each_allowed<E>(driver: [Entity], sieve: Sieve, visit: fn(Entity, Size) fails E) fails E {
  proved require sieve.is_for(driver)

  if sieve.filter.is_empty() {
    for place in 0..driver.size { visit(driver[place], place) }
    return
  }

  var scratch = [u32(0); block_size]
  for start in 0..driver.size by block_size {
    allowed = sieve.allowed_in(driver, start, edit scratch)
    if allowed.count_ones() >= block_size - 10 and start + block_size <= driver.size {
      each_in_dense(allowed, k => visit(driver[start + k], start + k))
    } else {
      each_in(allowed, k => visit(driver[start + k], start + k))
    }
  }
}

// Visits each entity that's in all the sets and that the filter allows, with its place in each set.
fn each_match<n, E>(sets: [read EntitySet; n], filter: Filter, visit: fn(Entity, [Size; n]) fails E)
    fails E {
  require n > 0

  (driver, role) = choose_driver(sets, filter)

  // Less than a block isn't worth setting up for.
  if driver.entities.size < block_size {
    for place, entity in driver.entities {
      places = places_in(sets, role, entity, place) else continue
      if filter.allows(entity) { visit(entity, places) }
    }

    return
  }

  sieve = Sieve.new(filter, driver, role, driver.entities.size)
  var batch = [Matches<n> { mask: 0, places: [[0; block_size]; n] }; batch_size]
  for first in 0..driver.entities.size by batch_size * block_size {
    count = min(batch_size, (driver.entities.size - first).ceil_div(block_size))
    for at in 0..count {
      batch[at].find(sets, sieve, driver.entities, first + at * block_size)
    }

    for at in 0..count {
      block = block_at(driver.entities, first + at * block_size)
      each_in(batch[at].mask, k => visit(block[k], batch[at].places_of(k)))
    }
  }
}

// Returns the place in each set of the driver's entity at a place, or none if a set lacks it.
inline fn places_in<n>(
  sets: [read EntitySet; n],
  role: Role,
  entity: Entity,
  place: Size,
) -> [Size; n]? {
  proved require every at in 0..n {
    if role == :joined(at) { sets[at].place_of(entity) == place }
  }

  claim (result is not none) == every set in sets { set.has(entity) }
  claim if result is some(places) { are_places(sets, entity, places) }

  var places: [Size; n] = [0; n]
  for at in 0..n {
    places[at] = if role == :joined(at) { place } else { try sets[at].place_of(entity) }
  }

  places
}

// This many blocks are looked up before any is visited, so that their cache misses overlap.
const batch_size = 4

// The matches in one of the driver's blocks, and their places in each of a join's n sets.
type Matches<n> { mask: Mask, places: [Places; n] }

// Whether these are the matches in the block that begins at a place, and their true places.
spec fn Matches.are_in_block(
  self,
  sets: [read EntitySet; n],
  filter: Filter,
  driver: [Entity],
  start: Int,
) -> Bool {
  marks_matches(@mask, sets, filter, driver, start) and every k in 0..block_size {
    if has_bit(@mask, k) {
      every at in 0..n { sets[at].place_of(driver[start + k]) == Int(@places[at][k]) }
    }
  }
}

// Starts again with the block that begins at a place.
inline fn Matches.find(
  edit self,
  sets: [read EntitySet; n],
  sieve: Sieve,
  driver: [Entity],
  start: Size,
) {
  proved require sieve.is_for(driver) and start % block_size == 0
  proved require every at in 0..n {
    if sieve.role == :joined(at) { sets[at].entities == driver }
  }

  claim @are_in_block(sets, sieve.filter, driver, start)

  block = block_at(driver, start)
  var mask = sieve.allowed_in(driver, start, edit @places[0])
  for at in 0..n {
    invariant every k in 0..block_size {
      has_bit(mask, k)
        == (start + k < driver.size and is_match(sets[..at], sieve.filter, driver[start + k]))
    }

    invariant every k in 0..block_size {
      if has_bit(mask, k) {
        every done in 0..at {
          sets[done].place_of(driver[start + k]) == Int(@places[done][k])
        }
      }
    }

    if sieve.role == :joined(at) {
      // Only the positions past the end of the last block can wrap, and those are never read.
      for k in 0..block_size { @places[at][k] = u32(start) +% u32(k) }
    } else if mask != 0 {
      mask = sets[at].find_block(block, mask, edit @places[at])
    }
  }

  @mask = mask
}

inline fn Matches.places_of(self, k: Size) -> [Size; n] {
  claim every at in 0..n { result[at] == @places[at][k] }

  var row: [Size; n] = [0; n]
  for at in 0..n { row[at] = @places[at][k] }
  row
}

// Where a join's driver was named: among the joined columns, or among those that its filter
// requires. The driver's own entities don't have to be looked up there.
type Role = joined(Size) | required(Size)

// Returns the smallest of the sets that a join requires. A tie goes to the earliest.
fn choose_driver(sets: [read EntitySet], filter: Filter) -> (read EntitySet, Role) {
  require not sets.is_empty()
  claim sets.all(set => result.0.entities.size <= set.entities.size)
  claim filter.required.all(set => result.0.entities.size <= set.entities.size)
  claim result.0.entities == filter.driver(smallest_of(sets))
  claim match result.1 {
    :joined(at) => result.0.entities == sets[at].entities
    :required(at) => result.0.entities == filter.required[at].entities
  }

  var driver = sets[0], role = Role.joined(0)
  for at, set in sets {
    invariant driver.entities == smallest_of(sets[..max(at, 1)])

    if set.entities.size < driver.entities.size { (driver, role) = (set, :joined(at)) }
  }

  for at, set in filter.required {
    invariant driver.entities
      == if at == 0 {
        smallest_of(sets)
      } else {
        shorter(smallest_of(sets), smallest_of(filter.required[..at]))
      }

    if set.entities.size < driver.entities.size { (driver, role) = (set, :required(at)) }
  }

  (driver, role)
}
