// Tests a block of the driver's entities against a filter, and answers with a mask.

part of columns

// A filter, made ready to test the blocks of one join's driver.
type Sieve {
  filter: read Filter,
  role: Role,
  // How many of the driver's entities the join walks.
  size: Size,
  // For each block, the entities that are in a rare excluded column. It's empty if none is rare.
  struck: List<Mask> = [],
}

// Whether a sieve was made for a walk along these entities.
spec fn Sieve.is_for(self, driver: [Entity]) -> Bool {
  opaque
  @size == driver.size
    and @role.skips_safely(@filter, driver)
    and @has_struck(@filter.excluded, driver)
}

// Whether the struck entities are exactly the driver's that are in a rare one of these sets.
spec fn Sieve.has_struck(self, sets: [read EntitySet], driver: [Entity]) -> Bool {
  every place in 0..driver.size {
    @is_struck(place) == any set in sets { @is_rare(set) and set.has(driver[place]) }
  }
}

spec fn Sieve.is_struck(self, place: Int) -> Bool {
  @struck.get(place / block_size) is some(mask) and has_bit(mask, place % block_size)
}

// The driver's entities aren't looked up in the required column that has its role.
spec fn Role.skips_safely(self, filter: Filter, driver: [Entity]) -> Bool {
  opaque
  every at, set in filter.required {
    if self == :required(at) {
      every entity in driver { set.has(entity) }
    }
  }
}

inline fn Sieve.new(filter: Filter, driver: EntitySet, role: Role, size: Size) -> Sieve {
  require size <= driver.entities.size
  claim if role.skips_safely(filter, driver.entities[..size]) {
    result.is_for(driver.entities[..size])
  }

  claim identical(result.filter, filter) and result.role == role

  // A large excluded column is never walked, since that would cost more than walking the driver.
  claim before Sieve.strike(_, excluded, _) { excluded.entities.size < size }

  var sieve = Sieve { filter, role, size }
  for at, set in filter.excluded {
    // The rare sets so far have been struck.
    invariant sieve.has_struck(filter.excluded[..at], driver.entities[..size])

    if sieve.is_rare(set) { sieve.strike(set, driver) }
  }

  sieve
}

// It's quicker to look up a rare column's entities in the driver, than the driver's in that column.
inline fn Sieve.is_rare(self, set: EntitySet) -> Bool { set.entities.size < @size / 4 }

fn Sieve.strike(edit self, excluded: EntitySet, driver: EntitySet) {
  require @size <= driver.entities.size
  claim every place in 0..@size {
    @is_struck(place) == ((old self).is_struck(place) or excluded.has(driver.entities[place]))
  }

  @struck.grow_to(@size.ceil_div(block_size), 0)
  var places = [u32(0); block_size]
  for start in 0..excluded.entities.size by block_size {
    invariant @has_struck_up_to(old self, excluded, driver, start)

    block = block_at(excluded.entities, start)
    found = driver.find_block(block, all_of(block), edit places)
    prove every place in 0..@size {
      if excluded.place_of(driver.entities[place]) is some(at)
          and start <= at < start + block_size {
        block[at - start] == driver.entities[place]
          and has_bit(found, at - start)
          and places[at - start] == place
      }
    }

    each_in(found, k => {
      invariant @has_struck_up_to(old self, excluded, driver, start + k)

      place = Int(places[k])
      if place < @size { @strike_place(place) }
    })
  }
}

inline fn Sieve.strike_place(edit self, place: Size) {
  claim every other in 0..@size {
    @is_struck(other) == (other == place or (old self).is_struck(other))
  }

  @struck[place / block_size] |= Mask(1) << (place % block_size)
}

// Whether the entities before a place in an excluded set have been struck, and no others.
spec fn Sieve.has_struck_up_to(
  self,
  before: Sieve,
  excluded: EntitySet,
  driver: EntitySet,
  end: Int,
) -> Bool {
  @size <= driver.entities.size and every place in 0..@size {
    @is_struck(place)
      == (before.is_struck(place)
        or (excluded.place_of(driver.entities[place]) is some(at) and at < end))
  }
}

// Returns which entities the filter allows, in the driver's block that starts at a place.
inline fn Sieve.allowed_in(self, driver: [Entity], start: Size, edit scratch: Places) -> Mask {
  spec is_ready = @is_for(driver) and start % block_size == 0

  claim if is_ready { marks_matches(result, [], @filter, driver, start) }

  block = block_at(driver, start)
  var allowed = all_of(block)
  if not @struck.is_empty() { allowed &= ~@struck[start / block_size] }
  for at, set in @filter.required {
    invariant not is_ready or every k in 0..block_size {
      has_bit(allowed, k)
        == (k < block.size
          and not @is_struck(start + k)
          and every passed in @filter.required[..at] { passed.has(block[k]) })
    }

    if allowed != 0 and @role != :required(at) {
      allowed = set.find_block(block, allowed, edit scratch)
    }
  }

  spec required = allowed
  for at, set in @filter.excluded {
    invariant not is_ready or every k in 0..block_size {
      has_bit(allowed, k)
        == (k < block.size
          and has_bit(required, k)
          and every passed in @filter.excluded[..at] { not passed.has(block[k]) })
    }

    if allowed != 0 and not @is_rare(set) {
      allowed &= ~set.find_block(block, allowed, edit scratch)
    }
  }

  allowed
}
