part of columns

// A filter, made ready to test the blocks of one join's driver.
type Sieve {
  filter: read Filter,
  role: Role,
  // How many of the driver's entities the join walks.
  size: Size,
  // For each block, the entities that are in a rare excluded column. It's empty if none is rare.
  struck: List<Mask> = [],
}

inline fn Sieve.new(filter: Filter, driver: EntitySet, role: Role, size: Size) -> Sieve {
  var sieve = Sieve { filter, role, size }
  for set in filter.excluded {
    if sieve.is_rare(set) { sieve.strike(set, driver) }
  }

  sieve
}

// It's quicker to look up a rare column's entities in the driver, than the driver's in that column.
inline fn Sieve.is_rare(self, set: EntitySet) -> Bool { set.entities.size < @size / 4 }

fn Sieve.strike(edit self, excluded: EntitySet, driver: EntitySet) {
  @struck.grow_to(@size.ceil_div(block_size), 0)
  var places = [u32(0); block_size]
  for start in 0..excluded.entities.size by block_size {
    block = block_at(excluded.entities, start)
    each_in(driver.find_block(block, all_of(block), edit places), k => {
      place = Int(places[k])
      if place < @size {
        @struck[place / block_size] |= Mask(1) << (place % block_size)
      }
    })
  }
}

// Returns which entities the filter allows, in the driver's block that starts at a place.
inline fn Sieve.allowed_in(self, block: [Entity], start: Size, edit scratch: Places) -> Mask {
  var allowed = all_of(block)
  if not @struck.is_empty() { allowed &= ~@struck[start / block_size] }
  for at, set in @filter.required {
    if allowed != 0 and @role != :required(at) {
      allowed = set.find_block(block, allowed, edit scratch)
    }
  }

  for set in @filter.excluded {
    if allowed != 0 and not @is_rare(set) {
      allowed &= ~set.find_block(block, allowed, edit scratch)
    }
  }

  allowed
}
