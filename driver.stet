// Chooses the column that a join walks.

part of columns

// Where a join's driver was named: among the joined columns, or among those that its filter
// requires. The driver's own entities don't have to be looked up there.
type Role = joined(Size) | required(Size)

// Whether a role that's among the joined sets is that of one with the driver's entities.
spec fn Role.names(self, sets: [read EntitySet], driver: [Entity]) -> Bool {
  opaque
  every at, set in sets {
    if self == :joined(at) { set.entities == driver }
  }
}

// Returns the smallest of the sets that a join requires. A tie goes to the earliest.
fn choose_driver(sets: [read EntitySet], filter: Filter) -> (read EntitySet, Role) {
  require not sets.is_empty()
  claim sets.all(set => result.0.entities.size <= set.entities.size)
  claim filter.required.all(set => result.0.entities.size <= set.entities.size)
  claim result.0.entities == filter.driver(smallest_of(sets))
  claim result.1.names(sets, result.0.entities) and result.1.skips_safely(filter, result.0.entities)
  claim match result.1 {
    :joined(at) => result.0.entities == sets[at].entities
    :required(at) => result.0.entities == filter.required[at].entities
  }

  var driver = sets[0], role = Role.joined(0)
  for at, set in sets {
    invariant driver.entities == smallest_of(sets[..max(at, 1)])

    if set.entities.size < driver.entities.size { (driver, role) = (set, :joined(at)) }
  }

  for at, set in filter.required {
    invariant driver.entities
      == if at == 0 {
        smallest_of(sets)
      } else {
        shorter(smallest_of(sets), smallest_of(filter.required[..at]))
      }

    if set.entities.size < driver.entities.size { (driver, role) = (set, :required(at)) }
  }

  (driver, role)
}
