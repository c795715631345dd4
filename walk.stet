// The loops behind every join. They find each match's places, and never touch the values.
//
// A join starts at one of two walks, and that chooses a loop. The driver is the column to walk.
//
//   each_in_front                for join, update and a group's joins, which need just one place
//     each_in_front_by_filter    if the filter requires a smaller column, which drives each_match
//     each_in_front_singly       if there's a filter, and the front is less than a block
//     each_in_front_by_block     otherwise
//   each_match                   for join2, join3, update2 and update3, which need several places
//     each_match_singly          if the driver is less than a block
//     each_match_by_block        otherwise
//
// The front has loops of its own for speed. Its places are just its positions, so it needs no
// lookups and a simple visitor becomes vector code. Each loop is a separate function because that
// keeps the proofs quick.
//
// driver.stet chooses each_match's driver, sieve.stet tests a block against a filter, and
// batch.stet finds a block's places. matches.stet says what a walk has to visit, and
// proofs/turns.stet has the lemmas that show that it does.
//
// Each loop tells its visitor the turn, which is the number of visits so far. Only proofs read
// that, so it's compiled away. Its sum can't really wrap, but a guard on it would stay in the hot
// loops.
//
// What a helper needs from its caller is a condition, `is_ready`. As a `proved require`, it would
// make every program that imports the package prove all of this again, which takes minutes.

part of columns

// Visits each entity at the front of a set that the filter allows, with its place. The front is a
// group's front section, or a whole column. It drives the join, unless the filter requires a column
// that's smaller.
internal fn each_in_front<E>(
  set: EntitySet,
  front_size: Size,
  filter: Filter,
  visit: fn(Int, Entity, Size) fails E,
) fails E {
  require front_size <= set.entities.size

  front = set.entities[..front_size]
  sets: [read EntitySet; 1] = [set]
  proof matches_of_front(sets, front_size, filter)
  prove every place in 0..front_size { set.place_of(front[place]) == place }
  if filter.requires_fewer_than(front_size) {
    each_in_front_by_filter(sets, front_size, filter, visit)
  } else if front_size < block_size and not filter.is_empty() {
    each_in_front_singly(front, filter, visit)
  } else {
    each_in_front_by_block(front, Sieve.new(filter, set, :joined(0), front_size), visit)
  }
}

// Walks the smaller column that the filter requires, and passes over the matches behind the front.
inline fn each_in_front_by_filter<E>(
  sets: [read EntitySet; 1],
  front_size: Size,
  filter: Filter,
  visit: fn(Int, Entity, Size) fails E,
) fails E {
  spec candidates = matches_of(sets, filter)
  spec matches = in_front(sets[0], front_size, candidates)
  var turn = 0
  proof front_turns_span_the_matches(sets[0], front_size, candidates)
  each_match(sets, filter, (candidate, entity, [place]) => {
    invariant turn == front_turn_at(sets[0], front_size, candidates, candidate)

    proof front_turn_of_candidate(sets[0], front_size, candidates, candidate, place)
    if place < front_size {
      prove matches.get(turn) == entity and sets[0].place_of(entity) == place
      visit(turn, entity, place)
      turn +%= 1
    }
  })

  prove turn == matches.size
}

// Asks the filter about one entity at a time, since less than a block isn't worth a sieve.
inline fn each_in_front_singly<E>(
  driver: [Entity],
  filter: Filter,
  visit: fn(Int, Entity, Size) fails E,
) fails E {
  spec matches = matches_along([], filter, driver)
  var turn = 0
  for place, entity in driver {
    invariant turn == turn_at([], filter, driver, place)

    proof turn_of_place([], filter, driver, place)
    if filter.allows(entity) {
      prove matches.get(turn) == entity
      visit(turn, entity, place)
      turn +%= 1
    }
  }

  prove turn == matches.size
}

// Sieves the front a block at a time. With no filter, it's a plain loop.
simd fn each_in_front_by_block<E>(
  driver: [Entity],
  sieve: Sieve,
  visit: fn(Int, Entity, Size) fails E,
) fails E {
  spec is_ready = sieve.is_for(driver)
  spec matches = matches_along([], sieve.filter, driver)
  if sieve.filter.is_empty() {
    for place in 0..driver.size { visit(place, driver[place], place) }
    return
  }

  var scratch = [u32(0); block_size], turn = 0
  proof turns_span_the_matches([], sieve.filter, driver)
  for start in 0..driver.size by block_size {
    invariant if is_ready { turn == turn_at([], sieve.filter, driver, start) }

    allowed = sieve.allowed_in(driver, start, edit scratch)
    proof if is_ready { end_of_block(allowed, [], sieve.filter, driver, start) }
    is_full = start + block_size <= driver.size
    each_in_block(allowed, is_full, k => {
      invariant if is_ready {
        turn == turn_at([], sieve.filter, driver, start) + bits_below(allowed, k)
      }

      proof if is_ready { turn_of_bit(allowed, [], sieve.filter, driver, start, k) }
      prove if is_ready { matches.get(turn) == driver[start + k] }
      visit(turn, driver[start + k], start + k)
      turn +%= 1
    })
  }

  prove if is_ready { turn == matches.size }
}

// Visits each entity that's in all the sets and that the filter allows, with its place in each set.
internal fn each_match<n, E>(
  sets: [read EntitySet; n],
  filter: Filter,
  visit: fn(Int, Entity, [Size; n]) fails E,
) fails E {
  require n > 0

  (driver, role) = choose_driver(sets, filter)
  prove matches_of(sets, filter) == matches_along(sets, filter, driver.entities)

  if driver.entities.size < block_size {
    each_match_singly(sets, filter, driver.entities, role, visit)
  } else {
    sieve = Sieve.new(filter, driver, role, driver.entities.size)
    each_match_by_block(sets, sieve, driver.entities, visit)
  }
}

// Looks up one entity at a time, since less than a block isn't worth a sieve and a batch.
inline fn each_match_singly<n, E>(
  sets: [read EntitySet; n],
  filter: Filter,
  driver: [Entity],
  role: Role,
  visit: fn(Int, Entity, [Size; n]) fails E,
) fails E {
  spec is_ready = role.names(sets, driver)
  spec matches = matches_along(sets, filter, driver)
  var turn = 0
  proof turns_span_the_matches(sets, filter, driver)
  for place, entity in driver {
    invariant if is_ready { turn == turn_at(sets, filter, driver, place) }

    proof turn_of_place(sets, filter, driver, place)
    places = places_in(sets, role, driver, place) else continue
    if filter.allows(entity) {
      prove if is_ready {
        matches.get(turn) == entity and are_places(sets, entity, places)
      }

      visit(turn, entity, places)
      turn +%= 1
    }
  }

  prove if is_ready { turn == matches.size }
}

// Looks up a batch of blocks, and then visits their matches.
inline fn each_match_by_block<n, E>(
  sets: [read EntitySet; n],
  sieve: Sieve,
  driver: [Entity],
  visit: fn(Int, Entity, [Size; n]) fails E,
) fails E {
  spec is_ready = sieve.is_for(driver) and sieve.role.names(sets, driver)
  spec matches = matches_along(sets, sieve.filter, driver)
  var turn = 0
  proof turns_span_the_matches(sets, sieve.filter, driver)
  var batch = [Matches<n> { mask: 0, places: [[0; block_size]; n] }; batch_size]
  for first in 0..driver.size by batch_size * block_size {
    invariant if is_ready { turn == turn_at(sets, sieve.filter, driver, first) }

    prove first % block_size == 0
    count = find_batch(edit batch, sets, sieve, driver, first)
    for at in 0..count {
      invariant if is_ready {
        turn == turn_at(sets, sieve.filter, driver, first + at * block_size)
      }

      start = first + at * block_size
      prove if is_ready { batch[at].are_in_block(sets, sieve.filter, driver, start) }
      proof if is_ready {
        end_of_block(batch[at].mask, sets, sieve.filter, driver, start)
      }

      block = block_at(driver, start)
      each_in(batch[at].mask, k => {
        invariant if is_ready {
          turn == turn_at(sets, sieve.filter, driver, start) + bits_below(batch[at].mask, k)
        }

        places = batch[at].places_of(k)
        proof if is_ready {
          turn_of_bit(batch[at].mask, sets, sieve.filter, driver, start, k)
        }

        prove if is_ready {
          matches.get(turn) == block[k] and are_places(sets, block[k], places)
        }

        visit(turn, block[k], places)
        turn +%= 1
      })
    }
  }

  prove if is_ready { turn == matches.size }
}

// Returns the place in each set of the driver's entity at a place, or none if a set lacks it.
inline fn places_in<n>(
  sets: [read EntitySet; n],
  role: Role,
  driver: [Entity],
  place: Size,
) -> [Size; n]? {
  require place < driver.size
  spec is_ready = role.names(sets, driver)

  claim if is_ready {
    (result is not none) == every set in sets { set.has(driver[place]) }
  }

  claim if is_ready and result is some(places) { are_places(sets, driver[place], places) }

  entity = driver[place]
  var places: [Size; n] = [0; n]
  for at in 0..n {
    places[at] = if role == :joined(at) { place } else { try sets[at].place_of(entity) }
  }

  places
}
