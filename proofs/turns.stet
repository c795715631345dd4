// Lemmas for the walks. They show that the visit in turn t is for the match at position t.

part of columns

// How many visits come before a place in the driver.
spec fn turn_at(sets: [read EntitySet], filter: Filter, driver: [Entity], place: Int) -> Int {
  opaque
  matches_along(sets, filter, driver[..max(min(place, driver.size), 0)]).size
}

proof fn turns_span_the_matches(sets: [read EntitySet], filter: Filter, driver: [Entity]) {
  claim turn_at(sets, filter, driver, 0) == 0
  claim turn_at(sets, filter, driver, driver.size) == matches_along(sets, filter, driver).size
  claim matches_along(sets, filter, driver).size <= driver.size
}

// A match takes the next turn, and any other entity takes none.
proof fn turn_of_place(sets: [read EntitySet], filter: Filter, driver: [Entity], place: Int) {
  require place >= 0

  spec turn = turn_at(sets, filter, driver, place)

  claim if place < driver.size and is_match(sets, filter, driver[place]) {
    matches_along(sets, filter, driver).get(turn) == driver[place]
      and turn_at(sets, filter, driver, place + 1) == turn + 1
  } else {
    turn_at(sets, filter, driver, place + 1) == turn
  }
}

// A block's matches take their turns in the order of their bits.
proof fn turns_of_block(
  mask: Mask,
  sets: [read EntitySet],
  filter: Filter,
  driver: [Entity],
  start: Int,
) {
  require marks_matches(mask, sets, filter, driver, start)
  claim every k in 0..block_size + 1 {
    turn_at(sets, filter, driver, start + k)
      == turn_at(sets, filter, driver, start) + bits_below(mask, k)
  } by {
    if k > 0 { turn_of_place(sets, filter, driver, start + k - 1) }
  }
}

proof fn turn_of_bit(
  mask: Mask,
  sets: [read EntitySet],
  filter: Filter,
  driver: [Entity],
  start: Int,
  k: Int,
) {
  require marks_matches(mask, sets, filter, driver, start), has_bit(mask, k)

  spec turn = turn_at(sets, filter, driver, start) + bits_below(mask, k)

  claim 0 <= start + k < driver.size
    and matches_along(sets, filter, driver).get(turn) == driver[start + k]
  claim start + k < driver.size and filter.allows(driver[start + k])

  turns_of_block(mask, sets, filter, driver, start)
  turn_of_place(sets, filter, driver, start + k)
}

proof fn end_of_block(
  mask: Mask,
  sets: [read EntitySet],
  filter: Filter,
  driver: [Entity],
  start: Int,
) {
  require marks_matches(mask, sets, filter, driver, start)

  spec next = turn_at(sets, filter, driver, start) + bits_below(mask, block_size)

  claim turn_at(sets, filter, driver, start + block_size) == next
  claim if start + block_size >= driver.size { next == matches_along(sets, filter, driver).size }
  claim bits_below(mask, 0) == 0

  turns_of_block(mask, sets, filter, driver, start)
}

// When a smaller column drives the walk of a set's front, the matches in the whole set are its
// candidates, and it passes over those that are behind the front.

spec fn in_front(set: EntitySet, front_size: Size, candidates: [Entity]) -> [Entity] {
  opaque
  candidates.filter(entity => set.place_of(entity) is some(place) and place < front_size)
}

// How many visits come before a candidate.
spec fn front_turn_at(set: EntitySet, front_size: Size, candidates: [Entity], at: Int) -> Int {
  opaque
  in_front(set, front_size, candidates[..max(min(at, candidates.size), 0)]).size
}

proof fn front_turns_span_the_matches(set: EntitySet, front_size: Size, candidates: [Entity]) {
  claim front_turn_at(set, front_size, candidates, 0) == 0
  claim in_front(set, front_size, candidates).size <= candidates.size
  claim front_turn_at(set, front_size, candidates, candidates.size)
    == in_front(set, front_size, candidates).size
}

proof fn front_turn_of_candidate(
  set: EntitySet,
  front_size: Size,
  candidates: [Entity],
  at: Int,
  place: Size,
) {
  require 0 <= at < candidates.size and set.place_of(candidates[at]) == place

  spec turn = front_turn_at(set, front_size, candidates, at)

  claim front_turn_at(set, front_size, candidates, at + 1) == turn + Int(place < front_size)
  claim if place < front_size {
    in_front(set, front_size, candidates).get(turn) == candidates[at]
  }
}

// Whichever column drives it, the walk of a front has the right matches.
proof fn matches_of_front(sets: [read EntitySet], front_size: Size, filter: Filter) {
  require sets.size == 1 and front_size <= sets[0].entities.size

  spec set = sets[0]
  spec front = set.entities[..front_size]

  claim front_matches(set, front_size, filter)
    == if filter.requires_fewer_than(front_size) {
      in_front(set, front_size, matches_of(sets, filter))
    } else {
      matches_along([], filter, front)
    }

  if filter.requires_fewer_than(front_size) {
    filtered_twice(sets, front_size, filter, filter.driver(front))
  }
}

proof fn filtered_twice(
  sets: [read EntitySet],
  front_size: Size,
  filter: Filter,
  driver: [Entity],
) {
  require sets.size == 1 and front_size <= sets[0].entities.size
  claim in_front(sets[0], front_size, matches_along(sets, filter, driver))
    == driver.filter(entity => sets[0].entities[..front_size].has(entity) and filter.allows(entity))

  if not driver.is_empty() {
    filtered_twice(sets, front_size, filter, driver[..driver.size - 1])
  }
}
