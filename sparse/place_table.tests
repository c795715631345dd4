import random
import ./block { all_of }
import ../tests/helpers { cast }

fn table_of(entities: [Entity]) -> PlaceTable {
  var places = PlaceTable.new()
  for size in 1..=entities.size { places.add_last(entities[..size]) }
  places
}

test "neighbors across a window's edge keep their own places" {
  var places = table_of([5000])
  first = places.window.start
  outside = each(first - 1, first + places.window.size)
  inside = if outside < first { outside + 1 } else { outside - 1 }
  places.set(inside, 7)
  places.set(outside, 0)
  expect places.get(inside) == 7 and places.get(outside) == 0
  expect places.get(0) is none and places.get(10_000) is none

  places.unset(outside)
  expect places.get(inside) == 7 and places.get(outside) is none
}

test "the entities of the generated tests are on both sides of a window's start and of its end" {
  lowest = table_of([cast[0]]).window
  end = lowest.start + lowest.size
  expect cast.has(end - 1) and cast.has(end)

  start = table_of([cast[cast.size - 1]]).window.start
  expect cast.has(start - 1) and cast.has(start)
  expect cast.all(first => cast.any(entity => not table_of([first]).covers(entity)))
}

test "the largest entity takes a few slots, and can have the last place" {
  var places = table_of([0xffff_ffff])
  expect places.slots.size < 100

  window = places.window
  places = PlaceTable { ..places, is_wide: true, slots: List.filled(bytes_for(window, true), 0xff) }
  places.set(0xffff_ffff, max_places - 1)
  expect places.get(0xffff_ffff) == max_places - 1 and places.get(5) is none
}

test "slots widen when a place no longer fits in two bytes" {
  entities = List.filled_by(65_536, n => Entity(n))
  var places = PlaceTable.new()
  places.rebuild(entities[..65_535])
  expect not places.is_wide and places.get(65_534) == 65_534 and places.get(65_535) is none

  places.add_last(entities)
  expect places.is_wide and entities.all(entity => places.get(entity) == Int(entity))
  places.unset(65_535)
  expect places.get(65_535) is none and places.get(65_534) == 65_534
}

// The numbers are inside the window, on both sides of it, and at the far end of the range.
test "a block's lookups agree with single ones" (seed: u32, wanted: Mask, is_wide: Bool) {
  var rng = random.new(seed)
  window = Window { start: each(0, 30), size: each(0, 1, 80) }
  slots = List.filled(bytes_for(window, is_wide), u8(0xff))
  var places = PlaceTable { window, is_wide, slots, strays: Map(), patience: 0 }
  last_place = if is_wide { max_places - 1 } else { 0xfffe }
  for n in -20..130 {
    if rng.chance(0.5) {
      places.set(Entity.wrap(n), [n + 20, last_place][rng.below(2)])
    }
  }

  block = List.filled_by(each(1, 63, 64), _ => Entity.wrap(rng.below(150) - 20))
  var found_places = [u32(0); block_size]
  found = places.get_block(block, wanted & all_of(block), edit found_places)
  expect found & ~wanted == 0
  each_in(wanted & all_of(block), k => {
    expect places.get(block[k]) == if (found >> k) & 1 == 0 { none } else { Int(found_places[k]) }
  })
}

test "a window grows over numbers that count up, and doesn't hide a stray" {
  stray = Entity(each(150, 0xffff_ffff))
  entities = [0, stray] + List.filled_by(300, n => Entity(n + 1)).filter(entity => entity != stray)
  places = table_of(entities)
  for place, entity in entities { expect places.get(entity) == place }
  expect places.covers(250) and places.window.size < 500
}

test "a window moves on with numbers that keep counting up" {
  var places = table_of([0]), entities: List<Entity> = [0]
  for n in 1..=2000 {
    if n > 20 { places.unset(entities.remove(1)) }
    entities.push(Entity(n * 50))
    places.add_last(entities)
  }

  expect places.window.size < 2000 and places.strays.size <= 2 and places.get(0) == 0
}
