import random
import ./block { all_of }
import ./entity_set { EntitySet }
import ../tests/helpers { DistinctNumbering, Numbering, cast }

fn table_of(entities: [Entity]) -> PlaceTable {
  var places = PlaceTable.new()
  for size in 1..=entities.size { places.add_last(entities[..size]) }
  places
}

test "neighbors across a window's edge keep their own places" {
  var places = table_of([5000])
  first = places.window.start
  outside = each(first - 1, first + places.window.size)
  inside = if outside < first { outside + 1 } else { outside - 1 }
  places.set(inside, 7)
  places.set(outside, 0)
  expect places.get(inside) == 7 and places.get(outside) == 0
  expect places.get(0) is none and places.get(10_000) is none

  places.unset(outside)
  expect places.get(inside) == 7 and places.get(outside) is none
}

test "the entities of the generated tests are on both sides of a window's start and of its end" {
  lowest = table_of([cast[0]]).window
  end = lowest.start + lowest.size
  expect cast.has(end - 1) and cast.has(end)

  start = table_of([cast[cast.size - 1]]).window.start
  expect cast.has(start - 1) and cast.has(start)
  expect cast.all(first => cast.any(entity => not table_of([first]).covers(entity)))
}

test "the largest entity takes a few slots, and can have the last place" {
  var places = table_of([0xffff_ffff])
  expect places.slots.size < 100

  window = places.window
  places = PlaceTable { ..places, is_wide: true, slots: List.filled(bytes_for(window, true), 0xff) }
  places.set(0xffff_ffff, max_places - 1)
  expect places.get(0xffff_ffff) == max_places - 1 and places.get(5) is none
}

test "slots widen when a place no longer fits in two bytes" {
  entities = List.filled_by(65_536, n => Entity(n))
  var places = PlaceTable.new()
  places.rebuild(entities[..65_535])
  expect not places.is_wide and places.get(65_534) == 65_534 and places.get(65_535) is none

  places.add_last(entities)
  expect places.is_wide and entities.all(entity => places.get(entity) == Int(entity))
  places.unset(65_535)
  expect places.get(65_535) is none and places.get(65_534) == 65_534
}

// The numbers are inside the window, on both sides of it, and at the far end of the range.
test "a block's lookups agree with single ones" (seed: u32, wanted: Mask, is_wide: Bool) {
  var rng = random.new(seed)
  window = Window { start: each(0, 30), size: each(0, 1, 80) }
  slots = List.filled(bytes_for(window, is_wide), u8(0xff))
  var places = PlaceTable { window, is_wide, slots, strays: Map() }
  last_place = if is_wide { max_places - 1 } else { 0xfffe }
  for n in -20..130 {
    if rng.chance(0.5) {
      places.set(Entity.wrap(n), [n + 20, last_place][rng.below(2)])
    }
  }

  block = List.filled_by(each(1, 63, 64), _ => Entity.wrap(rng.below(150) - 20))
  var found_places = [u32(0); block_size]
  found = places.get_block(block, wanted & all_of(block), edit found_places)
  expect found & ~wanted == 0
  each_in(wanted & all_of(block), k => {
    expect places.get(block[k]) == if (found >> k) & 1 == 0 { none } else { Int(found_places[k]) }
  })
}

test "a window grows over numbers that count up, and doesn't hide a stray" {
  stray = Entity(each(150, 0xffff_ffff))
  entities = [0, stray] + List.filled_by(300, n => Entity(n + 1)).filter(entity => entity != stray)
  places = table_of(entities)
  for place, entity in entities { expect places.get(entity) == place }
  expect places.covers(250) and places.window.size < 500
}

test "a window moves on with numbers that keep counting up" {
  var places = table_of([0]), entities: List<Entity> = [0]
  for n in 1..=2000 {
    if n > 20 { places.unset(entities.remove(1)) }
    entities.push(Entity(n * 50))
    places.add_last(entities)
  }

  expect places.window.size < 2000 and places.strays.size <= 2 and places.get(0) == 0
}

test "the shots get the slots, when each ship is added with seven of them" {
  entities = List.filled_by(30_000, n => Entity(if n % 8 == 0 { n / 8 } else { (1 << 24) + n }))
  expect table_of(entities).strays.size < entities.size / 4
}

fn each_numbering() -> DistinctNumbering { each(Numbering.all.filter_map(DistinctNumbering.of)) }

// A table and its list, with a count of the work that changing it has caused.
type Meter {
  places: PlaceTable = PlaceTable.new(),
  entities: List<Entity> = [],
  reindexed: Size = 0,
  filled: Size = 0,
  reviewed: Size = 0,
}

fn Meter.add(edit self, entity: Entity) {
  (inserts, was_wide, slots) = (@places.waits.inserts, @places.is_wide, @places.slots.size)
  @entities.push(entity)
  @places.add_last(@entities)

  // add_last claims that only a rebuild does either of these.
  if @places.waits.inserts != inserts + 1 or @places.is_wide != was_wide {
    @reindexed += @entities.size
    @filled += @places.slots.size
  } else {
    @filled += @places.slots.size - slots
  }
}

fn Meter.remove(edit self, place: Size) {
  @places.unset(@entities.swap_remove(place))
  if place < @entities.size { @places.set(@entities[place], place) }
  (removals, window) = (@places.waits.removals, @places.window)
  @places.note_removal(@entities)
  if @places.waits.removals < removals { @reviewed += @entities.size }
  if @places.window != window {
    @reindexed += @entities.size
    @filled += @places.slots.size
  }
}

// The limits are for each insert, and are the same whatever the size of the column.
fn Meter.expect_constant_work(self, inserts: Size) {
  expect @reindexed <= 18 * inserts and @filled <= 16_384 * inserts

  // There can't be more removals than inserts.
  expect @reviewed <= 16 * inserts
}

test "an insert's share of the rebuilds is constant while a column grows, or replaces its entities" {
  set_time_limit(120s)
  numbering = each_numbering()
  size = each(5, 300, 10_000, 100_000)
  var meter = Meter {}
  for n in 0..100_000 {
    if n >= size { meter.remove(n % size) }
    meter.add(numbering.entity(n))
  }

  meter.expect_constant_work(100_000)
}

test "a column that hovers where its slots widen isn't rebuilt at each crossing" {
  set_time_limit(120s)
  numbering = each_numbering()
  var meter = Meter {}
  for n in 0..150_000 {
    if meter.entities.size == 65_537 {
      for place in 0..4 { meter.remove(place) }
    }

    meter.add(numbering.entity(n))
  }

  meter.expect_constant_work(150_000)
}

test "a removal's share of the rebuilds is constant while a column shrinks, with an insert now and then" {
  set_time_limit(120s)
  numbering = each_numbering()
  var meter = Meter {}, rng = random.new(0)
  for n in 0..20_000 { meter.add(numbering.entity(n)) }
  for n in 20_000..25_000 {
    for _ in 0..5 { meter.remove(rng.below(meter.entities.size)) }
    meter.add(numbering.entity(n))
    if meter.entities.size < 5 { break }
  }

  meter.expect_constant_work(25_000)
}

// When the next level is loaded, and the order in which the last one's entities are removed.
type Loading = before | meanwhile | after
type Unloading = oldest_first | newest_first | shuffled

fn remove(edit set: EntitySet, entity: Entity) {
  set.swap_remove(entity, set.place_of(entity) else panic("the entity was pushed"))
}

// A lookup of a stray is several times slower, so their share says how fast a join is.
fn expect_slots_follow(
  numbering: DistinctNumbering,
  loading: Loading,
  unloading: Unloading,
  seed: u32,
) {
  var rng = random.new(seed)
  (count, stride) = (500 + rng.below(1500), 1 + rng.below(20))
  next = List.filled_by(count, n => Entity(3_000_000_000 + n * stride))
  var last = List.filled_by(count * [1, 2, 10][rng.below(3)], n => numbering.entity(n))
  last.retain(entity => not next[0] <= entity <= next[count - 1])

  var set = EntitySet.new(), loaded = 0
  for entity in last { set.push(entity) }
  if unloading is :newest_first { last.reverse() }
  if unloading is :shuffled { rng.shuffle(edit last) }
  for at, entity in last {
    due = match loading {
      :before => count
      :meanwhile => count * at / last.size
      :after => 0
    }

    for arriving in next[loaded..due] { set.push(arriving) }
    loaded = due
    remove(edit set, entity)
  }

  for arriving in next[loaded..] { set.push(arriving) }
  expect set.entities.sorted() == next
  expect set.places.strays.size <= count / 8
}

test "a level's entities get slots, however and whenever the last level was unloaded" (
  numbering: DistinctNumbering,
  loading: Loading,
  unloading: Unloading,
  seed: u32,
) {
  expect_slots_follow(numbering, loading, unloading, seed)
}

test "a level gets slots if it's loaded after one that left the table a long wait" {
  expect_slots_follow(:widening_gaps, :after, :shuffled, 253)
}

test "a level gets slots if it outgrows its window while the last is still being unloaded" {
  expect_slots_follow(:up, :meanwhile, :oldest_first, 4_294_967_294)
}
