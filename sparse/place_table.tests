fn table_of(entities: [Entity]) -> PlaceTable {
  var places = PlaceTable.new()
  for size in 1..=entities.size { places.add_last(entities[..size]) }
  places
}

test "neighbors across a window's edge keep their own places" {
  var places = table_of([5000])
  first = places.window.start
  outside = each(first - 1, first + places.window.size)
  inside = if outside < first { outside + 1 } else { outside - 1 }
  places.set(inside, 7)
  places.set(outside, 0)
  expect places.get(inside) == 7 and places.get(outside) == 0
  expect places.get(0) is none and places.get(10_000) is none

  places.unset(outside)
  expect places.get(inside) == 7 and places.get(outside) is none
}

test "the largest entity takes a few slots, and can have the last place" {
  var places = table_of([0xffff_ffff])
  expect places.slots.size < 100

  window = places.window
  places = PlaceTable { ..places, is_wide: true, slots: List.filled(bytes_for(window, true), 0xff) }
  places.set(0xffff_ffff, max_places - 1)
  expect places.get(0xffff_ffff) == max_places - 1 and places.get(5) is none
}

test "slots widen when a place no longer fits in two bytes" {
  entities = List.filled_by(65_536, n => Entity(n))
  var places = PlaceTable.new()
  places.rebuild(entities[..65_535])
  expect not places.is_wide and places.get(65_534) == 65_534 and places.get(65_535) is none

  places.add_last(entities)
  expect places.is_wide and entities.all(entity => places.get(entity) == Int(entity))
  places.unset(65_535)
  expect places.get(65_535) is none and places.get(65_534) == 65_534
}
