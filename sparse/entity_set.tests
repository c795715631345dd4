test "the last entity fills the gap that a removal leaves" {
  var set = EntitySet.new()
  for entity in 10..13 { set.push(Entity(entity)) }

  set.swap_remove(10, 0)
  expect set.entities == [12, 11]
  expect set.place_of(12) == 0 and set.place_of(11) == 1 and not set.has(10)

  set.swap_remove(11, 1)
  expect set.entities == [12] and not set.has(11)
}

test "a set whose numbers keep counting up still finds an old entity" {
  var set = EntitySet.new()
  set.push(0)
  for n in 1..=2000 {
    set.push(Entity(n * 50))
    if n > 20 {
      oldest = Entity((n - 20) * 50)
      set.swap_remove(oldest, try set.place_of(oldest))
    }
  }

  expect set.entities.size == 21 and set.place_of(0) == 0 and not set.has(1980 * 50)
  for place, entity in set.entities { expect set.place_of(entity) == place }
}
