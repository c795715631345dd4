test "the last entity fills the gap that a removal leaves" {
  var set = EntitySet.new()
  for entity in 10..13 { set.push(Entity(entity)) }

  set.swap_remove(10, 0)
  expect set.entities == [12, 11]
  expect set.place_of(12) == 0 and set.place_of(11) == 1 and not set.has(10)

  set.swap_remove(11, 1)
  expect set.entities == [12] and not set.has(11)
}
