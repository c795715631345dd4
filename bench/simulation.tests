test "the numbers that new entities get don't change how many there are" {
  var units = ByHand {}
  for _ in 0..300 { units.add_entity() }
  units.replace_entities(:reused)
  expect units.properties.motion.first.size() == 300 and units.next_number == 300

  units.replace_entities(:fresh)
  expect units.properties.motion.first.size() == 300 and units.next_number == 303
}

// These summaries come from the package's first version, which looked up one entity at a time.
test "a small simulation ends as it always has" {
  expect simulate_by_hand(600, 60, :reused)
    == "456 moving, 367 with health, total 1612665.9552001953, order 4279396788461402050"
  expect simulate_by_hand(600, 60, :fresh)
    == "456 moving, 367 with health, total 1708501.4981689453, order 10449279017689776246"
}

test "a world ends just as reusing numbers by hand does" {
  expect simulate_in_world(600, 60) == simulate_by_hand(600, 60, :reused)
}
