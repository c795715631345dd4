import columns { Column, Entity, Group, having, join2, update }

// Generated tests use only a few entities, so this one has thousands, spread over all the numbers.
test "a large world stays in order through a round of removals" {
  var group = Group<Int, Int>.new(), marked = Column<()>.new(), entities = List<Entity>()
  for n in 0..30_000 {
    entity = Entity(0xffff_ffff - (n % 100) * 43_000_000 - n / 100)
    entities.push(entity)
    if n % 2 == 0 { group.insert_first(entity, n) }
    if n % 3 == 0 { group.insert_second(entity, -n) }
    if n % 5 == 0 { marked.insert(entity, ()) }
  }

  expect group.front_size == 5000
  group.update(having(marked), (entity, _, _, edit removals) => removals.first.request(entity))
  expect group.front_size == 4000 and group.first.size() == 14_000 and group.second.size() == 10_000

  var visited = List<Entity>()
  join2(group.first, group.second, (entity, n, negated) => {
    expect entity == entities[n] and negated == -n and n % 6 == 0 and n % 5 != 0
    visited.push(entity)
  })

  expect visited == group.entities()

  update(edit marked, (entity, _, edit removals) => removals.request(entity))
  expect marked.is_empty()
}
