import columns { Column, Entity, Handle, World, having, join, join2, without }
import ./helpers { create_numbers, expect_no_values, healthy_world, world_of }
import ./properties { Properties }

test "a new entity gets the most recently freed number, or else the lowest unused one" {
  var (world, handles) = world_of(4)
  expect handles.filter_map(handle => world.entities.number_of(handle)) == [0, 1, 2, 3]

  expect world.destroy(handles[1]) and world.destroy(handles[3])
  expect world.entities.handle_of(3) is none and world.entities.handle_of(4_294_967_295) is none
  expect create_numbers(edit world, 3) == [3, 1, 4]
  expect world.entities.living.size() == 5
  for number in [1, 3] {
    expect not world.entities.is_alive(handles[number])
    expect world.entities.handle_of(Entity(number)) is some(heir) and heir != handles[number]
  }
}

test "a number's next owner gets no values, and the old handle can't touch it" {
  var (world, handles) = world_of(1)
  world.columns.give_all(0)
  expect world.destroy(handles[0])

  (number, heir) = world.create()
  expect number == 0
  expect_no_values(world.columns)

  world.columns.health.insert(0, 7)
  expect world.entities.number_of(handles[0]) is none
  expect not world.destroy(handles[0])
  world.with_destructions((edit properties, _, edit destructions) => {
    join(properties.health, (_, _) => destructions.request(handles[0]))
  })

  expect world.entities.is_alive(heir) and world.columns.health.get(0) == 7
  expect create_numbers(edit world, 1) == [1]
}

test "the living are joined in a column's order, and a copy of a world goes its own way" {
  var (world, handles) = world_of(5)
  world.columns.health.insert(1, 1)
  world.columns.health.insert(3, 1)
  world.destroy(handles[0])

  var visited = List<(Entity, Handle)>()
  join(world.entities.living, without(world.columns.health), (entity, handle) => {
    visited.push((entity, handle))
  })

  expect visited == [(4, handles[4]), (2, handles[2])]

  var other = copy world
  expect other.destroy(handles[2])
  expect world.entities.is_alive(handles[2])
  expect create_numbers(edit world, 1) == [0] and create_numbers(edit other, 1) == [2]
}

test "the living can filter a join, and drive it if they're the fewest" {
  var (world, handles) = world_of(3)
  world.destroy(handles[0])
  var outside = Column<()>.new()
  for entity in 0..4 { outside.insert(Entity(entity), ()) }

  var joined = List<Entity>(), required = List<Entity>(), others = List<Entity>()
  join2(outside, world.entities.living, (entity, _, _) => joined.push(entity))
  join(outside, having(world.entities.living), (entity, _) => required.push(entity))
  join(outside, without(world.entities.living), (entity, _) => others.push(entity))
  expect joined == [2, 1] and required == [2, 1] and others == [0, 3]
}

test "a join under a plain short name walks a copy, so its visitor can destroy" {
  var (world, handles) = healthy_world(4)
  health = world.columns.health
  var visited = List<Entity>()
  join(health, (entity, _) => {
    visited.push(entity)
    world.destroy(handles[3])
  })

  expect visited == [0, 1, 2, 3] and world.columns.health.entities() == [0, 1, 2]
}

test "handles can be sorted, used as keys and stored in columns" {
  var world = World.new(Column<Handle>.new())
  (_, prey) = world.create()
  (number, hunter) = world.create()
  world.columns.insert(number, prey)
  world.destroy(prey)
  (_, stranger) = world.create()
  expect world.columns.get(number) is some(target) and not world.entities.is_alive(target)

  scores = Map.of_pairs([(stranger, 1), (hunter, 2), (prey, 3)])
  expect scores.get(stranger) == 1 and scores.get(prey) == 3
  expect scores.keys().sorted() == [prey, hunter, stranger]
}

test "destroying reaches the columns in nested records and tuples" {
  var world = World.new((Column<Text>.new(), Properties {}))
  (number, handle) = world.create()
  world.columns.0.insert(number, "toad")
  world.columns.1.motion.insert_second(number, 2)
  world.destroy(handle)
  expect world.columns.0.is_empty() and world.columns.1.motion.second.is_empty()
}

test "a world that's replaced by its copy knows just what the copy did" {
  var (world, handles) = healthy_world(3)
  checkpoint = copy world
  world.destroy(handles[1])
  (number, heir) = world.create()
  expect number == 1
  world.columns.health.insert(1, 9)

  world = checkpoint
  expect handles.map(handle => world.entities.number_of(handle)) == [0, 1, 2]
  expect world.columns.health.entities() == [0, 1, 2] and world.columns.health.values() == [5, 6, 7]
  expect not world.entities.is_alive(heir)
  expect create_numbers(edit world, 1) == [3]
}
