import columns { Column, Columns, Entity, World, join }
import ./helpers { Names, Scores, create_numbers, expect_no_values, healthy_world, world_of }
import ./properties { Properties }

fn visit_living(world: World<Properties>) -> List<Entity> {
  var visited = List<Entity>()
  join(world.entities.living, (entity, _) => visited.push(entity))
  visited
}

test "an emptied world has no entities or values, and its numbers start again" {
  var (world, handles) = world_of(5)
  for number in visit_living(world) { world.columns.give_all(number) }
  expect world.destroy(handles[1]) and world.destroy(handles[3])
  expect world.clear() == 3
  expect not handles.any(handle => world.entities.is_alive(handle))
  expect_no_values(world.columns)
  var visits = 0
  world.columns.motion.join((_, _, _) => visits += 1)
  expect visits == 0 and visit_living(world).is_empty()

  created = List.filled_by(4, _ => world.create())
  expect created.map(((number, _)) => number) == [0, 1, 2, 3]
  expect_no_values(world.columns)
  expect visit_living(world) == [0, 1, 2, 3]
  expect world.destroy(created[2].1) and world.destroy(created[0].1)
  expect create_numbers(edit world, 3) == [0, 2, 4]
}

test "emptying is harmless when nobody is alive" {
  var (world, _) = world_of(0)
  expect world.clear() == 0
  expect create_numbers(edit world, 1) == [0]
  expect world.clear() == 1
  expect world.clear() == 0
}

test "emptying takes values that were stored by mistake, and leaves a group bound" {
  var (world, _) = world_of(3)
  for number in visit_living(world) { world.columns.motion.insert(number, 1, 1) }
  world.columns.health.insert(4_000_000_000, 9)
  expect world.clear() == 3
  expect world.columns.health.is_empty() and not world.columns.health.has(4_000_000_000)

  expect create_numbers(edit world, 2) == [0, 1]
  edit motion = world.columns.motion
  motion.insert_first(0, 10)
  motion.insert_first(1, 20)
  motion.insert_second(1, 2)
  var visits = 0
  motion.update((_, edit position, speed, _) => {
    position += speed
    visits += 1
  })

  expect visits == 1 and motion.get_first(0) == 10 and motion.get_first(1) == 22
}

test "values that were stored by mistake go even if nobody is alive" {
  var (world, _) = world_of(0)
  world.columns.frozen.insert(0, ())
  world.columns.motion.insert(4_294_967_295, 1, 1)
  world.columns.motion.insert_second(7, 1)
  expect world.clear() == 0
  expect_no_values(world.columns)
}

test "emptying a world leaves its copy alone" {
  var (world, handles) = healthy_world(3)
  var other = copy world
  world.clear()
  expect other.entities.living.values() == handles
  expect other.columns.health.entities() == [0, 1, 2] and other.columns.health.values() == [5, 6, 7]
  expect create_numbers(edit other, 1) == [3] and create_numbers(edit world, 1) == [0]
}

test "a snapshot from before the emptying knows the old entities, and not the new" {
  var (world, handles) = world_of(2)
  snapshot = world.entities.snapshot()
  world.clear()
  (number, heir) = world.create()
  handles.push(heir)

  expect number == 0
  expect handles.map(handle => snapshot.number_of(handle)) == [0, 1, none]
  expect not snapshot.is_alive(heir)
  expect handles.map(handle => world.entities.is_alive(handle)) == [false, false, true]
}

// Empties the world at entity 0, and returns the entities that the join visited.
fn empty_during_join(edit world: World<Properties>, health: Column<Int>) -> List<Entity> {
  var visited = List<Entity>()
  join(health, (entity, _) => {
    visited.push(entity)
    if entity == 0 { world.clear() }
  })

  visited
}

test "a helper that's passed a world and its column walks a copy, so its visitor can empty it" {
  var (world, _) = healthy_world(3)
  expect empty_during_join(edit world, world.columns.health) == [0, 1, 2]
  expect world.entities.living.is_empty() and world.columns.health.is_empty()
}

test "a handle from before the emptying can't touch its number's next owner" {
  var (world, handles) = world_of(2)
  world.destroy(handles[0])
  world.clear()
  heirs = List.filled_by(2, _ => world.create().1)
  for handle in handles {
    expect world.entities.number_of(handle) is none and heirs.all(heir => handle < heir)
    expect not world.destroy(handle)
    world.with_destructions((_, _, edit destructions) => destructions.request(handle))
  }

  expect world.entities.living.values() == heirs
}

test "emptying reaches the columns in nested records, tuples and private fields" {
  var world = World.new((Names.new(), Properties {}))
  (number, _) = world.create()
  world.columns.0.insert(number, "toad")
  world.columns.1.motion.insert_second(number, 2)
  expect world.clear() == 1
  expect world.columns.0.is_empty()
  expect_no_values(world.columns.1)
}

test "a world that's never emptied doesn't need Clearable columns" {
  var world = World.new(Scores {})
  (number, handle) = world.create()
  world.columns.scores[number] = 1
  expect world.destroy(handle) and world.columns.scores.is_empty()
}

// Unlike Names, this record with a private field leaves out Clearable.
type Titles { titles: Column<Text> = Column.new() }

Titles is Columns { may edit }

test "nor does it need them in a record with private fields" {
  var world = World.new(Titles {})
  (number, handle) = world.create()
  world.columns.titles.insert(number, "sir")
  expect world.destroy(handle) and world.columns.titles.is_empty()
}
