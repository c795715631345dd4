import columns { Entities, Entity, Handle, World, join, update, without }
import ./helpers { create_numbers, healthy_world, world_of }
import ./properties { Properties }

data Stop { at: Entity }

test "a group's update still visits the entities whose destruction it requests" {
  var (world, handles) = world_of(4)
  for number in 0..4 {
    world.columns.motion.insert_first(Entity(number), 10 * number)
  }

  for number in [0, 1, 3] { world.columns.motion.insert_second(Entity(number), 1) }

  var visits = 0
  world.with_destructions((edit properties, _, edit destructions) => {
    properties.motion.update((entity, edit position, speed, _) => {
      visits += 1
      position += speed
      if entity == 0 {
        for number in [0, 2] { destructions.request(handles[number]) }
      }
    })
  })

  motion = world.columns.motion
  expect visits == 3
  expect motion.first.size() == 2 and motion.first.get(1) == 11 and motion.first.get(3) == 31
  expect motion.entities().sorted() == [1, 3]
  expect motion.first.entities() == motion.second.entities()
}

// Adds 1 to each health. At entity 0 it requests the destruction of 2, 0 and 2, and creates one.
fn heal(
  edit world: World<Properties>,
  handles: [Handle],
  last: Entity?,
  edit visited: List<Entity>,
) {
  world.with_destructions((edit properties, edit entities, edit destructions) => {
    update(edit properties.health, (entity, edit health, _) => {
      visited.push(entity)
      health += 1
      if entity == 0 {
        for number in [2, 0, 2] { destructions.request(handles[number]) }
        (number, handle) = entities.create()
        expect number == 4 and entities.is_alive(handle)
      }

      expect entities.number_of(handles[entity]) == entity
      if entity == last { fail Stop { at: entity } }
    })
  })
}

test "destructions follow the join, in the order first requested" {
  var (world, handles) = healthy_world(4)
  var visited = List<Entity>()
  heal(edit world, handles, none, edit visited)

  health = world.columns.health
  expect visited == [0, 1, 2, 3]
  expect health.size() == 2 and health.get(1) == 7 and health.get(3) == 9
  expect create_numbers(edit world, 3) == [0, 2, 5]
}

test "a join that fails keeps its creations and destructions" {
  var (world, handles) = healthy_world(4)
  var visited = List<Entity>()
  expect heal(edit world, handles, 1, edit visited) fails Stop { at: 1 }

  health = world.columns.health
  expect world.entities.living.entities().sorted() == [1, 3, 4]
  expect health.size() == 2 and health.get(1) == 7 and health.get(3) == 8
}

test "an inner join's requests wait for the outer one" {
  var (world, handles) = healthy_world(3)
  var outer = 0, inner = 0
  world.with_destructions((edit properties, _, edit destructions) => {
    join(properties.health, (_, _) => {
      outer += 1
      join(properties.health, (entity, _) => {
        inner += 1
        destructions.request(handles[entity])
      })
    })
  })

  expect outer == 3 and inner == 9
  expect world.entities.living.is_empty()
  expect create_numbers(edit world, 3) == [2, 1, 0]
}

test "a request waits for the wrapper to end, and not just for its own join" {
  var (world, handles) = healthy_world(3)
  var visited = List<Entity>()
  world.with_destructions((edit properties, _, edit destructions) => {
    join(properties.health, (_, _) => destructions.request(handles[0]))
    join(properties.health, (entity, _) => visited.push(entity))
  })

  expect visited == [0, 1, 2]
  expect world.columns.health.entities() == [2, 1] and world.columns.health.values() == [7, 6]
  expect create_numbers(edit world, 1) == [0]
}

test "a join's removals come before its destructions" {
  var (world, handles) = healthy_world(5)
  world.with_destructions((edit properties, _, edit destructions) => {
    update(edit properties.health, (_, _, edit removals) => {
      destructions.request(handles[0])
      removals.request(1)
    })
  })

  // The other order would leave 4, 3 and 2.
  expect world.columns.health.entities() == [3, 4, 2]
}

test "a join of the living can request destructions" {
  var (world, _) = healthy_world(2)
  _ = create_numbers(edit world, 3)
  world.with_destructions((edit properties, edit entities, edit destructions) => {
    join(entities.living, without(properties.health), (_, handle) => {
      destructions.request(handle)
      expect entities.is_alive(handle)
    })
  })

  expect world.entities.living.entities() == [0, 1]
}

fn count_alive<L>(entities: Entities<L>, handles: [Handle]) -> Int {
  handles.count(handle => entities.is_alive(handle))
}

test "entities can be passed to a helper and saved to ask later, whether or not they're lent" {
  var (world, handles) = world_of(2)
  var saved = [world.entities].list()
  world.with_destructions((_, edit entities, edit destructions) => {
    handles.push(entities.create().1)
    saved.push(entities.snapshot())
    for handle in handles { destructions.request(handle) }
    expect count_alive(entities, handles) == 3
  })

  expect count_alive(world.entities, handles) == 0
  expect saved.map(entities => count_alive(entities, handles)) == [2, 3]
}

test "one world's wrapper can be inside another's, and create entities in both" {
  var (outer, _) = world_of(1), (inner, _) = world_of(2)
  outer.with_destructions((_, edit ours, _) => {
    inner.with_destructions((_, edit theirs, _) => {
      expect ours.create().0 == 1 and theirs.create().0 == 2
    })
  })

  expect outer.entities.living.size() == 2 and inner.entities.living.size() == 3
}
