import columns { Entity, World }
import sim
import ./helpers { world_of }
import ./properties { Properties }

// Creates entities that have every property, and then destroys them all.
fn live_and_die(edit world: World<Properties>, count: Entity) {
  for _ in 0..count {
    (number, _) = world.create()
    world.columns.give_all(number)
  }

  for number in 0..count {
    handle = world.entities.handle_of(number) else panic("the lowest numbers are used first")
    world.destroy(handle)
  }
}

test "a world needs no more memory until more entities are alive at once" {
  count: Entity = each(1, 100)
  var (world, _) = world_of(0)
  live_and_die(edit world, count)
  allocated = sim.bytes_allocated(() => {
    for _ in 0..10_000 / count { live_and_die(edit world, count) }
  })

  expect allocated == 0
}

test "repeating a request takes no memory" {
  var (world, handles) = world_of(1)
  world.with_destructions((_, _, edit destructions) => {
    destructions.request(handles[0])
    allocated = sim.bytes_allocated(() => {
      for _ in 0..1000 { destructions.request(handles[0]) }
    })

    expect allocated == 0
  })
}

// A world that had kept any memory would use it again, and so ask for less.
test "an emptied world has no memory left over, and needs just what a new one does" {
  count: Entity = each(1, 100, 2000)
  var (world, _) = world_of(0)
  world.columns.health.insert(4_000_000_000, 9)
  live_and_die(edit world, count)
  expect sim.bytes_allocated(() => _ = world.clear()) == 0

  var (new_world, _) = world_of(0)
  needed = sim.bytes_allocated(() => live_and_die(edit new_world, count))
  expect needed > 0 and sim.bytes_allocated(() => live_and_die(edit world, count)) == needed
}
