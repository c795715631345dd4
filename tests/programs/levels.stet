// Plays levels of a million entities, and then 100,000 small ones, emptying the world after each.
// It fails if the numbers don't start again, or if emptied worlds hold on to memory.
import columns { World }
import tasks
import ../properties { Properties }

const megabyte = 1_000_000

data WrongNumber { got: Int, expected: Int }
data WrongCount { got: Int, expected: Int }

fn play_level(edit world: World<Properties>, size: Size) {
  for expected in 0..size {
    (number, _) = world.create()
    if number != expected { fail WrongNumber { got: number, expected } }
    world.columns.give_all(number)
  }

  count = world.clear()
  if count != size { fail WrongCount { got: count, expected: size } }
}

fn main() {
  // There's room for one full world, but not if each of the others has kept one of its columns.
  tasks.isolated(limits: tasks.Limits { memory: 150 * megabyte }, () => {
    var worlds = List.filled_by(30, _ => World.new(Properties {}))
    for edit world in worlds { play_level(edit world, 1_000_000) }
  })

  // There's no room for each level to leave something behind.
  tasks.isolated(limits: tasks.Limits { memory: megabyte }, () => {
    var world = World.new(Properties {})
    for _ in 0..100_000 { play_level(edit world, 100) }
  })
}
