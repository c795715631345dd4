// Creates an entity and destroys it, 20 million times over. It fails if the number isn't reused, or
// if the first handle comes back to life.
import columns { Column, Group, World }

const lives = 20_000_000

data Properties {
  health: Column<Int> = Column.new(),
  frozen: Column<()> = Column.new(),
  motion: Group<Int, Int> = Group.new(),
}

fn main() -> u8 {
  var world = World.new(Properties {})
  (_, first) = world.create()
  world.destroy(first)
  for life in 0..lives {
    (number, handle) = world.create()
    world.columns.health.insert(number, life)
    world.columns.motion.insert(number, life, life)
    if number != 0 or world.entities.is_alive(first) or not world.destroy(handle) {
      Log.line("life {life} went wrong")
      return 1
    }
  }

  0
}
