// Creates an entity and destroys it, 20 million times over. It fails if the number isn't reused, or
// if the first handle comes back to life.
import columns { World }
import ../properties { Properties }

const lives = 20_000_000

data WrongLife { life: Int }

fn main() {
  var world = World.new(Properties {})
  (_, first) = world.create()
  world.destroy(first)
  for life in 0..lives {
    (number, handle) = world.create()
    world.columns.health.insert(number, life)
    world.columns.motion.insert(number, life, life)
    if number != 0 or world.entities.is_alive(first) or not world.destroy(handle) {
      fail WrongLife { life }
    }
  }
}
