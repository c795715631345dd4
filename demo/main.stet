// Creatures walk along a road toward a fire. Those that reach it burn until they've run past it.
import columns { Column, Entity, Group, having, join2, join3, update, without }

data Position { x: Int }
data Speed { per_turn: Int }

const fire_start = 4
const fire_end = 6

// This program chooses its own entity numbers, so it needs no World.
type Road {
  names: Column<Text> = Column.new(),
  health: Column<Int> = Column.new(),
  asleep: Column<()> = Column.new(),
  burning: Column<()> = Column.new(),
  // Positions and speeds are used together in every turn, so they're kept side by side.
  motion: Group<Position, Speed> = Group.new(),
}

fn Road.add_creature(edit self, entity: Entity, name: Str, per_turn: Int) {
  @names.insert(entity, name)
  @health.insert(entity, 2)
  @motion.insert(entity, Position { x: 0 }, Speed { per_turn })
}

fn Road.move_creatures(edit self) {
  @burning.clear()
  @motion.update(without(@asleep), (entity, edit position, speed, _) => {
    position.x += speed.per_turn

    // A column that isn't part of the join can be changed at once.
    if fire_start <= position.x <= fire_end { @burning.insert(entity, ()) }
  })
}

fn Road.burn_creatures(edit self) {
  update(edit @health, having(@burning), (entity, edit health, edit removals) => {
    health -= 1
    if health == 0 {
      removals.request(entity)
      @motion.remove_second(entity)
    }
  })
}

fn Road.print(self) {
  join3(@names, @motion.first, @health, (_, name, position, health) => {
    Console.print("{name} is at {position.x} with health {health}")
  })

  join2(@names, @motion.first, without(@health), (_, name, position) => {
    Console.print("{name} lies at {position.x}")
  })
}

fn main() {
  var road = Road {}
  road.add_creature(1, "hare", per_turn: 5)
  road.add_creature(2, "toad", per_turn: 2)
  road.add_creature(3, "bear", per_turn: 3)
  road.asleep.insert(3, ())
  road.names.insert(4, "rock")
  road.motion.insert_first(4, Position { x: 9 })

  for _ in 0..4 {
    road.move_creatures()
    road.burn_creatures()
  }

  road.print()
}
