// Runs a whole simulation as an ordinary caller would write it. It prints a summary of the final
// world, which depends on the order of every join, so two builds can be compared by their output.
import columns { Column, Entity, Group, Handle, World, join, join3, update2, without }
import random

data Vector { x: F32, y: F32 }

// Whether a new entity takes the number of one that was removed, or one that's never been used.
type Numbering = reused | fresh

const time_step: F32 = 0.016
const full_health: F32 = 100

data Properties {
  motion: Group<Vector, Vector> = Group.new(),
  health: Column<F32> = Column.new(),
  team: Column<u8> = Column.new(),
  armor: Column<F32> = Column.new(),
  burning: Column<F32> = Column.new(),
  frozen: Column<()> = Column.new(),
  wind: Column<Vector> = Column.new(),
}

fn draw_vector(edit rng: random.Rng) -> Vector {
  (x, y) = rng.float32_pair()
  Vector { x, y }
}

fn Properties.add_entity(edit self, entity: Entity, edit rng: random.Rng) {
  @motion.insert_first(entity, draw_vector(edit rng))
  if rng.chance(0.75) { @motion.insert_second(entity, draw_vector(edit rng)) }
  if rng.chance(0.6) { @health.insert(entity, full_health) }
  if rng.chance(0.5) { @team.insert(entity, u8(entity % 4)) }
  if rng.chance(0.3) { @armor.insert(entity, 0.25) }
  if rng.chance(0.05) { @burning.insert(entity, 2) }
  if rng.chance(0.05) { @frozen.insert(entity, ()) }
  if rng.chance(0.01) { @wind.insert(entity, draw_vector(edit rng)) }
}

fn Properties.remove_entity(edit self, entity: Entity) {
  @motion.remove(entity)
  @health.remove(entity)
  @team.remove(entity)
  @armor.remove(entity)
  @burning.remove(entity)
  @frozen.remove(entity)
  @wind.remove(entity)
}

fn Properties.move_entities(edit self) {
  @motion.update(without(@frozen), (_, edit position, speed, _) => {
    position.x += speed.x * time_step
    position.y += speed.y * time_step
  })
}

fn Properties.heal(edit self) {
  update2(edit @health, edit @armor, without(@burning), (_, edit health, armor, _) => {
    health += armor * time_step
  })
}

fn Properties.burn(edit self) {
  update2(edit @health, edit @burning, (entity, edit health, damage, edit removals) => {
    health -= damage
    if health <= 0 { removals.first.request(entity) }
  })
}

fn Properties.survey(self) -> F32 {
  var total: F32 = 0
  join3(@motion.first, @health, @team, (_, position, health, team) => {
    total += position.x + position.y + health * F32(team)
  })

  total
}

fn Properties.blow(edit self) {
  @motion.edit_columns((_, edit speeds) => {
    update2(edit speeds, edit @wind, (_, edit speed, wind, _) => {
      speed.x += wind.x * time_step
      speed.y += wind.y * time_step
    })
  })
}

// Returns the sum of what they read.
fn Properties.run_joins(edit self) -> F32 {
  @move_entities()
  @heal()
  @burn()
  total = @survey()
  @blow()
  total
}

fn Properties.look_up(self, choose: fn() -> Entity) -> F32 {
  var total: F32 = 0
  for _ in 0..@motion.first.size() / 20 {
    entity = choose()
    if @motion.first.get(entity) is some(position) { total += position.x }
    if @health.get(entity) is some(health) { total += health }
  }

  total
}

fn Properties.summary(self, total: F64) -> Text {
  var order: u64 = 0
  join(@motion.first, (entity, _) => order = order *% 31 +% u64(entity))
  "{@motion.front_size} moving, {@health.size()} with health, total {total}, order {order}"
}

// Entities whose numbers the program hands out itself.
type ByHand {
  properties: Properties = Properties {},
  live: List<Entity> = [],
  freed: List<Entity> = [],
  next_number: Entity = 0,
  rng: random.Rng = random.new(1),
}

fn ByHand.add_entity(edit self) {
  entity = @freed.pop() else replace(edit @next_number, @next_number + 1)
  @live.push(entity)
  @properties.add_entity(entity, edit @rng)
}

fn ByHand.replace_entities(edit self, numbering: Numbering) {
  count = @live.size / 100
  for _ in 0..count {
    entity = @live.swap_remove(@rng.below(@live.size))
    @properties.remove_entity(entity)
    if numbering is :reused { @freed.push(entity) }
  }

  for _ in 0..count { @add_entity() }
}

fn simulate_by_hand(entities: Entity, frames: Size, numbering: Numbering) -> Text {
  var units = ByHand {}, total: F64 = 0
  for _ in 0..entities { units.add_entity() }
  for _ in 0..frames {
    total += units.properties.run_joins()
    total += units.properties.look_up(() => units.live[units.rng.below(units.live.size)])
    units.replace_entities(numbering)
  }

  units.properties.summary(total)
}

// The same entities in a world, where they're remembered by their handles.
type InWorld {
  world: World<Properties> = World.new(Properties {}),
  live: List<Handle> = [],
  rng: random.Rng = random.new(1),
}

fn InWorld.add_entity(edit self) {
  (entity, handle) = @world.create()
  @live.push(handle)
  @world.columns.add_entity(entity, edit @rng)
}

fn InWorld.look_up(edit self) -> F32 {
  @world.columns.look_up(() => {
    handle = @live[@rng.below(@live.size)]
    @world.entities.number_of(handle) else panic("a destroyed entity leaves the list")
  })
}

fn InWorld.replace_entities(edit self) {
  count = @live.size / 100
  for _ in 0..count { @world.destroy(@live.swap_remove(@rng.below(@live.size))) }
  for _ in 0..count { @add_entity() }
}

fn simulate_in_world(entities: Entity, frames: Size) -> Text {
  var units = InWorld {}, total: F64 = 0
  for _ in 0..entities { units.add_entity() }
  for _ in 0..frames {
    total += units.world.columns.run_joins()
    total += units.look_up()
    units.replace_entities()
  }

  units.world.columns.summary(total)
}

// Returns none if there's no such mode.
fn simulate_mode(entities: Entity, frames: Size, mode: Str) -> Text? {
  if mode == "world" { return simulate_in_world(entities, frames) }
  simulate_by_hand(entities, frames, try Numbering.from_name(mode))
}

fn main() -> u8 {
  if Env.args() is [first, second, third]
      and Entity.of(first.to_int() else -1) is some(entities)
      and Size.of(second.to_int() else -1) is some(frames)
      and simulate_mode(entities, frames, third.utf8_lossy()) is some(summary) {
    Console.print(summary)
    return 0
  }

  Log.line("usage: simulation ENTITIES FRAMES reused|fresh|world")
  2
}
