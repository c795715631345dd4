// Creates and destroys entities at random beside the plain version, directly and from all eight
// joins, empties the world between levels, and compares every answer and every order.
import columns {
  Column, Destructions, Entity, Group, Handle, LentEntities, World, join, join2, join3, update,
  update2, update3,
}
import random
import ./helpers { Stop }
import ./plain { PlainColumn, PlainWorld, plain_join }

data Properties {
  a: Column<Int> = Column.new(),
  b: Column<Int> = Column.new(),
  c: Column<Int> = Column.new(),
  group: Group<Int, Int> = Group.new(),
}

type Joined = one | two | three | group

// The plain world, with the real one's handle for each id.
type Shadow {
  rng: random.Rng,
  plain: PlainWorld = PlainWorld {},
  handles: List<Handle> = [],
  // What the current join's visitor has done.
  visited: List<Entity> = [],
  requested: List<Size> = [],
  has_failed: Bool = false,
}

fn Shadow.note_creation(edit self, created: (Entity, Handle)) -> ignorable Entity {
  (number, handle) = created
  expect number == @plain.create() and not @handles.has(handle)
  @handles.push(handle)
  number
}

fn Shadow.give_values(edit self, edit properties: Properties, entity: Entity) {
  for at in 0..5 {
    if @rng.chance(0.2) { continue }
    value = @rng.below(1_000_000)
    replaced = match at {
      0 => properties.a.insert(entity, value)
      1 => properties.b.insert(entity, value)
      2 => properties.c.insert(entity, value)
      3 => properties.group.insert_first(entity, value)
      else => properties.group.insert_second(entity, value)
    }

    expect replaced is none
    if at < 3 {
      @plain.columns[at].insert(entity, value)
    } else {
      @plain.group.insert(at - 3, entity, value)
    }
  }
}

fn Shadow.visit(
  edit self,
  entity: Entity,
  edit entities: LentEntities,
  edit destructions: Destructions,
) {
  @visited.push(entity)
  expect entities.handle_of(entity) == @plain.living.get(entity).map(id => @handles[id])
  if @rng.chance(0.2) {
    id = @rng.below(@handles.size)
    destructions.request(@handles[id])
    @requested.push(id)
  }

  if @rng.chance(0.05) { @note_creation(entities.create()) }
  @has_failed = @rng.chance(0.01)
  if @has_failed { fail Stop {} }
}

fn read_join(properties: Properties, joined: Joined, visit: fn(Entity) fails Stop) {
  match joined {
    :one => join(properties.a, (entity, _) => visit(entity))
    :two => join2(properties.a, properties.b, (entity, _, _) => visit(entity))
    :three => join3(properties.a, properties.b, properties.c, (entity, _, _, _) => visit(entity))
    :group => properties.group.join((entity, _, _) => visit(entity))
  }
}

fn edit_join(edit properties: Properties, joined: Joined, visit: fn(Entity) fails Stop) {
  match joined {
    :one => update(edit properties.a, (entity, _, _) => visit(entity))
    :two => update2(edit properties.a, edit properties.b, (entity, _, _, _) => visit(entity))
    :three => update3(
      edit properties.a,
      edit properties.b,
      edit properties.c,
      (entity, _, _, _, _) => visit(entity),
    )
    :group => properties.group.update((entity, _, _, _) => visit(entity))
  }
}

fn Shadow.matches(self, joined: Joined) -> List<Entity> {
  [a, b, c] = @plain.columns
  match joined {
    :one => a.entities
    :two => plain_join([a.entities, b.entities], [])
    :three => plain_join([a.entities, b.entities, c.entities], [])
    :group => @plain.group.front()
  }
}

fn Shadow.run_join(edit self, edit world: World<Properties>, joined: Joined, edits: Bool) {
  (@visited, @requested, @has_failed) = ([], [], false)
  matches = @matches(joined)
  var has_failed = false
  world.with_destructions((edit properties, edit entities, edit destructions) => {
    if edits {
      edit_join(edit properties, joined, entity => @visit(entity, edit entities, edit destructions))
    } else {
      read_join(properties, joined, entity => @visit(entity, edit entities, edit destructions))
    }
  }) catch _ {
    has_failed = true
  }

  expect has_failed == @has_failed
  expect @visited == if has_failed { matches[..@visited.size] } else { matches }
  for id in @requested { @plain.destroy(id) }
}

fn expect_same(column: Column<Int>, plain: PlainColumn) {
  expect column.entities() == plain.entities and column.values() == plain.values
}

fn Shadow.expect_agrees(self, world: World<Properties>) {
  expect world.entities.living.entities() == @plain.living.entities
  expect world.entities.living.values() == @plain.living.values.map(id => @handles[id])
  for id, handle in @handles {
    number = @plain.number_of(id)
    expect world.entities.number_of(handle) == number
    expect world.entities.is_alive(handle) == (number is not none)
  }

  expect_same(world.columns.a, @plain.columns[0])
  expect_same(world.columns.b, @plain.columns[1])
  expect_same(world.columns.c, @plain.columns[2])
  expect_same(world.columns.group.first, @plain.group.columns[0])
  expect_same(world.columns.group.second, @plain.group.columns[1])
  expect world.columns.group.entities() == @plain.group.front()
}

fn Shadow.play_level(edit self, edit world: World<Properties>) {
  births = [1, 5, 30][@rng.below(3)]
  for _ in 0..8 {
    for _ in 0..births {
      number = @note_creation(world.create())
      @give_values(edit world.columns, number)
      if @rng.chance(0.2) {
        id = @rng.below(@handles.size)
        expect world.destroy(@handles[id]) == @plain.destroy(id)
      }
    }

    (joined, edits) = (Joined.all[@rng.below(4)], @rng.chance(0.5))
    @run_join(edit world, joined, edits)
    @expect_agrees(world)

    // A copy carries on, whatever becomes of the original.
    if @rng.chance(0.2) {
      var original = replace(edit world, copy world)
      for handle in @handles { original.destroy(handle) }
      original.clear()
    }
  }
}

test "a world gives the plain version's answers, in its order" (seed: u32) {
  var world = World.new(Properties {}), shadow = Shadow { rng: random.new(seed) }
  for _ in 0..2 {
    shadow.play_level(edit world)

    // Values are stored by mistake under free numbers, and under one that's far away.
    for number in Set.of(shadow.plain.freed + [4_000_000_000]) {
      if not shadow.plain.living.has(number) { shadow.give_values(edit world.columns, number) }
    }

    expect world.clear() == shadow.plain.clear()
    shadow.expect_agrees(world)
    expect shadow.handles.is_sorted()
  }
}
