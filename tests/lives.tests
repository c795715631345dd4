// Creates and destroys entities at random beside the plain version, directly and from all eight
// joins, empties the world between levels, and compares every answer and every order.
import columns {
  Column, Destructions, Entity, Group, Handle, LentEntities, World, join, join2, join3, update,
  update2, update3,
}
import random
import ./helpers { Join, Stop }
import ./plain { PlainColumn, PlainWorld, plain_join }

// These match the plain world's columns.
data Parts {
  a: Column<Int> = Column.new(),
  b: Column<Int> = Column.new(),
  c: Column<Int> = Column.new(),
  group: Group<Int, Int> = Group.new(),
}

// The plain world, with the real one's handle for each id.
type Shadow {
  rng: random.Rng,
  plain: PlainWorld = PlainWorld {},
  handles: List<Handle> = [],
  // What the current join's visitor has done.
  visited: List<Entity> = [],
  requested: List<Size> = [],
  has_failed: Bool = false,
}

fn Shadow.note_creation(edit self, created: (Entity, Handle)) -> ignorable Entity {
  (number, handle) = created
  expect number == @plain.create() and not @handles.has(handle)
  @handles.push(handle)
  number
}

fn Shadow.give_values(edit self, edit parts: Parts, entity: Entity) {
  for at in 0..5 {
    if @rng.chance(0.2) { continue }
    value = @rng.below(1_000_000)
    replaced = match at {
      0 => parts.a.insert(entity, value)
      1 => parts.b.insert(entity, value)
      2 => parts.c.insert(entity, value)
      3 => parts.group.insert_first(entity, value)
      else => parts.group.insert_second(entity, value)
    }

    expect replaced is none
    if at < 3 {
      @plain.columns[at].insert(entity, value)
    } else {
      @plain.group.insert(at - 3, entity, value)
    }
  }
}

fn Shadow.visit(
  edit self,
  entity: Entity,
  edit entities: LentEntities,
  edit destructions: Destructions,
) {
  @visited.push(entity)
  expect entities.handle_of(entity) == @plain.living.get(entity).map(id => @handles[id])
  if @rng.chance(0.2) {
    id = @rng.below(@handles.size)
    destructions.request(@handles[id])
    @requested.push(id)
  }

  if @rng.chance(0.05) { @note_creation(entities.create()) }
  @has_failed = @rng.chance(0.01)
  if @has_failed { fail Stop {} }
}

fn run(kind: Join, edit parts: Parts, visit: fn(Entity) fails Stop) {
  match kind {
    :join => join(parts.a, (entity, _) => visit(entity))
    :join2 => join2(parts.a, parts.b, (entity, _, _) => visit(entity))
    :join3 => join3(parts.a, parts.b, parts.c, (entity, _, _, _) => visit(entity))
    :group_join => parts.group.join((entity, _, _) => visit(entity))
    :update => update(edit parts.a, (entity, _, _) => visit(entity))
    :update2 => update2(edit parts.a, edit parts.b, (entity, _, _, _) => visit(entity))
    :update3 =>
      update3(edit parts.a, edit parts.b, edit parts.c, (entity, _, _, _, _) => visit(entity))
    :group_update => parts.group.update((entity, _, _, _) => visit(entity))
  }
}

fn Shadow.matches(self, kind: Join) -> List<Entity> {
  [a, b, c] = @plain.columns
  match kind {
    :join | :update => a.entities
    :join2 | :update2 => plain_join([a.entities, b.entities], [])
    :join3 | :update3 => plain_join([a.entities, b.entities, c.entities], [])
    :group_join | :group_update => @plain.group.front()
  }
}

fn Shadow.run_join(edit self, edit world: World<Parts>, kind: Join) {
  (@visited, @requested, @has_failed) = ([], [], false)
  matches = @matches(kind)
  var has_failed = false
  world.with_destructions((edit parts, edit entities, edit destructions) => {
    run(kind, edit parts, entity => @visit(entity, edit entities, edit destructions))
  }) catch _ {
    has_failed = true
  }

  expect has_failed == @has_failed
  expect @visited == if has_failed { matches[..@visited.size] } else { matches }
  for id in @requested { @plain.destroy(id) }
}

fn expect_same(column: Column<Int>, plain: PlainColumn) {
  expect column.entities() == plain.entities and column.values() == plain.values
}

fn Shadow.expect_agrees(self, world: World<Parts>) {
  expect world.entities.living.entities() == @plain.living.entities
  expect world.entities.living.values() == @plain.living.values.map(id => @handles[id])
  for id, handle in @handles {
    number = @plain.number_of(id)
    expect world.entities.number_of(handle) == number
    expect world.entities.is_alive(handle) == (number is not none)
  }

  expect_same(world.columns.a, @plain.columns[0])
  expect_same(world.columns.b, @plain.columns[1])
  expect_same(world.columns.c, @plain.columns[2])
  expect_same(world.columns.group.first, @plain.group.columns[0])
  expect_same(world.columns.group.second, @plain.group.columns[1])
  expect world.columns.group.entities() == @plain.group.front()
}

fn Shadow.play_level(edit self, edit world: World<Parts>) {
  births = [1, 5, 30][@rng.below(3)]
  for _ in 0..8 {
    for _ in 0..births {
      number = @note_creation(world.create())
      @give_values(edit world.columns, number)
      if @rng.chance(0.2) {
        id = @rng.below(@handles.size)
        expect world.destroy(@handles[id]) == @plain.destroy(id)
      }
    }

    kind = Join.all[@rng.below(Join.all.size)]
    @run_join(edit world, kind)
    @expect_agrees(world)

    // A copy carries on, whatever becomes of the original.
    if @rng.chance(0.2) {
      var original = replace(edit world, copy world)
      for handle in @handles { original.destroy(handle) }
      original.clear()
    }
  }
}

test "a world gives the plain version's answers, in its order" (seed: u32) {
  var world = World.new(Parts {}), shadow = Shadow { rng: random.new(seed) }
  for _ in 0..2 {
    shadow.play_level(edit world)

    // Values are stored by mistake under free numbers, and under one that's far away.
    for number in Set.of(shadow.plain.freed + [4_000_000_000]) {
      if not shadow.plain.living.has(number) { shadow.give_values(edit world.columns, number) }
    }

    expect world.clear() == shadow.plain.clear()
    shadow.expect_agrees(world)
    expect shadow.handles.is_sorted()
  }
}
