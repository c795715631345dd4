// Creating, destroying and emptying, and what they do to handles and values.

part of proved

// The laws about worlds are for one with these columns.
pub data Properties { health: Column<Int>, frozen: Column<()>, motion: Group<Int, Int> }

spec fn Properties.values_of(self, entity: Entity) -> (Int?, ()?, Int?, Int?) {
  (@health.get(entity), @frozen.get(entity), @motion.first.get(entity), @motion.second.get(entity))
}

spec fn Properties.lacks(self, entity: Entity) -> Bool {
  @values_of(entity) is (none, none, none, none)
}

// This holds unless the user stores a value under a number that isn't alive.
spec fn only_the_living_have_values(world: World<Properties>) -> Bool {
  every number: Entity {
    world.entities.living.has(number) or world.columns.lacks(number)
  }
}

pub proof fn no_two_living_entities_share_a_number(entities: Entities, a: Handle, b: Handle) {
  require entities.is_alive(a), entities.is_alive(b), a != b
  claim entities.number_of(a) != entities.number_of(b)
}

// The living column, handle_of and number_of all tell the same story.
pub proof fn numbers_and_handles_agree(entities: Entities, number: Entity, handle: Handle) {
  claim (entities.handle_of(number) == handle) == (entities.number_of(handle) == number)
  claim entities.handle_of(number) == entities.living.get(number)
}

// World claims that `has_destroyed` then stays true, through every method but with_destructions.
// For that one there's only a_wrapper_revives_nobody, below.
pub fn destroying_ends_just_one_life(edit world: World<Properties>, handle: Handle) -> Bool {
  claim result == (old world).entities.is_alive(handle)
  claim every other: Handle {
    other == handle or world.entities.number_of(other) == (old world).entities.number_of(other)
  }

  claim if (old world).entities.number_of(handle) is some(number) {
    world.entities.has_destroyed(handle)
      and world.entities.free_numbers() == (old world).entities.free_numbers() + [number]
  } else {
    identical(world, old world)
  }

  world.destroy(handle)
}

pub fn destroying_removes_just_its_values(edit world: World<Properties>, handle: Handle) {
  claim every number: Entity {
    if (old world).entities.number_of(handle) == number {
      world.columns.lacks(number)
    } else {
      world.columns.values_of(number) == (old world).columns.values_of(number)
    }
  }

  claim if only_the_living_have_values(old world) { only_the_living_have_values(world) }

  _ = world.destroy(handle)
}

pub fn a_new_world_has_no_values(take columns: Properties) -> World<Properties> {
  claim every number: Entity { result.columns.lacks(number) }

  World.new(columns)
}

pub fn a_new_entity_inherits_nothing(edit world: World<Properties>) -> Entity {
  proved require only_the_living_have_values(world)
  claim world.columns.lacks(result) and only_the_living_have_values(world)

  world.create().0
}

// Once the wrapper has ended or failed, just the requested entities have died, and the closure's
// failure is passed on. That they're alive until then is only tested.
pub fn requested_destructions_follow(
  edit world: World<Properties>,
  doomed: [Handle],
  should_fail: Bool,
) {
  claim fails == should_fail
  claim every handle: Handle {
    world.entities.number_of(handle)
      == if doomed.has(handle) { none } else { (old world).entities.number_of(handle) }
  }

  world.with_destructions((_, _, edit destructions) => {
    for handle in doomed { destructions.request(handle) }
    if should_fail { fail Stop {} }
  })
}

// A dead handle stays dead through a closure that creates one entity and makes one request, even if
// the new entity gets the dead one's number.
pub fn a_wrapper_revives_nobody(
  edit world: World<Properties>,
  dead: Handle,
  doomed: Handle,
  should_fail: Bool,
) {
  proved require world.entities.has_destroyed(dead)
  claim world.entities.has_destroyed(dead)

  world.with_destructions((_, edit entities, edit destructions) => {
    _ = entities.create()
    destructions.request(doomed)
    if should_fail { fail Stop {} }
  })
}

// This is for any world, even one with values under numbers that aren't alive.
pub fn emptying_leaves_nothing(edit world: World<Properties>) -> Size {
  claim result == (old world).entities.living.size()
  claim every handle: Handle { not world.entities.is_alive(handle) }
  claim every number: Entity { world.columns.lacks(number) }
  claim world.entities.living.is_empty() and world.columns.motion.entities().is_empty()

  world.clear()
}

// The numbers start again, but no handle from before can come to mean a number's next owner.
pub fn emptying_ends_lives_for_good(edit world: World<Properties>, handle: Handle) {
  proved require world.entities.is_alive(handle) or world.entities.has_destroyed(handle)
  claim world.entities.has_destroyed(handle)

  _ = world.clear()
}

pub type Step = create | destroy(Entity)

// An emptied world and a new one go through the same steps, and each creation gets the same number.
pub fn an_emptied_world_numbers_as_a_new_one(
  edit world: World<Properties>,
  take columns: Properties,
  steps: [Step],
) {
  claim succeeds

  _ = world.clear()
  var new_world = World.new(columns)
  for step in steps {
    invariant use_the_same_numbers(world.entities, new_world.entities)

    if take_step(edit world, step) != take_step(edit new_world, step) { fail Wrong {} }
  }
}

// Returns the number that a creation got.
fn take_step(edit world: World<Properties>, step: Step) -> Entity? {
  :destroy(number) = step else return world.create().0
  if world.entities.handle_of(number) is some(handle) { world.destroy(handle) }
  none
}

spec fn use_the_same_numbers(a: Entities, b: Entities) -> Bool {
  a.free_numbers() == b.free_numbers()
    and every number: Entity { a.living.has(number) == b.living.has(number) }
}
