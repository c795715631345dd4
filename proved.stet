// Laws about the calls that take a closure or lend a value. Their own claims can't say what a
// caller does with those, so each law makes the real call. Users can't import this file.
import ./columns {
  Column, Entities, Entity, Filter, Group, Handle, Removals, Removals2, Removals3, World,
  each_in_front, each_match, front_matches, join, join2, join3, matches_of, update, update2,
  update3,
}
import ./sparse/entity_set { EntitySet }

data Stop {}

// A visitor fails with this if it's given an entity or a value that it shouldn't have been.
data Wrong {}

// A walk visits each of its matches in order, and nothing else. This visitor fails once it has been
// given `limit` of them, which stops the walk there.
fn walk_of_sets<n>(
  sets: [read EntitySet; n],
  filter: Filter,
  limit: Size,
  edit visited: List<Entity>,
) {
  require n > 0, visited.is_empty()
  spec matches = matches_of(sets, filter)

  claim visited == matches[..min(limit, matches.size)]
  claim fails == (limit < matches.size)

  each_match(sets, filter, (turn, entity, _) => {
    invariant visited.size == turn and turn <= limit and visited.is_prefix_of(matches)

    if visited.size == limit { fail Stop {} }
    visited.push(entity)
  })
}

pub fn walk_of_two(
  sets: [read EntitySet; 2],
  filter: Filter,
  limit: Size,
  edit visited: List<Entity>,
) {
  walk_of_sets(sets, filter, limit, edit visited)
}

pub fn walk_of_three(
  sets: [read EntitySet; 3],
  filter: Filter,
  limit: Size,
  edit visited: List<Entity>,
) {
  walk_of_sets(sets, filter, limit, edit visited)
}

// So does a walk of a set's front.
pub fn walk_of_front(
  set: EntitySet,
  front_size: Size,
  filter: Filter,
  limit: Size,
  edit visited: List<Entity>,
) {
  require front_size <= set.entities.size, visited.is_empty()
  spec matches = front_matches(set, front_size, filter)

  claim visited == matches[..min(limit, matches.size)]
  claim fails == (limit < matches.size)

  each_in_front(set, front_size, filter, (turn, entity, _) => {
    invariant visited.size == turn and turn <= limit and visited.is_prefix_of(matches)

    if visited.size == limit { fail Stop {} }
    visited.push(entity)
  })
}

// Those two lists have every match once and nothing else, so no match is missed or visited twice.
pub proof fn sets_have_each_match_once(sets: [read EntitySet], filter: Filter, entity: Entity) {
  require not sets.is_empty()
  claim matches_of(sets, filter).count_of(entity)
    == Int(sets.all(set => set.has(entity)) and filter.allows(entity))
}

pub proof fn a_front_has_each_match_once(
  set: EntitySet,
  front_size: Size,
  filter: Filter,
  entity: Entity,
) {
  require front_size <= set.entities.size
  claim front_matches(set, front_size, filter).count_of(entity)
    == Int(set.entities[..front_size].has(entity) and filter.allows(entity))
}

pub proof fn a_group_has_each_match_once(
  group: Group<Int, Int>,
  set: EntitySet,
  filter: Filter,
  entity: Entity,
) {
  require group.first.is_indexed_by(set)
  claim front_matches(set, group.front_size, filter).count_of(entity)
    == Int(group.first.has(entity) and group.second.has(entity) and filter.allows(entity))
}

// A join only visits matches, and gives each one its own values. It makes one walk, of its own
// columns and with its own filter.
pub fn join_visits_only_matches(column: Column<Int>, filter: Filter) {
  claim succeeds
  claim each_in_front.calls.size == 1
  claim before each_in_front(set, front_size, passed, _) {
    column.is_indexed_by(set) and front_size == column.size() and identical(passed, filter)
  }

  join(column, filter, (entity, a) => check_visit(filter, entity, column.get(entity) == a))
}

pub fn join2_visits_only_matches(first: Column<Int>, second: Column<Int>, filter: Filter) {
  claim succeeds
  claim each_match.calls.size == 1 and columns.choose_driver.calls.size == 1
  claim before columns.choose_driver(sets, passed) {
    sets.size == 2
      and first.is_indexed_by(sets[0])
      and second.is_indexed_by(sets[1])
      and identical(passed, filter)
  }

  join2(first, second, filter, (entity, a, b) => {
    check_visit(filter, entity, first.get(entity) == a and second.get(entity) == b)
  })
}

pub fn join3_visits_only_matches(
  first: Column<Int>,
  second: Column<Int>,
  third: Column<Int>,
  filter: Filter,
) {
  claim succeeds
  claim each_match.calls.size == 1 and columns.choose_driver.calls.size == 1
  claim before columns.choose_driver(sets, passed) {
    sets.size == 3
      and first.is_indexed_by(sets[0])
      and second.is_indexed_by(sets[1])
      and third.is_indexed_by(sets[2])
      and identical(passed, filter)
  }

  join3(first, second, third, filter, (entity, a, b, c) => {
    check_visit(
      filter,
      entity,
      first.get(entity) == a and second.get(entity) == b and third.get(entity) == c,
    )
  })
}

pub fn group_join_visits_only_matches(group: Group<Int, Int>, filter: Filter) {
  claim succeeds
  claim each_in_front.calls.size == 1
  claim before each_in_front(set, front_size, passed, _) {
    group.first.is_indexed_by(set) and front_size == group.front_size and identical(passed, filter)
  }

  group.join(filter, (entity, a, b) => {
    check_visit(filter, entity, group.first.get(entity) == a and group.second.get(entity) == b)
  })
}

// So does an update, whatever removals its visitor requests. It then applies them to each column.
pub fn update_visits_only_matches(edit column: Column<Int>, filter: Filter, doomed: [Entity]) {
  claim succeeds
  claim each_in_front.calls.size == 1 and columns.Removals.apply.calls.size == 1
  claim before each_in_front(set, front_size, passed, _) {
    (old column).is_indexed_by(set)
      and front_size == (old column).size()
      and identical(passed, filter)
  }

  was = copy column
  update(edit column, filter, (entity, a, edit removals) => {
    check_visit(filter, entity, was.get(entity) == a)
    for other in doomed { removals.request(other) }
  })
}

pub fn update2_visits_only_matches(
  edit first: Column<Int>,
  edit second: Column<Int>,
  filter: Filter,
  doomed: [Entity],
) {
  claim succeeds
  claim each_match.calls.size == 1 and columns.choose_driver.calls.size == 1
  claim columns.Removals.apply.calls.size == 2
  claim before columns.choose_driver(sets, passed) {
    sets.size == 2
      and (old first).is_indexed_by(sets[0])
      and (old second).is_indexed_by(sets[1])
      and identical(passed, filter)
  }

  was = (copy first, copy second)
  update2(edit first, edit second, filter, (entity, a, b, edit removals) => {
    check_visit(filter, entity, was.0.get(entity) == a and was.1.get(entity) == b)
    for other in doomed { removals.request(other) }
  })
}

pub fn update3_visits_only_matches(
  edit first: Column<Int>,
  edit second: Column<Int>,
  edit third: Column<Int>,
  filter: Filter,
  doomed: [Entity],
) {
  claim succeeds
  claim each_match.calls.size == 1 and columns.choose_driver.calls.size == 1
  claim columns.Removals.apply.calls.size == 3
  claim before columns.choose_driver(sets, passed) {
    sets.size == 3
      and (old first).is_indexed_by(sets[0])
      and (old second).is_indexed_by(sets[1])
      and (old third).is_indexed_by(sets[2])
      and identical(passed, filter)
  }

  was = (copy first, copy second, copy third)
  update3(edit first, edit second, edit third, filter, (entity, a, b, c, edit removals) => {
    check_visit(
      filter,
      entity,
      was.0.get(entity) == a and was.1.get(entity) == b and was.2.get(entity) == c,
    )
    for other in doomed { removals.request(other) }
  })
}

pub fn group_update_visits_only_matches(
  edit group: Group<Int, Int>,
  filter: Filter,
  doomed: [Entity],
) {
  claim succeeds
  claim each_in_front.calls.size == 1 and columns.Removals2.apply_to_group.calls.size == 1
  claim before each_in_front(set, front_size, passed, _) {
    (old group).first.is_indexed_by(set)
      and front_size == (old group).front_size
      and identical(passed, filter)
  }

  was = copy group
  group.update(filter, (entity, a, b, edit removals) => {
    check_visit(filter, entity, was.first.get(entity) == a and was.second.get(entity) == b)
    for other in doomed { removals.request(other) }
  })
}

fn check_visit(filter: Filter, entity: Entity, has_own_values: Bool) {
  if not (has_own_values and filter.allows(entity)) { fail Wrong {} }
}

// These visitors edit one entity, ask for any removals and fail. The edits and the removals stay,
// each in its own column, and nothing else changes.
pub fn update_keeps_changes(
  edit column: Column<Int>,
  filter: Filter,
  target: Entity,
  value: Int,
  wanted: Removals,
) {
  claim if fails { wanted.follow_edit(column, old column, target, value) }

  update(edit column, filter, (entity, edit a, edit removals) => {
    invariant identical(column, old column)

    if entity != target { return }
    (a, removals) = (value, wanted)
    fail Stop {}
  })
}

pub fn update2_keeps_changes(
  edit first: Column<Int>,
  edit second: Column<Int>,
  filter: Filter,
  target: Entity,
  values: (Int, Int),
  wanted: Removals2,
) {
  claim if fails { wanted.first.follow_edit(first, old first, target, values.0) }
  claim if fails {
    wanted.second.follow_edit(second, old second, target, values.1)
  }

  update2(edit first, edit second, filter, (entity, edit a, edit b, edit removals) => {
    invariant identical(first, old first) and identical(second, old second)

    if entity != target { return }
    (a, b, removals) = (values.0, values.1, wanted)
    fail Stop {}
  })
}

pub fn update3_keeps_changes(
  edit first: Column<Int>,
  edit second: Column<Int>,
  edit third: Column<Int>,
  filter: Filter,
  target: Entity,
  values: (Int, Int, Int),
  wanted: Removals3,
) {
  claim if fails { wanted.first.follow_edit(first, old first, target, values.0) }
  claim if fails {
    wanted.second.follow_edit(second, old second, target, values.1)
  }

  claim if fails { wanted.third.follow_edit(third, old third, target, values.2) }

  update3(
    edit first,
    edit second,
    edit third,
    filter,
    (entity, edit a, edit b, edit c, edit removals) => {
      invariant identical(first, old first) and identical(second, old second)
      invariant identical(third, old third)

      if entity != target { return }
      (a, b, c, removals) = (values.0, values.1, values.2, wanted)
      fail Stop {}
    },
  )
}

pub fn group_update_keeps_changes(
  edit group: Group<Int, Int>,
  filter: Filter,
  target: Entity,
  values: (Int, Int),
  wanted: Removals2,
) {
  claim if fails {
    wanted.first.follow_edit(group.first, (old group).first, target, values.0)
  }

  claim if fails {
    wanted.second.follow_edit(group.second, (old group).second, target, values.1)
  }

  group.update(filter, (entity, edit a, edit b, edit removals) => {
    invariant identical(group, old group)

    if entity != target { return }
    (a, b, removals) = (values.0, values.1, wanted)
    fail Stop {}
  })
}

// These visitors edit every entity that they're given, and fail once they've edited `last`, if it
// comes up. Each edit stays, nothing else changes, and the update fails just when its visitor has.
pub fn update_keeps_every_edit(
  edit column: Column<Int>,
  filter: Filter,
  last: Entity,
  edit visited: List<Entity>,
) {
  require visited.is_empty()
  claim shows_edits(column, old column, visited, 0)
  claim fails == visited.has(last)
  claim if fails { visited.last() == last }

  update(edit column, filter, (entity, edit a, _) => {
    invariant shows_edits(column, old column, visited, 0) and not visited.has(last)

    a = mark(entity, 0)
    note_visit(edit visited, entity, last)
  })
}

pub fn update2_keeps_every_edit(
  edit first: Column<Int>,
  edit second: Column<Int>,
  filter: Filter,
  last: Entity,
  edit visited: List<Entity>,
) {
  require visited.is_empty()
  claim shows_edits(first, old first, visited, 0) and shows_edits(second, old second, visited, 1)
  claim fails == visited.has(last)
  claim if fails { visited.last() == last }

  update2(edit first, edit second, filter, (entity, edit a, edit b, _) => {
    invariant shows_edits(first, old first, visited, 0)
    invariant shows_edits(second, old second, visited, 1) and not visited.has(last)

    (a, b) = (mark(entity, 0), mark(entity, 1))
    note_visit(edit visited, entity, last)
  })
}

pub fn update3_keeps_every_edit(
  edit first: Column<Int>,
  edit second: Column<Int>,
  edit third: Column<Int>,
  filter: Filter,
  last: Entity,
  edit visited: List<Entity>,
) {
  require visited.is_empty()
  claim shows_edits(first, old first, visited, 0) and shows_edits(second, old second, visited, 1)
  claim shows_edits(third, old third, visited, 2)
  claim fails == visited.has(last)
  claim if fails { visited.last() == last }

  update3(edit first, edit second, edit third, filter, (entity, edit a, edit b, edit c, _) => {
    invariant shows_edits(first, old first, visited, 0)
    invariant shows_edits(second, old second, visited, 1)
    invariant shows_edits(third, old third, visited, 2) and not visited.has(last)

    (a, b, c) = (mark(entity, 0), mark(entity, 1), mark(entity, 2))
    note_visit(edit visited, entity, last)
  })
}

pub fn group_update_keeps_every_edit(
  edit group: Group<Int, Int>,
  filter: Filter,
  last: Entity,
  edit visited: List<Entity>,
) {
  require visited.is_empty()
  claim shows_edits(group.first, (old group).first, visited, 0)
  claim shows_edits(group.second, (old group).second, visited, 1)
  claim fails == visited.has(last)
  claim if fails { visited.last() == last }

  group.update(filter, (entity, edit a, edit b, _) => {
    invariant shows_edits(group.first, (old group).first, visited, 0)
    invariant shows_edits(group.second, (old group).second, visited, 1) and not visited.has(last)

    (a, b) = (mark(entity, 0), mark(entity, 1))
    note_visit(edit visited, entity, last)
  })
}

// A value that's different for each entity, and for each of an update's columns.
fn mark(entity: Entity, side: u8) -> Int { 3 * Int(entity) + side }

// Whether the visited entities have their marks, and every other value is as it was.
spec fn shows_edits(column: Column<Int>, before: Column<Int>, visited: [Entity], side: u8) -> Bool {
  every entity: Entity {
    column.get(entity)
      == if visited.has(entity) { some(mark(entity, side)) } else { before.get(entity) }
  }
}

fn note_visit(edit visited: List<Entity>, entity: Entity, last: Entity) {
  visited.push(entity)
  if entity == last { fail Stop {} }
}

// A join also fails just when its visitor has, and doesn't call it again after that.
pub fn join_passes_failure_on(
  column: Column<Int>,
  filter: Filter,
  last: Entity,
  edit visited: List<Entity>,
) {
  require visited.is_empty()
  claim fails == visited.has(last)
  claim if fails { visited.last() == last }

  join(column, filter, (entity, _) => {
    invariant not visited.has(last)

    note_visit(edit visited, entity, last)
  })
}

pub fn join2_passes_failure_on(
  first: Column<Int>,
  second: Column<Int>,
  filter: Filter,
  last: Entity,
  edit visited: List<Entity>,
) {
  require visited.is_empty()
  claim fails == visited.has(last)
  claim if fails { visited.last() == last }

  join2(first, second, filter, (entity, _, _) => {
    // No earlier visit has failed.
    invariant not visited.has(last)

    note_visit(edit visited, entity, last)
  })
}

pub fn join3_passes_failure_on(
  first: Column<Int>,
  second: Column<Int>,
  third: Column<Int>,
  filter: Filter,
  last: Entity,
  edit visited: List<Entity>,
) {
  require visited.is_empty()
  claim fails == visited.has(last)
  claim if fails { visited.last() == last }

  join3(first, second, third, filter, (entity, _, _, _) => {
    // No earlier visit has failed.
    invariant not visited.has(last)

    note_visit(edit visited, entity, last)
  })
}

pub fn group_join_passes_failure_on(
  group: Group<Int, Int>,
  filter: Filter,
  last: Entity,
  edit visited: List<Entity>,
) {
  require visited.is_empty()
  claim fails == visited.has(last)
  claim if fails { visited.last() == last }

  group.join(filter, (entity, _, _) => {
    invariant not visited.has(last)

    note_visit(edit visited, entity, last)
  })
}

// The closure is lent the group's own columns. Whatever it leaves in them is what the group then
// holds, even if it fails, and its failure is passed on.
pub fn lent_columns_come_back(
  edit group: Group<Int, Int>,
  new_first: Column<Int>,
  new_second: Column<Int>,
  should_fail: Bool,
) {
  claim group.first.agrees_with(new_first) and group.second.agrees_with(new_second)
  claim fails == should_fail

  before = copy group
  group.edit_columns((edit first, edit second) => {
    must_be_identical(first, before.first)
    must_be_identical(second, before.second)
    (first, second) = (new_first, new_second)
    if should_fail { fail Stop {} }
  })
}

// The packed arrays have each of a column's entities once, with its own value at the same place.
pub proof fn packed_arrays_agree_with_get(column: Column<Int>) {
  spec entities = column.entities()
  spec values = column.values()

  claim entities.size == column.size() and values.size == column.size()
  claim every entity: Entity { entities.has(entity) == column.has(entity) }
  claim every place in 0..entities.size { column.get(entities[place]) == values[place] }
  claim every place in 0..entities.size { not entities[..place].has(entities[place]) }
}

// Writing through get changes that one value.
pub fn a_column_is_edited_in_place(edit column: Column<Int>, entity: Entity, a: Int) {
  claim column.get(entity) == if (old column).has(entity) { some(a) } else { none }
  claim column.agrees_except(old column, entity)

  if edit column.get(entity) is some(value) { value = a }
}

// So does writing through get_first or get_second.
pub fn a_group_is_edited_in_place(edit group: Group<Int, Int>, entity: Entity, a: Int, b: Int) {
  claim group.first.get(entity) == if (old group).first.has(entity) { some(a) } else { none }
  claim group.second.get(entity) == if (old group).second.has(entity) { some(b) } else { none }
  claim group.first.agrees_except((old group).first, entity)
  claim group.second.agrees_except((old group).second, entity)

  if edit group.get_first(entity) is some(value) { value = a }
  if edit group.get_second(entity) is some(value) { value = b }
}

// Each call has to prove that.
fn must_be_identical(a: Column<Int>, b: Column<Int>) {
  proved require identical(a, b)
}

// The laws about worlds are for one with these columns.
pub data Properties { health: Column<Int>, frozen: Column<()>, motion: Group<Int, Int> }

spec fn Properties.values_of(self, entity: Entity) -> (Int?, ()?, Int?, Int?) {
  (@health.get(entity), @frozen.get(entity), @motion.first.get(entity), @motion.second.get(entity))
}

spec fn Properties.lacks(self, entity: Entity) -> Bool {
  @values_of(entity) is (none, none, none, none)
}

// This holds unless the user stores a value under a number that isn't alive.
spec fn only_the_living_have_values(world: World<Properties>) -> Bool {
  every number: Entity {
    world.entities.living.has(number) or world.columns.lacks(number)
  }
}

pub proof fn no_two_living_entities_share_a_number(entities: Entities, a: Handle, b: Handle) {
  require entities.is_alive(a), entities.is_alive(b), a != b
  claim entities.number_of(a) != entities.number_of(b)
}

// The living column, handle_of and number_of all tell the same story.
pub proof fn numbers_and_handles_agree(entities: Entities, number: Entity, handle: Handle) {
  claim (entities.handle_of(number) == handle) == (entities.number_of(handle) == number)
  claim entities.handle_of(number) == entities.living.get(number)
}

// A World claims that each of its methods keeps `has_destroyed` true, so this is for good.
pub fn destroying_ends_just_one_life(edit world: World<Properties>, handle: Handle) -> Bool {
  claim result == (old world).entities.is_alive(handle)
  claim every other: Handle {
    other == handle or world.entities.number_of(other) == (old world).entities.number_of(other)
  }

  claim if (old world).entities.number_of(handle) is some(number) {
    world.entities.has_destroyed(handle)
      and world.entities.free_numbers() == (old world).entities.free_numbers() + [number]
  } else {
    identical(world, old world)
  }

  world.destroy(handle)
}

pub fn destroying_removes_just_its_values(edit world: World<Properties>, handle: Handle) {
  claim every number: Entity {
    if (old world).entities.number_of(handle) == number {
      world.columns.lacks(number)
    } else {
      world.columns.values_of(number) == (old world).columns.values_of(number)
    }
  }

  claim if only_the_living_have_values(old world) { only_the_living_have_values(world) }

  _ = world.destroy(handle)
}

pub fn a_new_world_has_no_values(take columns: Properties) -> World<Properties> {
  claim every number: Entity { result.columns.lacks(number) }

  World.new(columns)
}

pub fn a_new_entity_inherits_nothing(edit world: World<Properties>) -> Entity {
  proved require only_the_living_have_values(world)
  claim world.columns.lacks(result) and only_the_living_have_values(world)

  world.create().0
}

// Requests change nothing until the closure has ended or failed. Then just the requested entities
// are destroyed, and its failure is passed on.
pub fn requested_destructions_follow(
  edit world: World<Properties>,
  doomed: [Handle],
  should_fail: Bool,
) {
  claim fails == should_fail
  claim every handle: Handle {
    world.entities.number_of(handle)
      == if doomed.has(handle) { none } else { (old world).entities.number_of(handle) }
  }

  world.with_destructions((_, _, edit destructions) => {
    for handle in doomed { destructions.request(handle) }
    if should_fail { fail Stop {} }
  })
}

// Lending the entities loses no death, even if the closure creates an entity with a dead one's
// number.
pub fn a_wrapper_revives_nobody(
  edit world: World<Properties>,
  dead: Handle,
  doomed: Handle,
  should_fail: Bool,
) {
  proved require world.entities.has_destroyed(dead)
  claim world.entities.has_destroyed(dead)

  world.with_destructions((_, edit entities, edit destructions) => {
    _ = entities.create()
    destructions.request(doomed)
    if should_fail { fail Stop {} }
  })
}

// This is for any world, even one with values under numbers that aren't alive.
pub fn emptying_leaves_nothing(edit world: World<Properties>) -> Size {
  claim result == (old world).entities.living.size()
  claim every handle: Handle { not world.entities.is_alive(handle) }
  claim every number: Entity { world.columns.lacks(number) }
  claim world.entities.living.is_empty() and world.columns.motion.entities().is_empty()

  world.clear()
}

// The numbers start again, but no handle from before can come to mean a number's next owner.
pub fn emptying_ends_lives_for_good(edit world: World<Properties>, handle: Handle) {
  proved require world.entities.is_alive(handle) or world.entities.has_destroyed(handle)
  claim world.entities.has_destroyed(handle)

  _ = world.clear()
}

pub type Step = create | destroy(Entity)

// An emptied world and a new one go through the same steps, and each creation gets the same number.
pub fn an_emptied_world_numbers_as_a_new_one(
  edit world: World<Properties>,
  take columns: Properties,
  steps: [Step],
) {
  claim succeeds

  _ = world.clear()
  var new_world = World.new(columns)
  for step in steps {
    invariant use_the_same_numbers(world.entities, new_world.entities)

    if take_step(edit world, step) != take_step(edit new_world, step) { fail Wrong {} }
  }
}

// Returns the number that a creation got.
fn take_step(edit world: World<Properties>, step: Step) -> Entity? {
  :destroy(number) = step else return world.create().0
  if world.entities.handle_of(number) is some(handle) { world.destroy(handle) }
  none
}

spec fn use_the_same_numbers(a: Entities, b: Entities) -> Bool {
  a.free_numbers() == b.free_numbers()
    and every number: Entity { a.living.has(number) == b.living.has(number) }
}
