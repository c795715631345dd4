// Laws about the calls that take a closure or lend a value. Their own claims can't say what a
// caller does with those, so each law makes the real call. Users can't import this file.
import ./columns {
  Column, Entity, Filter, Group, each_in_front, each_match, front_matches, matches_of,
}
import ./sparse/entity_set { EntitySet }

data Stop {}

// A walk visits each of its matches in order, and nothing else. This visitor fails once it has been
// given `limit` of them, which stops the walk there.
fn walk_of_sets<n>(
  sets: [read EntitySet; n],
  filter: Filter,
  limit: Size,
  edit visited: List<Entity>,
) {
  require n > 0, visited.is_empty()
  spec matches = matches_of(sets, filter)

  claim visited == matches[..min(limit, matches.size)]
  claim fails == (limit < matches.size)

  each_match(sets, filter, (turn, entity, _) => {
    invariant visited.size == turn and turn <= limit and visited.is_prefix_of(matches)

    if visited.size == limit { fail Stop {} }
    visited.push(entity)
  })
}

pub fn walk_of_two(
  sets: [read EntitySet; 2],
  filter: Filter,
  limit: Size,
  edit visited: List<Entity>,
) {
  walk_of_sets(sets, filter, limit, edit visited)
}

pub fn walk_of_three(
  sets: [read EntitySet; 3],
  filter: Filter,
  limit: Size,
  edit visited: List<Entity>,
) {
  walk_of_sets(sets, filter, limit, edit visited)
}

// So does a walk of a set's front.
pub fn walk_of_front(
  set: EntitySet,
  front_size: Size,
  filter: Filter,
  limit: Size,
  edit visited: List<Entity>,
) {
  require front_size <= set.entities.size, visited.is_empty()
  spec matches = front_matches(set, front_size, filter)

  claim visited == matches[..min(limit, matches.size)]
  claim fails == (limit < matches.size)

  each_in_front(set, front_size, filter, (turn, entity, _) => {
    invariant visited.size == turn and turn <= limit and visited.is_prefix_of(matches)

    if visited.size == limit { fail Stop {} }
    visited.push(entity)
  })
}

// The closure is lent the group's own columns. Whatever it leaves in them is what the group then
// holds, even if it fails, and its failure is passed on.
pub fn lent_columns_come_back(
  edit group: Group<Int, Int>,
  new_first: Column<Int>,
  new_second: Column<Int>,
  should_fail: Bool,
) {
  claim group.first.agrees_with(new_first) and group.second.agrees_with(new_second)
  claim fails == should_fail

  before = copy group
  group.edit_columns((edit first, edit second) => {
    must_be_identical(first, before.first)
    must_be_identical(second, before.second)
    (first, second) = (new_first, new_second)
    if should_fail { fail Stop {} }
  })
}

// Writing through get changes that one value.
pub fn a_column_is_edited_in_place(edit column: Column<Int>, entity: Entity, a: Int) {
  claim column.get(entity) == if (old column).has(entity) { some(a) } else { none }
  claim column.agrees_except(old column, entity)

  if edit column.get(entity) is some(value) { value = a }
}

// So does writing through get_first or get_second.
pub fn a_group_is_edited_in_place(edit group: Group<Int, Int>, entity: Entity, a: Int, b: Int) {
  claim group.first.get(entity) == if (old group).first.has(entity) { some(a) } else { none }
  claim group.second.get(entity) == if (old group).second.has(entity) { some(b) } else { none }
  claim group.first.agrees_except((old group).first, entity)
  claim group.second.agrees_except((old group).second, entity)

  if edit group.get_first(entity) is some(value) { value = a }
  if edit group.get_second(entity) is some(value) { value = b }
}

// Each call has to prove that.
fn must_be_identical(a: Column<Int>, b: Column<Int>) {
  proved require identical(a, b)
}
