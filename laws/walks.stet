// The two walks behind the joins reach every match once, in order.

part of proved

// A walk visits each of its matches in order, and nothing else. This visitor fails once it has been
// given `limit` of them, which stops the walk there.
fn walk_of_sets<n>(
  sets: [read EntitySet; n],
  filter: Filter,
  limit: Size,
  edit visited: List<Entity>,
) {
  require n > 0, visited.is_empty()
  spec matches = matches_of(sets, filter)

  claim visited == matches[..min(limit, matches.size)]
  claim fails == (limit < matches.size)

  each_match(sets, filter, (turn, entity, _) => {
    invariant visited.size == turn and turn <= limit and visited.is_prefix_of(matches)

    if visited.size == limit { fail Stop {} }
    visited.push(entity)
  })
}

// A generic function is only proved for the sizes that it's called with. These two calls have the
// law above proved for the walks of two and of three columns.
pub fn walk_of_two(
  sets: [read EntitySet; 2],
  filter: Filter,
  limit: Size,
  edit visited: List<Entity>,
) {
  walk_of_sets(sets, filter, limit, edit visited)
}

pub fn walk_of_three(
  sets: [read EntitySet; 3],
  filter: Filter,
  limit: Size,
  edit visited: List<Entity>,
) {
  walk_of_sets(sets, filter, limit, edit visited)
}

// A walk of a set's front also visits each of its matches in order, and nothing else.
pub fn walk_of_front(
  set: EntitySet,
  front_size: Size,
  filter: Filter,
  limit: Size,
  edit visited: List<Entity>,
) {
  require front_size <= set.entities.size, visited.is_empty()
  spec matches = front_matches(set, front_size, filter)

  claim visited == matches[..min(limit, matches.size)]
  claim fails == (limit < matches.size)

  each_in_front(set, front_size, filter, (turn, entity, _) => {
    invariant visited.size == turn and turn <= limit and visited.is_prefix_of(matches)

    if visited.size == limit { fail Stop {} }
    visited.push(entity)
  })
}

// The lists that those laws name have every match once and nothing else, so no match is missed or
// visited twice.
pub proof fn sets_have_each_match_once(sets: [read EntitySet], filter: Filter, entity: Entity) {
  require not sets.is_empty()
  claim matches_of(sets, filter).count_of(entity)
    == Int(sets.all(set => set.has(entity)) and filter.allows(entity))
}

pub proof fn a_front_has_each_match_once(
  set: EntitySet,
  front_size: Size,
  filter: Filter,
  entity: Entity,
) {
  require front_size <= set.entities.size
  claim front_matches(set, front_size, filter).count_of(entity)
    == Int(set.entities[..front_size].has(entity) and filter.allows(entity))
}

pub proof fn a_group_has_each_match_once(
  group: Group<Int, Int>,
  set: EntitySet,
  filter: Filter,
  entity: Entity,
) {
  require group.first.is_indexed_by(set)
  claim front_matches(set, group.front_size, filter).count_of(entity)
    == Int(group.first.has(entity) and group.second.has(entity) and filter.allows(entity))
}
