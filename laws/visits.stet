// Each join gives its visitor only matches, and passes its visitor's failure on.

part of proved

// A join only visits matches, and gives each one its own values. It makes one walk, of its own
// columns and with its own filter.
pub fn join_visits_only_matches(column: Column<Int>, filter: Filter) {
  claim succeeds
  claim each_in_front.calls.size == 1
  claim before each_in_front(set, front_size, passed, _) {
    column.is_indexed_by(set) and front_size == column.size() and identical(passed, filter)
  }

  join(column, filter, (entity, a) => check_visit(filter, entity, column.get(entity) == a))
}

pub fn join2_visits_only_matches(first: Column<Int>, second: Column<Int>, filter: Filter) {
  claim succeeds
  claim each_match.calls.size == 1 and columns.choose_driver.calls.size == 1
  claim before columns.choose_driver(sets, passed) {
    sets.size == 2
      and first.is_indexed_by(sets[0])
      and second.is_indexed_by(sets[1])
      and identical(passed, filter)
  }

  join2(first, second, filter, (entity, a, b) => {
    check_visit(filter, entity, first.get(entity) == a and second.get(entity) == b)
  })
}

pub fn join3_visits_only_matches(
  first: Column<Int>,
  second: Column<Int>,
  third: Column<Int>,
  filter: Filter,
) {
  claim succeeds
  claim each_match.calls.size == 1 and columns.choose_driver.calls.size == 1
  claim before columns.choose_driver(sets, passed) {
    sets.size == 3
      and first.is_indexed_by(sets[0])
      and second.is_indexed_by(sets[1])
      and third.is_indexed_by(sets[2])
      and identical(passed, filter)
  }

  join3(first, second, third, filter, (entity, a, b, c) => {
    check_visit(
      filter,
      entity,
      first.get(entity) == a and second.get(entity) == b and third.get(entity) == c,
    )
  })
}

pub fn group_join_visits_only_matches(group: Group<Int, Int>, filter: Filter) {
  claim succeeds
  claim each_in_front.calls.size == 1
  claim before each_in_front(set, front_size, passed, _) {
    group.first.is_indexed_by(set) and front_size == group.front_size and identical(passed, filter)
  }

  group.join(filter, (entity, a, b) => {
    check_visit(filter, entity, group.first.get(entity) == a and group.second.get(entity) == b)
  })
}

// So does an update, whatever removals its visitor requests. It then applies them to each column.
pub fn update_visits_only_matches(edit column: Column<Int>, filter: Filter, doomed: [Entity]) {
  claim succeeds
  claim each_in_front.calls.size == 1 and columns.Removals.apply.calls.size == 1
  claim before each_in_front(set, front_size, passed, _) {
    (old column).is_indexed_by(set)
      and front_size == (old column).size()
      and identical(passed, filter)
  }

  was = copy column
  update(edit column, filter, (entity, a, edit removals) => {
    check_visit(filter, entity, was.get(entity) == a)
    for other in doomed { removals.request(other) }
  })
}

pub fn update2_visits_only_matches(
  edit first: Column<Int>,
  edit second: Column<Int>,
  filter: Filter,
  doomed: [Entity],
) {
  claim succeeds
  claim each_match.calls.size == 1 and columns.choose_driver.calls.size == 1
  claim columns.Removals.apply.calls.size == 2
  claim before columns.choose_driver(sets, passed) {
    sets.size == 2
      and (old first).is_indexed_by(sets[0])
      and (old second).is_indexed_by(sets[1])
      and identical(passed, filter)
  }

  was = (copy first, copy second)
  update2(edit first, edit second, filter, (entity, a, b, edit removals) => {
    check_visit(filter, entity, was.0.get(entity) == a and was.1.get(entity) == b)
    for other in doomed { removals.request(other) }
  })
}

pub fn update3_visits_only_matches(
  edit first: Column<Int>,
  edit second: Column<Int>,
  edit third: Column<Int>,
  filter: Filter,
  doomed: [Entity],
) {
  claim succeeds
  claim each_match.calls.size == 1 and columns.choose_driver.calls.size == 1
  claim columns.Removals.apply.calls.size == 3
  claim before columns.choose_driver(sets, passed) {
    sets.size == 3
      and (old first).is_indexed_by(sets[0])
      and (old second).is_indexed_by(sets[1])
      and (old third).is_indexed_by(sets[2])
      and identical(passed, filter)
  }

  was = (copy first, copy second, copy third)
  update3(edit first, edit second, edit third, filter, (entity, a, b, c, edit removals) => {
    check_visit(
      filter,
      entity,
      was.0.get(entity) == a and was.1.get(entity) == b and was.2.get(entity) == c,
    )
    for other in doomed { removals.request(other) }
  })
}

pub fn group_update_visits_only_matches(
  edit group: Group<Int, Int>,
  filter: Filter,
  doomed: [Entity],
) {
  claim succeeds
  claim each_in_front.calls.size == 1 and columns.Removals2.apply_to_group.calls.size == 1
  claim before each_in_front(set, front_size, passed, _) {
    (old group).first.is_indexed_by(set)
      and front_size == (old group).front_size
      and identical(passed, filter)
  }

  was = copy group
  group.update(filter, (entity, a, b, edit removals) => {
    check_visit(filter, entity, was.first.get(entity) == a and was.second.get(entity) == b)
    for other in doomed { removals.request(other) }
  })
}

fn check_visit(filter: Filter, entity: Entity, has_own_values: Bool) {
  if not (has_own_values and filter.allows(entity)) { fail Wrong {} }
}

// A reading join fails just when its visitor has, and doesn't call it again after that. For an
// update, that's in edits.stet.
pub fn join_passes_failure_on(
  column: Column<Int>,
  filter: Filter,
  last: Entity,
  edit visited: List<Entity>,
) {
  require visited.is_empty()
  claim fails == visited.has(last)
  claim if fails { visited.last() == last }

  join(column, filter, (entity, _) => {
    invariant not visited.has(last)

    note_visit(edit visited, entity, last)
  })
}

pub fn join2_passes_failure_on(
  first: Column<Int>,
  second: Column<Int>,
  filter: Filter,
  last: Entity,
  edit visited: List<Entity>,
) {
  require visited.is_empty()
  claim fails == visited.has(last)
  claim if fails { visited.last() == last }

  join2(first, second, filter, (entity, _, _) => {
    // No earlier visit has failed.
    invariant not visited.has(last)

    note_visit(edit visited, entity, last)
  })
}

pub fn join3_passes_failure_on(
  first: Column<Int>,
  second: Column<Int>,
  third: Column<Int>,
  filter: Filter,
  last: Entity,
  edit visited: List<Entity>,
) {
  require visited.is_empty()
  claim fails == visited.has(last)
  claim if fails { visited.last() == last }

  join3(first, second, third, filter, (entity, _, _, _) => {
    // No earlier visit has failed.
    invariant not visited.has(last)

    note_visit(edit visited, entity, last)
  })
}

pub fn group_join_passes_failure_on(
  group: Group<Int, Int>,
  filter: Filter,
  last: Entity,
  edit visited: List<Entity>,
) {
  require visited.is_empty()
  claim fails == visited.has(last)
  claim if fails { visited.last() == last }

  group.join(filter, (entity, _, _) => {
    invariant not visited.has(last)

    note_visit(edit visited, entity, last)
  })
}
