// What an update leaves in its columns.

part of proved

// These visitors edit one entity, ask for any removals and fail. The edit and the removals stay,
// each in its own column, and nothing else changes.
pub fn failed_update_keeps_edit_and_removals(
  edit column: Column<Int>,
  filter: Filter,
  target: Entity,
  value: Int,
  wanted: Removals,
) {
  claim if fails { wanted.follow_edit(column, old column, target, value) }

  update(edit column, filter, (entity, edit a, edit removals) => {
    invariant identical(column, old column)

    if entity != target { return }
    (a, removals) = (value, wanted)
    fail Stop {}
  })
}

pub fn failed_update2_keeps_edit_and_removals(
  edit first: Column<Int>,
  edit second: Column<Int>,
  filter: Filter,
  target: Entity,
  values: (Int, Int),
  wanted: Removals2,
) {
  claim if fails { wanted.first.follow_edit(first, old first, target, values.0) }
  claim if fails {
    wanted.second.follow_edit(second, old second, target, values.1)
  }

  update2(edit first, edit second, filter, (entity, edit a, edit b, edit removals) => {
    invariant identical(first, old first) and identical(second, old second)

    if entity != target { return }
    (a, b, removals) = (values.0, values.1, wanted)
    fail Stop {}
  })
}

pub fn failed_update3_keeps_edit_and_removals(
  edit first: Column<Int>,
  edit second: Column<Int>,
  edit third: Column<Int>,
  filter: Filter,
  target: Entity,
  values: (Int, Int, Int),
  wanted: Removals3,
) {
  claim if fails { wanted.first.follow_edit(first, old first, target, values.0) }
  claim if fails {
    wanted.second.follow_edit(second, old second, target, values.1)
  }

  claim if fails { wanted.third.follow_edit(third, old third, target, values.2) }

  update3(
    edit first,
    edit second,
    edit third,
    filter,
    (entity, edit a, edit b, edit c, edit removals) => {
      invariant identical(first, old first) and identical(second, old second)
      invariant identical(third, old third)

      if entity != target { return }
      (a, b, c, removals) = (values.0, values.1, values.2, wanted)
      fail Stop {}
    },
  )
}

pub fn failed_group_update_keeps_edit_and_removals(
  edit group: Group<Int, Int>,
  filter: Filter,
  target: Entity,
  values: (Int, Int),
  wanted: Removals2,
) {
  claim if fails {
    wanted.first.follow_edit(group.first, (old group).first, target, values.0)
  }

  claim if fails {
    wanted.second.follow_edit(group.second, (old group).second, target, values.1)
  }

  group.update(filter, (entity, edit a, edit b, edit removals) => {
    invariant identical(group, old group)

    if entity != target { return }
    (a, b, removals) = (values.0, values.1, wanted)
    fail Stop {}
  })
}

// These visitors ask for no removals, but edit every entity that they're given. They fail once
// they've edited `last`, if it comes up. Each edit stays, nothing else changes, and the update
// fails just when its visitor has.
pub fn update_keeps_every_edit(
  edit column: Column<Int>,
  filter: Filter,
  last: Entity,
  edit visited: List<Entity>,
) {
  require visited.is_empty()
  claim shows_edits(column, old column, visited, 0)
  claim fails == visited.has(last)
  claim if fails { visited.last() == last }

  update(edit column, filter, (entity, edit a, _) => {
    invariant shows_edits(column, old column, visited, 0) and not visited.has(last)

    a = mark(entity, 0)
    note_visit(edit visited, entity, last)
  })
}

pub fn update2_keeps_every_edit(
  edit first: Column<Int>,
  edit second: Column<Int>,
  filter: Filter,
  last: Entity,
  edit visited: List<Entity>,
) {
  require visited.is_empty()
  claim shows_edits(first, old first, visited, 0) and shows_edits(second, old second, visited, 1)
  claim fails == visited.has(last)
  claim if fails { visited.last() == last }

  update2(edit first, edit second, filter, (entity, edit a, edit b, _) => {
    invariant shows_edits(first, old first, visited, 0)
    invariant shows_edits(second, old second, visited, 1) and not visited.has(last)

    (a, b) = (mark(entity, 0), mark(entity, 1))
    note_visit(edit visited, entity, last)
  })
}

pub fn update3_keeps_every_edit(
  edit first: Column<Int>,
  edit second: Column<Int>,
  edit third: Column<Int>,
  filter: Filter,
  last: Entity,
  edit visited: List<Entity>,
) {
  require visited.is_empty()
  claim shows_edits(first, old first, visited, 0) and shows_edits(second, old second, visited, 1)
  claim shows_edits(third, old third, visited, 2)
  claim fails == visited.has(last)
  claim if fails { visited.last() == last }

  update3(edit first, edit second, edit third, filter, (entity, edit a, edit b, edit c, _) => {
    invariant shows_edits(first, old first, visited, 0)
    invariant shows_edits(second, old second, visited, 1)
    invariant shows_edits(third, old third, visited, 2) and not visited.has(last)

    (a, b, c) = (mark(entity, 0), mark(entity, 1), mark(entity, 2))
    note_visit(edit visited, entity, last)
  })
}

pub fn group_update_keeps_every_edit(
  edit group: Group<Int, Int>,
  filter: Filter,
  last: Entity,
  edit visited: List<Entity>,
) {
  require visited.is_empty()
  claim shows_edits(group.first, (old group).first, visited, 0)
  claim shows_edits(group.second, (old group).second, visited, 1)
  claim fails == visited.has(last)
  claim if fails { visited.last() == last }

  group.update(filter, (entity, edit a, edit b, _) => {
    invariant shows_edits(group.first, (old group).first, visited, 0)
    invariant shows_edits(group.second, (old group).second, visited, 1) and not visited.has(last)

    (a, b) = (mark(entity, 0), mark(entity, 1))
    note_visit(edit visited, entity, last)
  })
}

// A value that's different for each entity, and for each of an update's columns.
fn mark(entity: Entity, side: u8) -> Int { 3 * Int(entity) + side }

// Whether the visited entities have their marks, and every other value is as it was.
spec fn shows_edits(column: Column<Int>, before: Column<Int>, visited: [Entity], side: u8) -> Bool {
  every entity: Entity {
    column.get(entity)
      == if visited.has(entity) { some(mark(entity, side)) } else { before.get(entity) }
  }
}
