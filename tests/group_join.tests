import columns { Entity, Filter, Group, having, update, without }
import ./helpers {
  Entries, Pick, Stop, cast, column_of, expect_group_holds, model_of, numbered, plain_matches,
}

fn visited(group: Group<Int, Int>, filter: Filter) -> List<Entity> {
  var entities = List<Entity>()
  group.join(filter, (entity, _, _) => entities.push(entity))
  entities
}

test "the front section drives a group's join, unless a required column is smaller" {
  group = Group.bind(numbered([1, 2, 3, 4, 8]), numbered([1, 2, 3, 4, 9]))
  expect visited(group, Filter.new()) == [1, 2, 3, 4]
  expect visited(group, having(numbered([9, 8, 7, 3, 1]))) == [1, 3]
  expect visited(group, having(numbered([3, 8, 1]))) == [3, 1]
}

test "a group's update makes all of its first column's removals before its second's" {
  var group = Group.bind(numbered([0, 1, 2, 3]), numbered([0, 1, 2, 3]))
  group.update((entity, _, _, edit removals) => {
    if entity != 0 { return }
    removals.second.request(0)
    removals.first.request(1)
  })

  expect group.entities() == [2, 3]
  expect group.first.entities() == [2, 3, 0] and group.second.entities() == [2, 3, 1]
}

test "one of a group's columns can be updated where the other has no value" {
  var group = Group.bind(numbered([1, 2, 3]), numbered([1, 2]))
  group.edit_columns((edit first, second) => {
    update(edit first, without(second), (_, edit value, edit removals) => {
      value = 0
      removals.request(1)
    })
  })

  expect group.entities() == [2] and group.first.values() == [2, 0]
}

test "a group is in order after a visitor or a change fails" {
  var group = Group.bind(numbered([1, 2, 3]), numbered([1, 2, 3]))
  expect group.update((entity, _, _, edit removals) => {
    removals.request(entity)
    fail Stop {}
  }) fails Stop {}

  expect group.edit_columns((_, edit second) => {
    second.remove(3)
    fail Stop {}
  }) fails Stop {}

  expect group.entities() == [2] and group.first.values() == [2, 3] and group.second.values() == [2]
}

test "a group's joins agree with Maps" (entries: [Entries; 4], doomed: [Pick; 2]) {
  var group = Group.bind(column_of(entries[0]), column_of(entries[1]))
  var first = model_of(entries[0]), second = model_of(entries[1])
  filter = having(column_of(entries[2])).without(column_of(entries[3]))
  matches = plain_matches([first, second, model_of(entries[2])], [model_of(entries[3])])

  var rows = List<(Entity, u8, u8)>()
  group.join(filter, (entity, x, y) => rows.push((entity, x, y)))
  expect rows.sorted() == matches.map(entity => (entity, first[entity], second[entity]))

  group.update(filter, (_, edit x, edit y, edit removals) => {
    (x, y) = (x +% 1, y +% 2)
    removals.first.request(cast[doomed[0]])
    removals.second.request(cast[doomed[1]])
  })

  for entity in matches {
    first[entity] +%= 1
    second[entity] +%= 2
  }

  if not matches.is_empty() {
    _ = first.swap_remove(cast[doomed[0]])
    _ = second.swap_remove(cast[doomed[1]])
  }

  expect_group_holds(group, first, second)
}

test "a group is in order after its columns are swapped or replaced" (entries: [Entries; 3]) {
  var group = Group.bind(column_of(entries[0]), column_of(entries[1]))
  group.edit_columns((edit first, edit second) => {
    second = replace(edit first, column_of(entries[2]))
  })

  expect_group_holds(group, model_of(entries[2]), model_of(entries[0]))
}

// The fronts are compared 64 entities at a time, so these are on both sides of each block's edge.
test "a group notices a change anywhere in a long front section" {
  entities = List.filled_by(150, n => Entity(n))
  removed = Entity(each(0, 63, 64, 127, 128, 149))
  var group = Group.bind(numbered(entities), numbered(entities))
  group.edit_columns((_, edit second) => { second.remove(removed) })

  expect group.entities().sorted() == entities.filter(entity => entity != removed)
  expect group.second.entities() == group.entities()
}
