import columns { Entity, having, update, update2, update3, without }
import ./helpers {
  Entries, Pick, Stop, cast, column_of, expect_holds, model_of, numbered, plain_matches,
}

test "an entity is still visited after its removal has been requested" {
  var column = numbered([1, 2, 3, 4]), visited = List<Entity>()
  update(edit column, (entity, _, edit removals) => {
    visited.push(entity)
    for doomed in [1, 3, 99] { removals.request(Entity(doomed)) }
  })

  expect visited == [1, 2, 3, 4] and column.entities().sorted() == [2, 4]
}

test "removals go in the order first requested" {
  var column = numbered([0, 1, 2, 3, 4, 5]), visits = 0
  update(edit column, (entity, _, edit removals) => {
    visits += 1
    if entity == 0 {
      for doomed in [1, 3, 1, 9, 0, 3] { removals.request(Entity(doomed)) }
    }
  })

  expect visits == 6 and column.entities() == [4, 5, 2]
}

test "each column's removals go in the order first requested for that column" {
  var a = numbered([0, 1, 2, 3, 4]), b = copy a, c = copy a, visits = 0
  update3(edit a, edit b, edit c, (_, _, _, _, edit removals) => {
    visits += 1
    removals.third.request(1)
    removals.request(0)
    removals.third.request(1)
  })

  expect visits == 5
  expect a.entities() == [4, 1, 2, 3] and b.entities() == [4, 1, 2, 3] and c.entities() == [3, 4, 2]
}

// Requests are remembered in blocks of 64 numbers.
test "requests are told apart at a block's edge, and at both ends of the numbers" {
  var column = numbered([0, 63, 64, 4_294_967_232, 4_294_967_295, 1]), visits = 0
  update(edit column, (_, _, edit removals) => {
    visits += 1
    for doomed in [64, 4_294_967_295, 0] { removals.request(Entity(doomed)) }
  })

  expect visits == 6 and column.entities() == [4_294_967_232, 63, 1]
}

test "a removal can be from one column or from both" {
  var first = numbered([1, 2, 3]), second = numbered([3, 2, 1])
  update2(edit first, edit second, (entity, _, _, edit removals) => match entity {
    1 => removals.first.request(entity)
    2 => removals.second.request(entity)
    else => removals.request(entity)
  })

  expect first.entities() == [2] and second.entities() == [1]
}

data Other {}

test "a join that fails keeps the edits and removals that came before" {
  var a = numbered([1, 2, 3, 4]), b = copy a, c = copy a
  expect update(edit a, (entity, edit value, edit removals) => {
    if entity != 1 { fail Other {} }
    value = 0
    removals.request(4)
    fail Stop {}
  }) fails Stop {}

  expect update2(edit a, edit b, (_, _, _, edit removals) => {
    removals.request(3)
    fail Stop {}
  }) fails Stop {}

  expect update3(edit a, edit b, edit c, (_, _, _, _, edit removals) => {
    removals.request(2)
    fail Stop {}
  }) fails Stop {}

  expect a.entities() == [1] and a.values() == [0]
  expect b.entities().sorted() == [1, 4] and c.entities().sorted() == [1, 3, 4]
}

// In these, every visit changes its values and asks to remove some entities, visited or not.

test "update agrees with a Map" (entries: Entries, excluded: Entries, doomed: List<Pick>) {
  var column = column_of(entries), model = model_of(entries)
  update(edit column, without(column_of(excluded)), (_, edit value, edit removals) => {
    value +%= 1
    for pick in doomed { removals.request(cast[pick]) }
  })

  for entity in plain_matches([model], [model_of(excluded)]) {
    if edit model.get(entity) is some(value) { value +%= 1 }
    for pick in doomed { _ = model.swap_remove(cast[pick]) }
  }

  expect_holds(column, model)
}

test "update2 agrees with Maps" (entries: [Entries; 3], doomed: Pick) {
  var a = column_of(entries[0]), b = column_of(entries[1]), visited = List<Entity>()
  update2(
    edit a,
    edit b,
    having(column_of(entries[2])),
    (entity, edit x, edit y, edit removals) => {
      visited.push(entity)
      swap(edit x, edit y)
      removals.second.request(cast[doomed])
    },
  )

  var model_a = model_of(entries[0]), model_b = model_of(entries[1])
  matches = plain_matches(entries.map(model_of), [])
  for entity in matches {
    (model_a[entity], model_b[entity]) = (model_b[entity], model_a[entity])
  }

  if not matches.is_empty() { _ = model_b.swap_remove(cast[doomed]) }

  expect visited.sorted() == matches
  expect_holds(a, model_a)
  expect_holds(b, model_b)
}

test "update3 agrees with Maps" (entries: [Entries; 4], doomed: [Pick; 3]) {
  var a = column_of(entries[0]), b = column_of(entries[1]), c = column_of(entries[2])
  var visited = List<Entity>()
  excluded = column_of(entries[3])
  update3(
    edit a,
    edit b,
    edit c,
    without(excluded),
    (entity, edit x, edit y, edit z, edit removals) => {
      visited.push(entity)
      (x, y, z) = (x +% 1, y +% 2, z +% 3)
      removals.first.request(cast[doomed[0]])
      removals.second.request(cast[doomed[1]])
      removals.third.request(cast[doomed[2]])
    },
  )

  var models = entries.map(model_of)
  matches = plain_matches(models[..3], models[3..])
  expect visited.sorted() == matches
  for at, column in [a, b, c] {
    edit model = models[at]
    for entity in matches { model[entity] +%= u8(at + 1) }
    if not matches.is_empty() { _ = model.swap_remove(cast[doomed[at]]) }
    expect_holds(column, model)
  }
}
