import columns { Column, Entity, Filter, having, join, join2, join3, without }
import ./helpers { Entries, column_of, model_of, numbered, plain_matches }

test "a join visits the entities that have some properties and lack others" {
  var names = Column<Text>.new(), frozen = Column<()>.new()
  for entity, name in ["ant", "bee", "cat"] { names.insert(Entity(entity), name) }
  frozen.insert(2, ())

  var lines = List<Text>()
  join2(
    names,
    numbered([9, 2, 1]),
    without(frozen),
    (_, name, speed) => lines.push("{name} {speed}"),
  )
  expect lines == ["bee 1"]
}

fn visited(a: Column<Int>, b: Column<Int>, c: Column<Int>, filter: Filter) -> List<Entity> {
  var entities = List<Entity>()
  join3(a, b, c, filter, (entity, _, _, _) => entities.push(entity))
  entities
}

// The order of the visits shows which column was walked.
test "the smallest required column drives a join, wherever it's named" {
  large = numbered([1, 2, 3, 4])
  small = numbered([3, 1, 2])
  expect visited(small, large, large, Filter.new()) == [3, 1, 2]
  expect visited(large, small, large, Filter.new()) == [3, 1, 2]
  expect visited(large, large, small, having(large)) == [3, 1, 2]
  expect visited(large, large, large, having(large).having(small)) == [3, 1, 2]
}

test "an excluded column never drives a join, and a tie goes to the column that's named first" {
  up = numbered([1, 2, 3])
  down = numbered([3, 2, 1])
  expect visited(up, down, down, having(down).without(numbered([2]))) == [1, 3]
}

test "nothing matches an empty column, or one that's both required and excluded" {
  full = numbered([1, 2])
  expect visited(full, numbered([]), full, Filter.new()).is_empty()
  expect visited(full, full, full, having(numbered([]))).is_empty()
  expect visited(full, full, full, without(full)).is_empty()
}

test "a filter can be asked about an entity directly" {
  filter = having(numbered([1, 2])).without(numbered([2, 3]))
  expect List.filled_by(4, n => filter.allows(Entity(n))) == [false, true, false, false]
  expect Filter.new().allows(4_294_967_295)
}

data Found { entity: Entity }

test "a join stops at its visitor's first failure" {
  expect join(numbered([3, 8, 10]), (entity, value) => if value > 5 {
    fail Found { entity }
  }) fails Found { entity: 8 }
}

test "joins agree with a search through every entity" (entries: [Entries; 4]) {
  [a, b, c, d] = entries.map(column_of) else panic("there are four")
  [model_a, model_b, model_c, model_d] = entries.map(model_of) else panic("there are four")

  var singles = List<(Entity, u8)>()
  join(a, without(b).having(c).without(d), (entity, x) => singles.push((entity, x)))
  expect singles.sorted() == plain_matches([model_a, model_c], [model_b, model_d])
    .map(entity => (entity, model_a[entity]))

  var pairs = List<(Entity, u8, u8)>()
  join2(a, b, without(c), (entity, x, y) => pairs.push((entity, x, y)))
  expect pairs.sorted() == plain_matches([model_a, model_b], [model_c])
    .map(entity => (entity, model_a[entity], model_b[entity]))

  var triples = List<(Entity, u8, u8, u8)>()
  join3(a, b, c, having(d), (entity, x, y, z) => triples.push((entity, x, y, z)))
  expect triples.sorted() == plain_matches([model_a, model_b, model_c, model_d], [])
    .map(entity => (entity, model_a[entity], model_b[entity], model_c[entity]))
}
