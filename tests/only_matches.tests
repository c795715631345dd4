// Runs the laws join2_visits_only_matches and group_join_visits_only_matches, from
// laws/visits.stet, on columns that have strays and several blocks.
import columns { Column, Entity, Group, having, join2 }
import random

fn expect_only_matches(
  first: Column<Int>,
  second: Column<Int>,
  group: Group<Int, Int>,
  required: Column<Int>,
  excluded: Column<Int>,
) {
  filter = having(required).without(excluded)
  join2(first, second, filter, (entity, a, b) => {
    expect first.get(entity) == a and second.get(entity) == b
    expect required.has(entity) and not excluded.has(entity)
  })

  group.join(filter, (entity, a, b) => {
    expect group.first.get(entity) == a and group.second.get(entity) == b
    expect required.has(entity) and not excluded.has(entity)
  })
}

// Its numbers are below 300, apart from a few strays.
fn random_column(edit rng: random.Rng, inserts: Size) -> Column<Int> {
  var column = Column<Int>.new()
  for _ in 0..inserts {
    n = rng.below(300)
    column.insert(Entity(if n % 20 == 0 { n << 20 } else { n }), rng.below(1_000_000))
  }

  column
}

test "a join only visits matches, and gives each one its own values" (seed: u32) {
  var rng = random.new(seed)
  columns = List.filled_by(4, _ => random_column(edit rng, [0, 10, 70, 300, 900][rng.below(5)]))
  group = Group.bind(columns[0], columns[1])
  expect_only_matches(columns[0], columns[1], group, columns[2], columns[3])
}
