// Runs all eight joins on drivers of a block or more, beside Maps. The visitors edit, remove and
// fail.
import columns { Column, Entity, Filter, Group, join, join2, join3, update, update2, update3 }
import random
import ./helpers { Join }

// The percentage of the entities that a filter requires, and that it excludes. Each sends a join
// down another path: a smaller column drives it, and a rare excluded one is struck out and leaves
// dense masks.
table Narrowing  | required: Int? | excluded: Int? {
  unfiltered     | none           | none
  having_all     | 100            | none
  having_fewer   | 60             | 30
  without_rare   | none           | 4
  without_common | none           | 50
}

// The entity, and the values that the visitor was given.
type Row = (Entity, List<Int>)

data Stop { entity: Entity }

// A visitor's log. It fails at the end of the visit that brings it to its limit.
type Visits { limit: Size?, rows: List<Row> = [] }

fn Visits.add(edit self, entity: Entity, values: [Int]) {
  @rows.push((entity, copy values))
  if @rows.size == @limit { fail Stop { entity } }
}

// Each of a visit's columns is asked to lose a different entity, which may be yet to come.
fn doomed(entity: Entity, column: Int) -> Entity { entity -% entity % 8 +% Entity(column) }

// Runs a join. An update's visitor negates each value.
fn run(
  kind: Join,
  edit columns: [Column<Int>],
  edit group: Group<Int, Int>,
  filter: Filter,
  edit visits: Visits,
) {
  match kind {
    :join => join(columns[0], filter, (entity, a) => visits.add(entity, [a]))
    :join2 => join2(columns[0], columns[1], filter, (entity, a, b) => visits.add(entity, [a, b]))
    :join3 => join3(columns[0], columns[1], columns[2], filter, (entity, a, b, c) => {
      visits.add(entity, [a, b, c])
    })
    :group_join => group.join(filter, (entity, a, b) => visits.add(entity, [a, b]))
    :update => update(edit columns[0], filter, (entity, edit a, edit removals) => {
      removals.request(doomed(entity, 0))
      visits.add(entity, [negate(edit a)])
    })
    :update2 => update2(
      edit columns[0],
      edit columns[1],
      filter,
      (entity, edit a, edit b, edit removals) => {
        removals.first.request(doomed(entity, 0))
        removals.second.request(doomed(entity, 1))
        visits.add(entity, [negate(edit a), negate(edit b)])
      },
    )
    :update3 => update3(
      edit columns[0],
      edit columns[1],
      edit columns[2],
      filter,
      (entity, edit a, edit b, edit c, edit removals) => {
        removals.first.request(doomed(entity, 0))
        removals.second.request(doomed(entity, 1))
        removals.third.request(doomed(entity, 2))
        visits.add(entity, [negate(edit a), negate(edit b), negate(edit c)])
      },
    )
    :group_update => group.update(filter, (entity, edit a, edit b, edit removals) => {
      removals.first.request(doomed(entity, 0))
      removals.second.request(doomed(entity, 1))
      visits.add(entity, [negate(edit a), negate(edit b)])
    })
  }
}

// Returns the value that was there.
fn negate(edit value: Int) -> Int { replace(edit value, -value) }

// A column, and a Map of what was stored in it.
type Stored { column: Column<Int> = Column.new(), model: Map<Entity, Int> = Map() }

// Stores values for some of the entities, in a random order. One in fifty is a stray.
fn store_some(edit rng: random.Rng, size: Size, percent: Int) -> Stored {
  var numbers =
    List.filled_by(size, n => Entity(if n % 50 == 49 { 0xffff_ffff - n * 9000 } else { n }))
  rng.shuffle(edit numbers)
  var stored = Stored {}
  for entity in numbers[..size * percent / 100] {
    value = 1 + rng.below(1_000_000)
    stored.column.insert(entity, value)
    stored.model[entity] = value
  }

  stored
}

data Trial {
  join: Join,
  narrowing: Narrowing,
  // How many entities there are, and the percentage of them that each joined column has.
  size: Size,
  percents: List<Int> = [100, 100, 100],
  limit: Size? = none,
  seed: u32 = 1,
}

// Compares the visits, their order, the failure and the columns that are left. Returns the number
// of visits.
fn Trial.compare(self) -> ignorable Size {
  var rng = random.new(@seed)
  stored = @percents.map(percent => store_some(edit rng, @size, percent))
  required = store_some(edit rng, @size, @narrowing.required else 0)
  excluded = store_some(edit rng, @size, @narrowing.excluded else 0)
  var columns = stored.map(each => each.column), group = Group<Int, Int>.new()
  var models = stored[..@join.columns].map(each => each.model)

  // These are the lists that could drive the join.
  var lists = columns[..@join.columns].map(column => copy column.entities())
  is_grouped = @join is :group_join | :group_update
  if is_grouped {
    group = Group.bind(columns[0], columns[1])
    lists = [copy group.entities()]
  }

  var filter = Filter.new()
  if @narrowing.required is not none {
    filter = filter.having(required.column)
    lists.push(copy required.column.entities())
  }

  if @narrowing.excluded is not none { filter = filter.without(excluded.column) }

  driver = lists.min_by(entities => entities.size) else panic("a join requires a column")
  matches = driver.filter(entity => {
    models.all(model => model.has(entity))
      and (@narrowing.required is none or required.model.has(entity))
      and not excluded.model.has(entity)
  })

  var visits = Visits { limit: @limit }, stopped_at: Entity? = none
  run(@join, edit columns, edit group, filter, edit visits) catch stop { stopped_at = stop.entity }

  visited = matches.first_items(@limit else matches.size)
  expect visits.rows == visited.map(entity => (entity, models.map(model => model[entity])))
  expect stopped_at == if visited.size == @limit { visited.last() } else { none }

  if is_grouped { (columns[0], columns[1]) = (group.first, group.second) }
  for at, edit model in models {
    if @join.edits {
      for entity in visited { model[entity] = -model[entity] }
      for entity in visited { _ = model.swap_remove(doomed(entity, at)) }
    }

    expect columns[at].size() == model.size
    expect model.all((entity, value) => columns[at].get(entity) == value)
  }

  if is_grouped {
    expect group.entities().sorted()
      == models[0].keys().filter(entity => models[1].has(entity)).sorted()
  }

  visited.size
}

// A block has 64 entities, and a batch has 256.
test "every join is right on both sides of a block's edge and of a batch's" {
  Trial {
    join: each(Join.all),
    narrowing: each(Narrowing.all),
    size: each(63, 64, 65, 256, 257, 440),
  }.compare()
}

test "every join stops where its visitor fails, and keeps what came before" {
  limit = each(1, 64, 65, 257)
  trial = Trial { join: each(Join.all), narrowing: each(Narrowing.all), size: 700, limit }
  expect trial.compare() == limit
}

test "every join is right when its columns differ" (
  join: Join,
  narrowing: Narrowing,
  size: u8,
  limit: u8?,
  seed: u32,
) {
  var rng = random.stream(seed, 1)
  percents = List.filled_by(3, _ => [20, 70, 95, 100][rng.below(4)])
  Trial {
    join,
    narrowing,
    size: 64 + 2 * Int(size),
    percents,
    limit: limit.map(n => Size(n) + 1),
    seed,
  }.compare()
}

// The index's slots widen at 65,536 values. The second column is short of that, and the other two
// are past it.
test "every join is right on a column whose slots have widened" {
  set_time_limit(120s)
  trial = Trial {
    join: each(Join.all),
    narrowing: each(Narrowing.all),
    size: 68_000,
    percents: [100, 96, 99],
  }

  expect trial.compare() > 25_000
}

test "a join is right as its driver's slots widen" {
  set_time_limit(120s)
  size = each(65_535, 65_536, 65_537)
  expect Trial { join: :update2, narrowing: :without_common, size }.compare() > 25_000
}
