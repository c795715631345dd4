// Runs random columns of up to a few hundred entities beside the plain version, and compares every
// answer and every order. The other generated tests have too few entities to fill an index.
import columns { Column, Entity, Filter, Group, join, join2, join3, update2 }
import random
import ./helpers { Numbering }
import ./plain { PlainColumn, PlainGroup, plain_join }

// Columns 0 and 1 are the group's, and these three are on their own.
const loose = 3

// The real columns, beside the plain ones that go through the same changes.
type Twins {
  rng: random.Rng,
  // For each column, the chance that an entity has a value there.
  shares: List<F64>,
  group: Group<Int, Int> = Group.new(),
  plain_group: PlainGroup = PlainGroup.bind([PlainColumn {}, PlainColumn {}]),
  columns: List<Column<Int>> = List.filled(loose, Column.new()),
  plain_columns: List<PlainColumn> = List.filled(loose, PlainColumn {}),
}

fn Twins.column(self, at: Int) -> read Column<Int> {
  match at {
    0 => @group.first
    1 => @group.second
    else => @columns[at - 2]
  }
}

fn Twins.plain(self, at: Int) -> read PlainColumn {
  if at < 2 { @plain_group.columns[at] } else { @plain_columns[at - 2] }
}

fn Twins.insert(edit self, at: Int, entity: Entity) {
  value = @rng.below(1_000_000)
  match at {
    0 => expect @group.insert_first(entity, value) == @plain_group.insert(0, entity, value)
    1 => expect @group.insert_second(entity, value) == @plain_group.insert(1, entity, value)
    else => {
      expect @columns[at - 2].insert(entity, value) == @plain_columns[at - 2].insert(entity, value)
    }
  }
}

fn Twins.remove(edit self, at: Int, entity: Entity) {
  match at {
    0 => expect @group.remove_first(entity) == @plain_group.remove(0, entity)
    1 => expect @group.remove_second(entity) == @plain_group.remove(1, entity)
    else => expect @columns[at - 2].remove(entity) == @plain_columns[at - 2].remove(entity)
  }
}

// Gives an entity a new mix of properties, or now and then removes it from the whole group.
fn Twins.change(edit self, entity: Entity) {
  for at in 0..2 + loose {
    if @rng.chance(@shares[at]) { @insert(at, entity) } else { @remove(at, entity) }
  }

  if @rng.chance(0.05) {
    @group.remove(entity)
    for side in 0..2 { @plain_group.remove(side, entity) }
  }
}

// Takes a few values out of the group's lent columns, or puts them in.
fn Twins.lend(edit self, entities: [Entity]) {
  var lent = @plain_group.columns
  @group.edit_columns((edit first, edit second) => {
    for entity in entities {
      match @rng.below(4) {
        0 => expect first.remove(entity) == lent[0].remove(entity)
        1 => expect second.remove(entity) == lent[1].remove(entity)
        2 => expect first.insert(entity, 2) == lent[0].insert(entity, 2)
        else => expect second.insert(entity, 3) == lent[1].insert(entity, 3)
      }
    }
  })

  @plain_group = PlainGroup.bind(lent)
}

// Updates the group and two other columns, with removals.
fn Twins.update(edit self) {
  var visited = List<Entity>()
  @group.update(Filter.new().without(@columns[0]), (entity, edit x, y, edit removals) => {
    visited.push(entity)
    x += y
    if y % 9 == 0 { removals.second.request(entity) }
  })

  expect visited == plain_join([@plain_group.front()], [@plain(2).entities])
  for entity in visited {
    y = @value(1, entity)
    @plain_group.insert(0, entity, @value(0, entity) + y)
    if y % 9 == 0 { @plain_group.remove(1, entity) }
  }

  visited.clear()
  update2(edit @columns[1], edit @columns[2], (entity, edit x, y, edit removals) => {
    visited.push(entity)
    x += y
    if y % 9 == 0 { removals.first.request(entity) }
  })

  expect visited == plain_join([@plain(3).entities, @plain(4).entities], [])
  for entity in visited {
    y = @value(4, entity)
    @plain_columns[1].insert(entity, @value(3, entity) + y)
    if y % 9 == 0 { @plain_columns[1].remove(entity) }
  }
}

fn Twins.value(self, at: Int, entity: Entity) -> Int {
  @plain(at).get(entity) else panic("the plain column has the entity")
}

fn Twins.expect_same_columns(self, entities: [Entity]) {
  expect @group.entities() == @plain_group.front()
  for at in 0..2 + loose {
    expect @column(at).entities() == @plain(at).entities
    expect @column(at).values() == @plain(at).values
    for entity in entities { expect @column(at).get(entity) == @plain(at).get(entity) }
  }
}

// Compares a join of some columns, or of the group if there are none.
fn Twins.expect_same_join(self, joined: [Int], required: [Int], excluded: [Int]) {
  var filter = Filter.new()
  for at in required { filter = filter.having(@column(at)) }
  for at in excluded { filter = filter.without(@column(at)) }

  var rows = List<(Entity, List<Int>)>()
  match joined {
    [a] => join(@column(a), filter, (entity, x) => rows.push((entity, [x])))
    [a, b] => join2(@column(a), @column(b), filter, (entity, x, y) => rows.push((entity, [x, y])))
    [a, b, c] => join3(@column(a), @column(b), @column(c), filter, (entity, x, y, z) => {
      rows.push((entity, [x, y, z]))
    })
    else => @group.join(filter, (entity, x, y) => rows.push((entity, [x, y])))
  }

  var lists = List<[Entity]>(), with_values = copy joined
  if joined.is_empty() {
    lists.push(@plain_group.front())
    with_values = [0, 1]
  }

  for at in joined + required { lists.push(@plain(at).entities) }
  var excluded_lists = List<[Entity]>()
  for at in excluded { excluded_lists.push(@plain(at).entities) }
  expect rows == plain_join(lists, excluded_lists)
    .map(entity => (entity, with_values.map(at => @value(at, entity))))
}

fn pick_columns(edit rng: random.Rng, count: Size) -> List<Int> {
  List.filled_by(count, _ => rng.below(2 + loose))
}

fn compare(seed: u32, numbering: Numbering, size: Size) {
  var rng = random.stream(seed, 0)
  shares = List.filled_by(2 + loose, _ => [0.03, 0.1, 0.5, 0.8, 0.97, 1.0][rng.below(6)])
  var twins = Twins { rng: random.stream(seed, 1), shares }
  for n in 0..size { twins.change(numbering.entity(n)) }

  for round in 1..=3 {
    // Each round reaches some numbers that are new.
    entities = List.filled_by(size / 4, _ => numbering.entity(rng.below(size + round * size / 4)))
    for entity in entities { twins.change(entity) }
    twins.update()
    twins.lend(entities.first_items(rng.below(3)))
    twins.expect_same_columns(entities)
    for count in 0..=3 {
      joined = pick_columns(edit rng, count)
      required = pick_columns(edit rng, rng.below(5) / 2)
      twins.expect_same_join(joined, required, pick_columns(edit rng, rng.below(3)))
    }
  }
}

test "random columns agree with the plain version" (seed: u32, numbering: Numbering, size: u8) {
  compare(seed, numbering, size)
}

test "larger columns agree with the plain version, however their numbers are spread" {
  compare(u32(each(0..3)), each(Numbering.all), 500)
}
