// Times the package's main operations. Build it with optimizations, and pass the number of
// entities.
import columns { Column, Entity, Group, join2, update, update2, without }
import random
import extra/timing

// Returns a column of some entities, in a random order.
fn shuffled(entities: [Entity], seed: u64) -> Column<F32> {
  var order = copy entities, rng = random.new(seed), column = Column<F32>.new()
  rng.shuffle(edit order)
  for entity in order { column.insert(entity, 1.0) }
  column
}

// Returns a column of every stride-th entity, in a random order.
fn shuffled_column(count: Size, stride: Size, seed: u64) -> Column<F32> {
  shuffled(List.filled_by(count.ceil_div(stride), n => Entity(n * stride)), seed)
}

// Times filling and joining columns whose entities are numbered in some way.
fn time_numbering(edit bench: timing.Bench, name: Str, count: Size, number: fn(Size) -> Int) {
  entities = List.filled_by(count, n => Entity.wrap(number(n)))
  var positions = shuffled(entities, 1), speeds = shuffled(entities, 2)
  steps = timing.inputs([F32(0.5), F32(-0.5)])

  bench.time("fill, {name}", steps, step => {
    var column = Column<F32>.new()
    for entity in entities { column.insert(entity, step) }
    column.get(0)
  })

  bench.time("update2, {name}", steps, step => {
    update2(edit positions, edit speeds, (_, edit position, speed, _) => position += speed * step)
    positions.get(0)
  })
}

fn time_all(edit bench: timing.Bench, count: Entity) {
  positions = shuffled_column(count, 1, 1)
  var speeds = shuffled_column(count, 1, 2)
  rare = shuffled_column(count, 100, 3)
  var group = Group.bind(positions, speeds)
  var plain_positions = List.filled(count, F32(1))
  plain_speeds = List.filled(count, F32(1))
  steps = timing.inputs([F32(0.5), F32(-0.5)])

  bench.time("two plain lists", steps, step => {
    for at, speed in plain_speeds { plain_positions[at] += speed * step }
    plain_positions.first()
  })

  bench.time("group.update", steps, step => {
    group.update((_, edit position, speed, _) => position += speed * step)
    group.first.get(0)
  })

  bench.time("group.update without 1%", steps, step => {
    group.update(without(rare), (_, edit position, speed, _) => position += speed * step)
    group.first.get(1)
  })

  bench.time("group.join without 1%", steps, step => {
    var total = step
    group.join(without(rare), (_, position, speed) => total += position * speed)
    total
  })

  bench.time("update", steps, step => {
    update(edit speeds, (_, edit speed, _) => speed += step)
    speeds.get(0)
  })

  bench.time("join2 with 1%", steps, step => {
    var total = step
    join2(positions, rare, (_, position, weight) => total += position * weight)
    total
  })

  bench.time("group.edit_columns", steps, step => {
    group.edit_columns((edit first, _) => { first.insert(0, step) })
    group.first.get(0)
  })

  bench.time("group remove and insert", steps, step => {
    for entity in positions.entities() { group.remove_second(entity) }
    for entity in speeds.entities() { group.insert_second(entity, step) }
    group.second.get(0)
  })

  time_numbering(edit bench, "counting up", count, n => n)
  time_numbering(edit bench, "counting down", count, n => -1 - n)
  time_numbering(edit bench, "two ranges", count, n => (n % 2) * (1 << 24) + n / 2)
  time_numbering(edit bench, "scattered", count, n => n * 2_654_435_761)
}

fn main() -> u8 {
  if Env.args() is [argument]
      and argument.to_int() is some(number)
      and Entity.of(number) is some(count) {
    Console.print(timing.run((edit bench) => time_all(edit bench, count)).text())
    return 0
  }

  Log.line("usage: bench NUMBER_OF_ENTITIES")
  2
}
