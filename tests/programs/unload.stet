// Loads a level before or after unloading a larger one, and times updates of what's left. It fails
// if the order matters much, or if removing and storing the same entities again is slow.
import columns { Column, Entity, Group, update2 }

const next_level: Entity = 10_000_000

// How the old level's values are removed.
type Route = directly | by_requests | from_a_group

data WrongValues {}
data TooSlow { time: Duration, limit: Duration }

type Level { first: Column<Int> = Column.new(), second: Column<Int> = Column.new() }

fn Level.load(edit self, start: Entity, count: Entity) {
  for entity in start..start + count {
    @first.insert(entity, Int(entity))
    @second.insert(entity, -Int(entity))
  }
}

fn Level.unload(edit self, count: Entity, route: Route) {
  match route {
    :directly => for entity in 0..count {
      @first.remove(entity)
      @second.remove(entity)
    }
    :by_requests => update2(edit @first, edit @second, (entity, _, _, edit removals) => {
      if entity < count { removals.request(entity) }
    })
    :from_a_group => {
      var group = Group.bind(@first, @second)
      for entity in 0..count { group.remove(entity) }
      (@first, @second) = group.unbind()
    }
  }
}

// Times a million visits.
fn Level.time_updates(edit self) -> Duration {
  start = Clock.monotonic()
  for _ in 0..1_000_000 / @first.size() {
    update2(edit @first, edit @second, (_, edit a, b, _) => a += b)
  }

  Clock.monotonic() - start
}

fn compare_orders(old_count: Entity, new_count: Entity, route: Route) {
  var early = Level {}, late = Level {}
  early.load(0, old_count)
  early.unload(old_count, route)
  early.load(next_level, new_count)
  late.load(0, old_count)
  late.load(next_level, new_count)
  late.unload(old_count, route)

  left = List.filled_by(new_count, at => Entity(next_level + new_count - 1 - at))
  if late.first.entities() != left
      or late.first.values() != left.map(entity => Int(entity))
      or late.second.entities() != left
      or late.second.values() != left.map(entity => -Int(entity)) {
    fail WrongValues {}
  }

  // The best of many turns leaves out whatever else the machine was doing.
  var early_time = 1h, late_time = 1h
  for _ in 0..50 {
    early_time = min(early_time, early.time_updates())
    late_time = min(late_time, late.time_updates())
  }

  Console.print("{old_count} removed {route.name}: {early_time} if first, {late_time} if last")
  limit = early_time + early_time / 2
  if late_time > limit { fail TooSlow { time: late_time, limit } }
}

// Either of two equal ranges could have the index's slots, and this keeps changing which is larger.
fn hover_between_ranges() {
  var column = Column<Int>.new()
  for start in [0, next_level] {
    for entity in start..start + 100_000 { column.insert(entity, 1) }
  }

  start = Clock.monotonic()
  for _ in 0..1_000_000 {
    for entity in [0, next_level] {
      column.remove(entity)
      column.insert(entity, 1)
    }
  }

  time = Clock.monotonic() - start
  Console.print("hovering between two ranges: {time}")
  if column.size() != 200_000 { fail WrongValues {} }
  if time >= 1s { fail TooSlow { time, limit: 1s } }
}

fn main() {
  hover_between_ranges()
  for route in Route.all {
    compare_orders(1_000_000, 100_000, route)
    compare_orders(50_000, 5000, route)

    // Here a removal's rebuild also narrows the slots.
    compare_orders(200_000, 20_000, route)
  }
}
