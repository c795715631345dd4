import columns { Columns, Entity, World }
import runtime
import sim
import tasks
import ./helpers { Names, Pick, Scores, cast }
import ./properties { Properties }

// Whether making a world from these columns stops the program, and says that they have to be empty.
fn is_refused<C: Columns + Copy>(columns: C) -> Bool {
  sim.allow_panics(1)
  tasks.isolated(() => _ = World.new(columns)) catch _ {
    return runtime.last_stop() is some(stop) and stop.message.contains("have to be empty")
  }

  false
}

test "a world isn't made from columns with a value, until that's removed" {
  var properties = Properties {}
  properties.health.insert(0, 5)
  expect is_refused(properties)

  properties.health.remove(0)
  properties.motion.insert_second(7, 1)
  expect is_refused(properties)

  properties.motion.remove(7)
  var world = World.new(properties)
  expect world.create().0 == 0
  expect world.columns.health.is_empty() and world.columns.motion.second.is_empty()
}

data Nested { inner: Properties = Properties {} }

test "nor is it made if the value is in a nested record" {
  var nested = Nested {}
  nested.inner.frozen.insert(3, ())
  expect is_refused(nested)
}

test "a type that removes values by its own code isn't checked" {
  var world = World.new(Scores { scores: Map.of_pairs([(Entity(0), 7)]) })
  (number, handle) = world.create()
  expect number == 0 and world.columns.scores.get(number) == 7
  expect world.destroy(handle) and world.columns.scores.is_empty()
}

type Place = health | frozen | position | speed | name

test "a world is made just when no column has a value, wherever that is" (
  stored: (Place, Pick)?,
  removed: List<(Place, Pick)>,
) {
  var mixed = (Scores {}, (Nested {}, Names.new()))
  expect not mixed.0.has_values()
  for (place, pick) in removed { store(edit mixed.1, place, cast[pick]) }
  for (_, pick) in removed { Columns.remove_values(edit mixed, cast[pick]) }
  if stored is some((place, pick)) { store(edit mixed.1, place, cast[pick]) }
  expect is_refused(mixed) == (stored is not none)
}

fn store(edit parts: (Nested, Names), place: Place, entity: Entity) {
  match place {
    :health => _ = parts.0.inner.health.insert(entity, 1)
    :frozen => _ = parts.0.inner.frozen.insert(entity, ())
    :position => _ = parts.0.inner.motion.insert_first(entity, 1)
    :speed => _ = parts.0.inner.motion.insert_second(entity, 1)
    :name => parts.1.insert(entity, "toad")
  }
}
