import columns { Column, Columns, World }
import runtime
import sim
import tasks
import ./world { Properties }

// Whether making a world from these columns stops the program, and says that they have to be empty.
fn is_refused<C: Columns + Copy>(columns: C) -> Bool {
  sim.allow_panics(1)
  tasks.isolated(() => _ = World.new(columns)) catch _ {
    return runtime.last_stop() is some(stop) and stop.message.contains("have to be empty")
  }

  false
}

test "a world isn't made from columns with a value, until that's removed" {
  var properties = Properties {}
  properties.health.insert(0, 5)
  expect is_refused(properties)

  properties.health.remove(0)
  properties.motion.insert_second(7, 1)
  expect is_refused(properties)

  properties.motion.remove(7)
  var world = World.new(properties)
  expect world.create().0 == 0
  expect world.columns.health.is_empty() and world.columns.motion.second.is_empty()
}

data Nested { inner: Properties = Properties {} }

test "nor is it made if the value is in a nested record" {
  var nested = Nested {}
  nested.inner.frozen.insert(3, ())
  expect is_refused(nested)
}
