// Requests 400 million removals in one update, from a nested join. It fails if the wrong values go,
// or if the repeated requests take memory.
import columns { Column, Entity, join, update }
import tasks

const count = 20_000
const megabyte = 1_000_000

data Wrong { visits: Int, left: Int }

fn full_column() -> Column<Int> {
  var column = Column<Int>.new()
  for entity in 0..count { column.insert(Entity(entity), entity) }
  column
}

// `choose` is given the entities that the update and the nested join are visiting.
fn remove_all(choose: fn(Entity, Entity) -> Entity) {
  var first = full_column(), visits = 0
  second = full_column()
  update(edit first, (outer, _, edit removals) => {
    visits += 1
    join(second, (inner, _) => removals.request(choose(outer, inner)))
  })

  if visits != count or not first.is_empty() or second.values() != full_column().values() {
    fail Wrong { visits, left: first.size() }
  }
}

fn main() {
  tasks.isolated(limits: tasks.Limits { memory: 50 * megabyte }, () => {
    remove_all((_, inner) => inner)
    remove_all((outer, _) => outer)
  })
}
