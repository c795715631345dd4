// Laws about joins. A join's own claims can't say what it calls its visitor with, so each law is a
// function that runs the real join with a visitor of its own. Users can't import this file.
import ./columns { Column, Group, having, join2 }

// A join only visits matches, and gives each one its own values.
pub fn joins_visit_only_matches(
  first: Column<Int>,
  second: Column<Int>,
  group: Group<Int, Int>,
  required: Column<Int>,
  excluded: Column<Int>,
) {
  filter = having(required).without(excluded)
  join2(first, second, filter, (entity, a, b) => {
    holds(first.get(entity) == a and second.get(entity) == b)
    holds(required.has(entity) and not excluded.has(entity))
  })

  group.join(filter, (entity, a, b) => {
    holds(group.first.get(entity) == a and group.second.get(entity) == b)
    holds(required.has(entity) and not excluded.has(entity))
  })
}

// Each call has to prove its fact.
fn holds(fact: Bool) {
  proved require fact
}
