// Laws about the calls that take a closure or lend a value. Their own claims can't say what a
// caller does with those, so each law makes the real call. Users can't import this file.
//
// The laws are in laws/, and this file has what they share.

part laws/storage
part laws/walks
part laws/visits
part laws/edits
part laws/worlds

import ./columns {
  Column, Entities, Entity, Filter, Group, Handle, Removals, Removals2, Removals3, World,
  each_in_front, each_match, front_matches, join, join2, join3, matches_of, update, update2,
  update3,
}
import ./sparse/entity_set { EntitySet }

// A visitor fails with this to stop its join.
data Stop {}

// A law fails with this if it's given an entity or a value that it shouldn't have been.
data Wrong {}

// Records a visit, and fails if it's the one to `last`.
fn note_visit(edit visited: List<Entity>, entity: Entity, last: Entity) {
  visited.push(entity)
  if entity == last { fail Stop {} }
}
