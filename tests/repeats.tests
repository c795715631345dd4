import columns { Column, Entity, Group, Removals2, Removals3, update, update2, update3 }
import sim
import ./helpers { Join, Pick, cast, numbered }

type Update = Join where it.edits

// A request is for one of the update's columns, or for all of them.
type Target = first | second | all
type Request = (Target, Pick)

fn request2(edit removals: Removals2, target: Target, entity: Entity) {
  match target {
    :first => removals.first.request(entity)
    :second => removals.second.request(entity)
    :all => removals.request(entity)
  }
}

fn request3(edit removals: Removals3, target: Target, entity: Entity) {
  match target {
    :first => removals.first.request(entity)
    :second => removals.second.request(entity)
    :all => removals.request(entity)
  }
}

// Runs an update whose visitor calls `ask`. Returns the memory that it took, and the columns'
// orders.
fn outcome(kind: Update, ask: fn(Entity, fn(Target, Entity))) -> (Int, List<List<Entity>>) {
  var a = numbered(cast), b = copy a, c = copy a, group = Group.bind(a, b)
  allocated = sim.bytes_allocated(() => match kind {
    :update => update(edit a, (at, _, edit removals) => ask(at, (_, it) => removals.request(it)))
    :update2 => update2(edit a, edit b, (at, _, _, edit removals) => {
      ask(at, (target, entity) => request2(edit removals, target, entity))
    })
    :update3 => update3(edit a, edit b, edit c, (at, _, _, _, edit removals) => {
      ask(at, (target, entity) => request3(edit removals, target, entity))
    })
    :group_update => group.update((at, _, _, edit removals) => {
      ask(at, (target, entity) => request2(edit removals, target, entity))
    })
    :join | :join2 | :join3 | :group_join => panic("only an update takes requests")
  })

  columns: List<Column<Int>> = [a, b, c, group.first, group.second]
  (allocated, columns.map(column => copy column.entities()))
}

test "repeating removal requests changes no order and takes no memory, in any update" (
  kind: Update,
  requests: List<Request>,
) {
  firsts = Set.of(requests)
  once = outcome(kind, (visited, request) => {
    if visited != cast[0] { return }
    for (target, pick) in firsts { request(target, cast[pick]) }
  })

  repeated = outcome(kind, (_, request) => {
    for (target, pick) in requests { request(target, cast[pick]) }
    for (target, pick) in reverse requests { request(target, cast[pick]) }
  })

  expect repeated == once
}
