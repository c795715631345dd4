// The destructions that visitors ask for. Like removals they have to wait, but for the outermost
// join, since they change every column.

part of columns

// A Set keeps the order of first requests, and doesn't grow when nested joins repeat one.
pub type Destructions { requested: Set<Handle> = Set() }

// Asks for any entity to be destroyed once the join has ended. It's harmless to ask twice, or for
// an entity that's dead.
pub fn Destructions.request(edit self, handle: Handle) {
  claim @requested.keys()
    == if (old @requested).has(handle) {
      (old @requested).keys()
    } else {
      (old @requested).keys() + [handle]
    }

  _ = @requested.add(handle)
}

// Runs a join whose visitor may request destructions, as may those of any joins nested in it. They
// take effect when it ends, even by a failure. The closure is lent the world's parts, and not the
// world, so that it can't destroy anything sooner.
pub fn World.with_destructions<C: Columns, E>(
  edit self,
  run_join: fn(edit C, edit Entities, edit Destructions) fails E,
) fails E {
  var destructions = Destructions {}
  failure = failure_of(() => run_join(edit @columns, edit @entities, edit destructions))
  destructions.apply(edit self)
  if take failure is some(e) { fail e }
}

fn Destructions.apply<C: Columns>(self, edit world: World<C>) {
  claim every handle: Handle {
    world.entities.number_of(handle)
      == if @requested.has(handle) { none } else { (old world).entities.number_of(handle) }
  }

  for requested in @requested {
    invariant every handle: Handle {
      world.entities.number_of(handle)
        == if @requested.has(handle) and not _rest.has(handle) {
          none
        } else {
          (old world).entities.number_of(handle)
        }
    }

    world.destroy(requested)
  }
}
