// The destructions that visitors ask for. Like removals they have to wait. They change every
// column, so they wait for the whole closure that with_destructions runs, in lending.stet.

part of columns

// A Set keeps the order of first requests, and doesn't grow when nested joins repeat one.
pub type Destructions { requested: Set<Handle> = Set() }

// Asks for any entity to be destroyed once with_destructions's closure has ended. It's harmless to
// ask twice, or for an entity that's dead.
pub fn Destructions.request(edit self, handle: Handle) {
  claim @requested.keys() == with_request((old @requested).keys(), handle)

  _ = @requested.add(handle)
}

fn Destructions.apply<C: Columns>(self, edit world: World<C>) {
  claim every handle: Handle {
    world.entities.number_of(handle)
      == if @requested.has(handle) { none } else { (old world).entities.number_of(handle) }
  }

  for requested in @requested {
    invariant every handle: Handle {
      world.entities.number_of(handle)
        == if @requested.has(handle) and not _rest.has(handle) {
          none
        } else {
          (old world).entities.number_of(handle)
        }
    }

    world.destroy(requested)
  }
}
