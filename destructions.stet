// The destructions that visitors ask for. Like removals they have to wait, but for the outermost
// join, since they change every column.

part of columns

// A Set keeps the order of first requests, and doesn't grow when nested joins repeat one.
pub type Destructions { requested: Set<Handle> = Set() }

// Asks for any entity to be destroyed once the join has ended. It's harmless to ask twice, or for
// an entity that's dead.
pub fn Destructions.request(edit self, handle: Handle) {
  claim @requested.keys()
    == if (old @requested).has(handle) {
      (old @requested).keys()
    } else {
      (old @requested).keys() + [handle]
    }

  _ = @requested.add(handle)
}

// The entities as with_destructions lends them. Its closure can't bring back the dead by assigning
// to these, because it has no way to get other entities of this type.
pub type LentEntities = Entities<Loan>

// This is unique, so lent entities can't be copied. It borrows from one call of with_destructions,
// so they can't be swapped with another call's.
pub unique type Loan { lender: read Lender }

// A borrow of a type that isn't unique, and owns no memory, would be just a copy.
unique type Lender {}

// Runs a join whose visitor may request destructions, as may those of any joins nested in it. They
// take effect when it ends, even by a failure. The closure is lent the world's parts, and not the
// world, so that it can't destroy anything sooner.
pub fn World.with_destructions<C: Columns, E>(
  edit self,
  run_join: fn(edit C, edit LentEntities, edit Destructions) fails E,
) fails E {
  var destructions = Destructions {}
  lender = Lender {}
  var lent = replace(edit @entities, Entities { loan: () }).with_loan(Loan { lender })
  failure = failure_of(() => run_join(edit @columns, edit lent, edit destructions))
  @entities = lent.with_loan(())
  destructions.apply(edit self)
  if take failure is some(e) { fail e }
}

fn Destructions.apply<C: Columns>(self, edit world: World<C>) {
  claim every handle: Handle {
    world.entities.number_of(handle)
      == if @requested.has(handle) { none } else { (old world).entities.number_of(handle) }
  }

  for requested in @requested {
    invariant every handle: Handle {
      world.entities.number_of(handle)
        == if @requested.has(handle) and not _rest.has(handle) {
          none
        } else {
          (old world).entities.number_of(handle)
        }
    }

    world.destroy(requested)
  }
}
