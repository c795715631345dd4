// Lends a world's parts to a closure that runs joins.
//
// The closure has to edit the entities, so that its visitors can create. But whatever it can edit
// it can also assign to, and putting back an earlier copy would revive the dead. So the entities
// are lent as a type of their own, and the closure has no way to get another value of that type:
// - A world's entities and a snapshot are Entities<()>, which is a different type.
// - A Loan is unique, so lent entities can't be copied.
// - A Loan borrows from one call of with_destructions, so they can't be swapped with another's.
//
// test/misuse.sh checks that the compiler refuses each of those.

part of columns

// A world's entities, as with_destructions lends them.
pub type LentEntities = Entities<Loan>

// Marks entities as lent. It holds no data.
pub unique type Loan { lender: read Lender }

// What a Loan borrows. A borrow of a type that isn't unique, and owns no memory, would be a copy.
unique type Lender {}

// Runs a join whose visitor may request destructions, as may those of any joins nested in it. They
// take effect when the closure ends, even by a failure. It's lent the world's parts, and not the
// world, so that it can't destroy anything sooner.
pub fn World.with_destructions<C: Columns, E>(
  edit self,
  run_join: fn(edit C, edit LentEntities, edit Destructions) fails E,
) fails E {
  var destructions = Destructions {}
  lender = Lender {}

  // To change type without being copied, the entities have to move out, and their field needs a
  // value meanwhile. Nobody sees the empty one: the closure can't reach the world, and its failure
  // is held until the real ones are back.
  var lent = replace(edit @entities, Entities { loan: () }).with_loan(Loan { lender })
  failure = failure_of(() => run_join(edit @columns, edit lent, edit destructions))
  @entities = lent.with_loan(())
  destructions.apply(edit self)
  if take failure is some(e) { fail e }
}

// Moves the same entities into their lent type, or back out of it, in constant time.
fn Entities.with_loan<L, M>(take self, take loan: M) -> Entities<M> {
  Entities { living, freed, next_serial, .. } = take self
  Entities { living, freed, next_serial, loan }
}
