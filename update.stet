// Joins that edit their columns. They visit the same entities as those in join.stet, and then make
// the removals that were requested, even if a visit has failed. The three have the same shape, but
// each number of columns needs a signature of its own.

part of columns

// Like join, but the visitor may change the value and request removals.
pub fn update<A: Owned, E>(
  edit column: Column<A>,
  filter: Filter = Filter {},
  visit: fn(Entity, edit A, edit Removals) fails E,
) fails E {
  var removals = Removals {}
  size = column.size()
  failure = failure_of(() => each_in_front(column.index, size, filter, (_, entity, place) => {
    visit(entity, edit column.packed[place], edit removals)
  }))

  spec walked = column
  removals.apply(edit column)
  if take failure is some(e) { fail e }

  // Since the walk ended, just the requested values have gone.
  prove column.lacks_just(walked, removals.requested)
}

// Like join2, but the visitor may change the values and request removals.
pub fn update2<A: Owned, B: Owned, E>(
  edit first: Column<A>,
  edit second: Column<B>,
  filter: Filter = Filter {},
  visit: fn(Entity, edit A, edit B, edit Removals2) fails E,
) fails E {
  var removals = Removals2 {}
  failure = failure_of(
    () => each_match([first.index, second.index], filter, (_, entity, places) => {
      visit(entity, edit first.packed[places[0]], edit second.packed[places[1]], edit removals)
    })
  )

  spec walked = (first, second)
  removals.first.apply(edit first)
  removals.second.apply(edit second)
  if take failure is some(e) { fail e }

  // Since the walk ended, just the requested values have gone.
  prove first.lacks_just(walked.0, removals.first.requested)
    and second.lacks_just(walked.1, removals.second.requested)
}

// Like join3, but the visitor may change the values and request removals.
pub fn update3<A: Owned, B: Owned, C: Owned, E>(
  edit first: Column<A>,
  edit second: Column<B>,
  edit third: Column<C>,
  filter: Filter = Filter {},
  visit: fn(Entity, edit A, edit B, edit C, edit Removals3) fails E,
) fails E {
  var removals = Removals3 {}
  failure = failure_of(() => {
    each_match([first.index, second.index, third.index], filter, (_, entity, [a, b, c]) => {
      visit(
        entity,
        edit first.packed[a],
        edit second.packed[b],
        edit third.packed[c],
        edit removals,
      )
    })
  })

  spec walked = (first, second, third)
  removals.first.apply(edit first)
  removals.second.apply(edit second)
  removals.third.apply(edit third)
  if take failure is some(e) { fail e }

  // Since the walk ended, just the requested values have gone.
  prove first.lacks_just(walked.0, removals.first.requested)
    and second.lacks_just(walked.1, removals.second.requested)
    and third.lacks_just(walked.2, removals.third.requested)
}
