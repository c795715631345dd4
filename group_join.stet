// Joins over a group. A pair's values are at the same place in both columns, so walking the front
// section needs no lookups.

part of columns

// Like join2 on the group's columns.
pub fn Group.join<A: Owned, B: Owned, E>(
  self,
  filter: Filter = Filter {},
  visit: fn(Entity, A, B) fails E,
) fails E {
  proof @pairs_share_places()
  each_in_front(@first.index, @front_size, filter, (_, entity, place) => {
    visit(entity, @first.packed[place], @second.packed[place])
  })
}

// Like update2 on the group's columns.
pub fn Group.update<A: Owned, B: Owned, E>(
  edit self,
  filter: Filter = Filter {},
  visit: fn(Entity, edit A, edit B, edit Removals2) fails E,
) fails E {
  // The walk gives a place in the first column, which is the entity's in the second too.
  proof @pairs_share_places()
  var removals = Removals2 {}
  failure = failure_of(
    () => each_in_front(@first.index, @front_size, filter, (_, entity, place) => {
      visit(entity, edit @first.packed[place], edit @second.packed[place], edit removals)
    })
  )

  spec walked = self
  removals.apply_to_group(edit self)
  if take failure is some(e) { fail e }

  // Since the walk ended, just the requested values have gone.
  prove @first.lacks_just(walked.first, removals.first.requested)
    and @second.lacks_just(walked.second, removals.second.requested)
}

proof fn Group.pairs_share_places(self) {
  claim every entity: Entity {
    if @first.index.place_of(entity) is some(place) and place < @front_size {
      @second.index.place_of(entity) == place
    }
  }
}
