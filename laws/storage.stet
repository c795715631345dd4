// Columns and groups keep their values, including those that they lend.

part of proved

// The packed arrays have each of a column's entities once, with its own value at the same place.
pub proof fn packed_arrays_agree_with_get(column: Column<Int>) {
  spec entities = column.entities()
  spec values = column.values()

  claim entities.size == column.size() and values.size == column.size()
  claim every entity: Entity { entities.has(entity) == column.has(entity) }
  claim every place in 0..entities.size { column.get(entities[place]) == values[place] }
  claim every place in 0..entities.size { not entities[..place].has(entities[place]) }
}

// Writing through get changes that one value.
pub fn a_column_is_edited_in_place(edit column: Column<Int>, entity: Entity, a: Int) {
  claim column.get(entity) == if (old column).has(entity) { some(a) } else { none }
  claim column.agrees_except(old column, entity)

  if edit column.get(entity) is some(value) { value = a }
}

// So does writing through get_first or get_second.
pub fn a_group_is_edited_in_place(edit group: Group<Int, Int>, entity: Entity, a: Int, b: Int) {
  claim group.first.get(entity) == if (old group).first.has(entity) { some(a) } else { none }
  claim group.second.get(entity) == if (old group).second.has(entity) { some(b) } else { none }
  claim group.first.agrees_except((old group).first, entity)
  claim group.second.agrees_except((old group).second, entity)

  if edit group.get_first(entity) is some(value) { value = a }
  if edit group.get_second(entity) is some(value) { value = b }
}

// The closure is lent the group's own columns. Whatever it leaves in them is what the group then
// holds, even if it fails, and its failure is passed on.
pub fn lent_columns_come_back(
  edit group: Group<Int, Int>,
  new_first: Column<Int>,
  new_second: Column<Int>,
  should_fail: Bool,
) {
  claim group.first.agrees_with(new_first) and group.second.agrees_with(new_second)
  claim fails == should_fail

  before = copy group
  group.edit_columns((edit first, edit second) => {
    must_be_identical(first, before.first)
    must_be_identical(second, before.second)
    (first, second) = (new_first, new_second)
    if should_fail { fail Stop {} }
  })
}

// The prover has to show at each call that the columns are identical. That lets the law above say
// what its closure is given, which its own claims can't.
fn must_be_identical(a: Column<Int>, b: Column<Int>) {
  proved require identical(a, b)
}
