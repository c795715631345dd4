// Laws about the calls that take a closure or lend a value. Their own claims can't say what a
// caller does with those, so each law makes the real call. Users can't import this file.
import ./columns { Column, Entity, Group }

data Stop {}

// The closure is lent the group's own columns. Whatever it leaves in them is what the group then
// holds, even if it fails, and its failure is passed on.
pub fn lent_columns_come_back(
  edit group: Group<Int, Int>,
  new_first: Column<Int>,
  new_second: Column<Int>,
  should_fail: Bool,
) {
  claim group.first.agrees_with(new_first) and group.second.agrees_with(new_second)
  claim fails == should_fail

  before = copy group
  group.edit_columns((edit first, edit second) => {
    must_be_identical(first, before.first)
    must_be_identical(second, before.second)
    (first, second) = (new_first, new_second)
    if should_fail { fail Stop {} }
  })
}

// Writing through get changes that one value.
pub fn a_column_is_edited_in_place(edit column: Column<Int>, entity: Entity, a: Int) {
  claim column.get(entity) == if (old column).has(entity) { some(a) } else { none }
  claim column.agrees_except(old column, entity)

  if edit column.get(entity) is some(value) { value = a }
}

// So does writing through get_first or get_second.
pub fn a_group_is_edited_in_place(edit group: Group<Int, Int>, entity: Entity, a: Int, b: Int) {
  claim group.first.get(entity) == if (old group).first.has(entity) { some(a) } else { none }
  claim group.second.get(entity) == if (old group).second.has(entity) { some(b) } else { none }
  claim group.first.agrees_except((old group).first, entity)
  claim group.second.agrees_except((old group).second, entity)

  if edit group.get_first(entity) is some(value) { value = a }
  if edit group.get_second(entity) is some(value) { value = b }
}

// Each call has to prove that.
fn must_be_identical(a: Column<Int>, b: Column<Int>) {
  proved require identical(a, b)
}
