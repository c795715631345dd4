import columns { Group }
import ./helpers {
  Entries, Pick, Ticket, cast, column_of, expect_group_holds, expect_holds, model_of, numbered,
}

test "binding brings the shared entities to the front of both columns" {
  group = Group.bind(numbered([1, 2, 3, 4]), numbered([9, 4, 2]))
  expect group.entities() == [4, 2]
  expect group.first.values()[..2] == [4, 2] and group.second.values() == [4, 2, 9]
}

test "an entity is in the front section only while it has both values" {
  var group = Group<Text, Int>.new()
  group.insert_first(1, "rock")
  group.insert_first(2, "bee")
  expect group.entities().is_empty()

  group.insert_second(2, 30)
  group.insert_second(2, 40)
  expect group.entities() == [2] and group.first.values() == ["bee", "rock"]

  expect group.remove_first(2) == "bee"
  expect group.entities().is_empty() and group.second.get(2) == 40
}

test "a group holds values that can't be copied, and a stored none completes a pair" {
  var group = Group<Ticket, Int?>.new()
  group.insert(1, Ticket { number: 5 }, none)
  group.insert(2, Ticket { number: 6 }, none)
  expect group.insert_second(1, none) is some(none) and group.entities() == [1, 2]

  group.update((_, edit ticket, _, _) => ticket.number += 10)
  group.edit_columns((_, edit second) => expect second.remove(1) is some(none))
  expect group.entities() == [2] and group.remove_second(2) is some(none)

  (tickets, targets) = group.unbind()
  expect tickets.get(1)?.number == 15 and tickets.get(2)?.number == 16 and targets.is_empty()
}

test "binding a column that's still in use gives the group a copy" {
  var shared = numbered([1, 2])
  var group = Group.bind(shared, numbered([1]))
  shared.remove(1)
  group.insert_first(2, 20)
  expect group.first.values() == [1, 20] and shared.values() == [2]
}

type Step =
  | insert_first
  | insert_second
  | insert
  | edit_first
  | edit_second
  | remove_first
  | remove_second
  | remove

test "a group behaves like two Maps" (start: [Entries; 2], steps: List<(Step, Pick, u8)>) {
  var group = Group.bind(column_of(start[0]), column_of(start[1]))
  var first = model_of(start[0]), second = model_of(start[1])
  expect_group_holds(group, first, second)

  for (step, pick, value) in steps {
    entity = cast[pick]
    match step {
      :insert_first => {
        expect group.insert_first(entity, value) == first.get(entity)
        first[entity] = value
      }
      :insert_second => {
        expect group.insert_second(entity, value) == second.get(entity)
        second[entity] = value
      }
      :insert => {
        group.insert(entity, value, ~value)
        first[entity] = value
        second[entity] = ~value
      }
      :edit_first => {
        if edit group.get_first(entity) is some(stored) { stored = value }
        if first.has(entity) { first[entity] = value }
      }
      :edit_second => {
        if edit group.get_second(entity) is some(stored) { stored = value }
        if second.has(entity) { second[entity] = value }
      }
      :remove_first => expect group.remove_first(entity) == first.swap_remove(entity)
      :remove_second => expect group.remove_second(entity) == second.swap_remove(entity)
      :remove => {
        group.remove(entity)
        _ = first.swap_remove(entity)
        _ = second.swap_remove(entity)
      }
    }

    expect_group_holds(group, first, second)
  }

  (first_column, second_column) = group.unbind()
  expect_holds(first_column, first)
  expect_holds(second_column, second)
}
