import columns { Column }
import ./helpers { Model, Pick, Ticket, cast, expect_holds }

test "a removal leaves no hole" {
  var names = Column<Text>.new()
  names.insert(7, "ant")
  names.insert(0, "bee")
  names.insert(0xffff_ffff, "cat")

  expect names.remove(7) == "ant"
  expect names.entities() == [0xffff_ffff, 0] and names.values() == ["cat", "bee"]
  expect names.get(0xffff_ffff) == "cat" and names.remove(7) is none
}

test "the packed values can be edited in one loop" {
  var ages = Column<Int>.new()
  ages.insert(9, 1)
  ages.insert(4, 2)
  for edit age in ages.values() { age += 10 }
  expect ages.get(9) == 11 and ages.get(4) == 12
}

test "a value that can't be copied goes in and comes out" {
  var tickets = Column<Ticket>.new()
  expect tickets.insert(1, Ticket { number: 5 }) is none
  expect tickets.insert(1, Ticket { number: 6 })?.number == 5
  expect tickets.remove(1)?.number == 6
}

test "a stored none is still a value" {
  var targets = Column<Int?>.new()
  targets.insert(1, none)
  expect targets.has(1) and targets.get(1) is some(none)
  expect targets.remove(1) is some(none) and targets.remove(1) is none
}

type Step = insert(Pick, u8) | overwrite(Pick, u8) | remove(Pick) | clear

test "a column behaves like a Map" (steps: List<Step>) {
  var column = Column<u8>.new(), model = Model()
  for step in steps {
    match step {
      :insert(pick, value) => {
        expect column.insert(cast[pick], value) == model.get(cast[pick])
        model[cast[pick]] = value
      }
      :overwrite(pick, value) => {
        if edit column.get(cast[pick]) is some(stored) { stored = value }
        if model.has(cast[pick]) { model[cast[pick]] = value }
      }
      :remove(pick) => expect column.remove(cast[pick]) == model.swap_remove(cast[pick])
      :clear => {
        column.clear()
        model.clear()
      }
    }

    expect_holds(column, model)
  }
}
