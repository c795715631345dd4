// The columns of the worlds that the tests make. They aren't in helpers.tests because the programs
// in programs/ use them too, and can't import that.
import columns { Column, Entity, Group }

pub data Properties {
  health: Column<Int> = Column.new(),
  frozen: Column<()> = Column.new(),
  motion: Group<Int, Int> = Group.new(),
}

// Gives an entity a value in every column.
pub fn Properties.give_all(edit self, entity: Entity) {
  @health.insert(entity, 1)
  @frozen.insert(entity, ())
  @motion.insert(entity, 2, 3)
}
