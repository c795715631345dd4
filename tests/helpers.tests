// Whatever more than one file of tests uses, apart from the plain version in plain.tests.
import columns { Clearable, Column, Columns, Entity, Group, Handle, World }
import ./properties { Properties }

// A failure for a visitor to stop its join with.
pub data Stop {}

// A value that can't be copied.
pub unique type Ticket { pub number: Int }

// The eight joins, with the number of columns whose values each one gives its visitor.
pub table Join | columns: Size | edits: Bool {
  join         | 1             | false
  join2        | 2             | false
  join3        | 3             | false
  group_join   | 2             | false
  update       | 1             | true
  update2      | 2             | true
  update3      | 3             | true
  group_update | 2             | true
}

// Ways of choosing entity numbers, most of which keep missing an index's window.
pub type Numbering =
  | up
  | down
  | hundred_apart
  | thousand_apart
  | two_ranges
  | two_far_ranges
  | scattered
  | bursts
  | widening_gaps
  | same_low_bits

// The last one starts again after 1,024 entities, so it won't do where each has to be new.
pub type DistinctNumbering = Numbering where it is not :same_low_bits

// Returns the number of the entity that comes after n others.
pub fn Numbering.entity(self, n: Size) -> Entity {
  Entity.wrap(match self {
    :up => n
    :down => -1 - n
    :hundred_apart => n * 100
    :thousand_apart => n * 1000
    :two_ranges => (n % 2) * (1 << 24) + n / 2
    :two_far_ranges => (n % 2) * (1 << 31) + n / 2
    :scattered => n * 2_654_435_761
    :bursts => (n / 100) * 1_000_000 + n % 100
    :widening_gaps => n + n * n / 64
    :same_low_bits => n << 22
  })
}

// Generated steps choose among a few entities, so that they often name the same one. Whichever
// comes first, some are strays. The others are on both sides of the edge of the window that 0 gets,
// and of the one that the largest entity gets. sparse/place_table.tests checks that they still are.
pub const cast: [Entity] = [0, 1, 31, 32, 100_000, 0xffff_ffde, 0xffff_ffdf, 0xffff_ffff]
pub type Pick = Int where 0 <= it < cast.size

// The plain version of a column.
pub type Model = Map<Entity, u8>

pub fn expect_holds(column: Column<u8>, model: Model) {
  expect column.size() == model.size and column.is_empty() == model.is_empty()
  expect column.entities().sorted() == model.keys().sorted()
  expect column.values() == column.entities().map(entity => model[entity])
  for entity in cast {
    expect column.get(entity) == model.get(entity) and column.has(entity) == model.has(entity)
  }
}

// The values to store, in order. An entity may come up more than once.
pub type Entries = List<(Pick, u8)>

pub fn column_of(entries: Entries) -> Column<u8> {
  var column = Column<u8>.new()
  for (pick, value) in entries { column.insert(cast[pick], value) }
  column
}

pub fn model_of(entries: Entries) -> Model {
  Map.of(entries, ((pick, value)) => (cast[pick], value))
}

// Returns a column of these entities, in this order, where each one's value is its own number.
pub fn numbered(entities: [Entity]) -> Column<Int> {
  var column = Column<Int>.new()
  for entity in entities { column.insert(entity, Int(entity)) }
  column
}

// The plain version of a join, which tries every entity, from the lowest up.
pub fn plain_matches(required: [Model], excluded: [Model]) -> List<Entity> {
  cast.filter(entity => {
    required.all(model => model.has(entity)) and excluded.all(model => not model.has(entity))
  })
}

pub fn expect_group_holds(group: Group<u8, u8>, first: Model, second: Model) {
  expect_holds(group.first, first)
  expect_holds(group.second, second)

  both = plain_matches([first, second], [])
  expect group.front_size == both.size and group.entities().sorted() == both
  expect group.first.entities()[..both.size] == group.entities()
  expect group.second.entities()[..both.size] == group.entities()
  expect cast.filter(entity => group.has(entity)) == both
}

// Returns a world of the entities from 0 up, and their handles.
pub fn world_of(count: Size) -> (World<Properties>, List<Handle>) {
  var world = World.new(Properties {})
  handles = List.filled_by(count, _ => world.create().1)
  (world, handles)
}

pub fn create_numbers(edit world: World<Properties>, count: Size) -> List<Entity> {
  List.filled_by(count, _ => world.create().0)
}

// Like world_of, and the entities have health 5, 6, 7 and so on.
pub fn healthy_world(count: Size) -> (World<Properties>, List<Handle>) {
  var (world, handles) = world_of(count)
  for number in 0..count { world.columns.health.insert(Entity(number), 5 + number) }
  (world, handles)
}

pub fn expect_no_values(properties: Properties) {
  expect properties.health.is_empty() and properties.frozen.is_empty()
  expect properties.motion.first.is_empty() and properties.motion.second.is_empty()
  expect properties.motion.entities().is_empty()
}

// A record whose column is in a private field.
pub type Names { names: Column<Text> = Column.new() }

pub Names is Columns, Clearable { may edit }

pub fn Names.new() -> Names { Names {} }
pub fn Names.insert(edit self, entity: Entity, name: Str) { _ = @names.insert(entity, name) }
pub fn Names.is_empty(self) -> Bool { @names.is_empty() }

// A type that removes values by its own code, and isn't Clearable.
pub type Scores { pub scores: Map<Entity, Int> = Map() }

pub Scores is Columns {
  fn remove_values(edit self, entity: Entity) { _ = @scores.swap_remove(entity) }
}

// This has the name of the package's own check, which mustn't clash with it or call it.
pub fn Scores.has_values(self) -> Bool { not @scores.is_empty() }
