// The package written as plainly as it can be, with a search in place of every index. Unlike a
// Map, it also says what order a column and a join have.
import columns { Entity }

pub data PlainColumn { entities: List<Entity> = [], values: List<Int> = [] }

pub fn PlainColumn.has(self, entity: Entity) -> Bool { @entities.has(entity) }

pub fn PlainColumn.get(self, entity: Entity) -> Int? { @values[try @entities.find(entity)] }

pub fn PlainColumn.insert(edit self, entity: Entity, value: Int) -> ignorable Int? {
  if @entities.find(entity) is some(place) { return replace(edit @values[place], value) }
  @entities.push(entity)
  @values.push(value)
  none
}

pub fn PlainColumn.remove(edit self, entity: Entity) -> ignorable Int? {
  place = try @entities.find(entity)
  @entities.swap_remove(place)
  @values.swap_remove(place)
}

fn PlainColumn.move_to(edit self, entity: Entity, place: Size) {
  current = @entities.find(entity) else panic("the column has the entity")
  @entities.swap(current, place)
  @values.swap(current, place)
}

// A column's side is 0 if it's the group's first, and 1 if it's the second.
pub data PlainGroup { columns: [PlainColumn; 2], front_size: Size = 0 }

pub fn PlainGroup.bind(take columns: [PlainColumn; 2]) -> PlainGroup {
  var group = PlainGroup { columns }
  smaller = Int(group.columns[1].entities.size < group.columns[0].entities.size)
  for entity in copy group.columns[smaller].entities {
    if group.has(entity) { group.add_to_front(entity) }
  }

  group
}

pub fn PlainGroup.has(self, entity: Entity) -> Bool { @columns.all(column => column.has(entity)) }

pub fn PlainGroup.front(self) -> [Entity] { @columns[0].entities[..@front_size] }

fn PlainGroup.add_to_front(edit self, entity: Entity) {
  for edit column in @columns { column.move_to(entity, @front_size) }
  @front_size += 1
}

pub fn PlainGroup.insert(edit self, side: Int, entity: Entity, value: Int) -> ignorable Int? {
  replaced = @columns[side].insert(entity, value)
  if replaced is none and @has(entity) { @add_to_front(entity) }
  replaced
}

pub fn PlainGroup.remove(edit self, side: Int, entity: Entity) -> ignorable Int? {
  if @has(entity) {
    @front_size -= 1
    for edit column in @columns { column.move_to(entity, @front_size) }
  }

  @columns[side].remove(entity)
}

// Returns the entities that a join visits, in order.
pub fn plain_join(required: [[Entity]], excluded: [[Entity]]) -> List<Entity> {
  driver = required.min_by(entities => entities.size) else panic("a join requires a column")
  driver.filter(entity => {
    required.all(entities => entities.has(entity))
      and not excluded.any(entities => entities.has(entity))
  })
}

// In place of a handle, an entity has an id, which is its position in `numbers`.
pub data PlainWorld {
  columns: [PlainColumn; 3] = [PlainColumn {}, PlainColumn {}, PlainColumn {}],
  group: PlainGroup = PlainGroup.bind([PlainColumn {}, PlainColumn {}]),
  // The number that each creation got.
  numbers: List<Entity> = [],
  // The numbers that have been used since the world was new or emptied.
  used: List<Entity> = [],
  // The number that each destruction since then freed.
  freed: List<Entity> = [],
  // Its values are ids.
  living: PlainColumn = PlainColumn {},
}

pub fn PlainWorld.create(edit self) -> Entity {
  var unused: Entity = 0
  while @used.has(unused) { unused += 1 }
  number = @freed.last_where(freed => not @living.has(freed)) else unused
  @living.insert(number, @numbers.size)
  @numbers.push(number)
  @used.push(number)
  number
}

pub fn PlainWorld.number_of(self, id: Size) -> Entity? {
  if @living.values.has(id) { @numbers[id] } else { none }
}

pub fn PlainWorld.destroy(edit self, id: Size) -> ignorable Bool {
  number = @number_of(id) else return false
  for edit column in @columns { column.remove(number) }
  for side in 0..2 { @group.remove(side, number) }
  @living.remove(number)
  @freed.push(number)
  true
}

pub fn PlainWorld.clear(edit self) -> Int {
  var count = 0
  for id in 0..@numbers.size {
    if @destroy(id) { count += 1 }
  }

  // Whatever is left was stored by mistake.
  for edit column in @columns { column = PlainColumn {} }
  @group = PlainGroup.bind([PlainColumn {}, PlainColumn {}])
  (@used, @freed) = ([], [])
  count
}
