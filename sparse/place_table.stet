// The sparse half of a sparse set: a table from an entity's number to its place in a packed list.

pub type Entity = u32

// The table is split into pages that are made on first use, so that one large entity number doesn't
// cost a slot for every number below it.
const page_size = 4096

// What a slot holds if its entity has no place.
const vacant: u32 = 0xffff_ffff

// A slot can hold any place below the one that means "vacant".
pub const max_places = Int(vacant)
pub type Place = Int where 0 <= it < max_places

type Page = [u32; page_size]

pub type PlaceTable { pages: List<Box<Page>?> }

pub fn PlaceTable.new() -> PlaceTable {
  claim every entity: Entity { result.get(entity) is none }

  PlaceTable { pages: [] }
}

pub fn PlaceTable.get(self, entity: Entity) -> Place? {
  page = try try @pages.get(entity / page_size)
  slot = page[entity % page_size]
  if slot == vacant { none } else { Int(slot) }
}

pub fn PlaceTable.set(edit self, entity: Entity, place: Place) {
  claim @get(entity) == place
  claim every other: Entity { other == entity or @get(other) == (old self).get(other) }

  @write(entity, u32(place))
}

pub fn PlaceTable.unset(edit self, entity: Entity) {
  claim @get(entity) is none
  claim every other: Entity { other == entity or @get(other) == (old self).get(other) }

  @write(entity, vacant)
}

fn PlaceTable.write(edit self, entity: Entity, slot: u32) {
  number = Int(entity / page_size)
  if number >= @pages.size { @pages.grow_to(number + 1, none) }
  if @pages[number] is none { @pages[number] = Box.of([vacant; page_size]) }
  if edit @pages[number] is some(page) { page[entity % page_size] = slot }
}
