// Decides when a place table's window moves. That changes no answer, only time and memory: a stray
// is several times slower to look up, but a rebuild takes time in proportion to the whole list.
//
// An insert that fits the table just takes its slot. For any other, the first of these applies:
// 1. If its place is too large for a narrow slot, the table is rebuilt with wide ones.
// 2. If it's a little past the window, and there are no strays, the window is extended.
// 3. If the inserts' wait is over or is waived, the table is rebuilt around a new window.
// 4. Otherwise it becomes a stray.
//
// Removals can empty the window, and there may be no insert to move it. So those that leave many
// strays are counted, and once their wait is over the window is reviewed. The table is then rebuilt
// if a new window would be clearly better.
//
// Both waits are in proportion to the work that they hold back, so an insert or a removal takes
// constant time on average. Within that, the numbers here only trade one cost against another.

part of place_table

// Each wait counts up from 0, and is over when the count has passed its length.
type Waits {
  // The inserts since the last rebuild, which set the length of their wait.
  inserts: Int = 0,
  insert_wait: Int = 0,
  // The removals that have left many strays, since the last rebuild or review. The length of their
  // wait follows the list's size, so it isn't stored.
  removals: u32 = 0,
}

// An extension reaches this many slots for each entity at most, so it's only for dense numbers.
const extension_reach = 2

// Each insert in a wait pays for this much of the last rebuild. Slots are filled in bulk, and so
// are far cheaper than entities. A stray has to be hashed, and takes a whole insert.
const entities_per_insert = 8
const slots_per_insert = 4096

// Each removal in a wait pays for a review of this many entities. The wait is a little longer than
// that needs, since reviews seldom help a tiny list.
const entities_per_removal = 16
const min_removal_wait = 8

// Gives a place to the entity that has just been pushed on the packed list.
pub inline fn PlaceTable.add_last(edit self, entities: [Entity]) {
  require 0 < entities.size <= max_places
  proved require @indexes(entities[..entities.size - 1])
    and @get(entities[entities.size - 1]) is none
  claim @indexes(entities)

  // However far away the entity is, the slots that it brings are in proportion to the list.
  claim @window.size <= max(old @window.size, max_slots_for(entities.size))

  // A rebuild only comes when the wait is over or is waived, or when the slots have to widen.
  claim before PlaceTable.rebuild {
    old @waits.inserts >= old @waits.insert_wait
      or old @waits.insert_wait - old @waits.inserts > 2 * entities.size
      or (not old @is_wide and entities.size > max_narrow_places)
  }

  claim PlaceTable.rebuild.calls.size <= 1
  claim if PlaceTable.rebuild called {
    @is_fresh_for(entities) and @is_wide == (entities.size > max_narrow_places)
  } else {
    @waits == Waits { ..old @waits, inserts: old @waits.inserts + 1 } and @is_wide == old @is_wide
  }

  place = entities.size - 1
  entity = entities[place]
  @waits.inserts += 1
  if @covers(entity) and @can_hold(place) { @set(entity, place) } else { @add_misfit(entities) }
}

// Takes in an entity that's outside the window, or whose place doesn't fit in a slot.
fn PlaceTable.add_misfit(edit self, entities: [Entity]) {
  require 0 < entities.size <= max_places
  proved require not (@covers(entities[entities.size - 1]) and @can_hold(entities.size - 1))
  proved require @indexes(entities[..entities.size - 1])
    and @get(entities[entities.size - 1]) is none
  claim @indexes(entities)

  place = entities.size - 1
  entity = entities[place]
  offset = @offset(entity)
  if not @can_hold(place) {
    @rebuild(entities)
  } else if @strays.is_empty() and offset < extension_reach * entities.size {
    @extend(size_to_reach(offset))
    @set(entity, place)
  } else if @waits.inserts > @waits.insert_wait or @is_wait_waived(entities.size) {
    @rebuild(entities)
  } else {
    @strays[entity] = place
  }
}

// A wait that was set for a large list could outlast all the inserts of the small one that follows.
// It starts at 3n / 2 at most, so it's only waived once n / 4 removals have paid for a rebuild.
inline fn PlaceTable.is_wait_waived(self, count: Size) -> Bool {
  @waits.insert_wait - @waits.inserts > 2 * count
}

// Follows each removal from the packed list.
pub inline fn PlaceTable.note_removal(edit self, entities: [Entity]) {
  proved require @indexes(entities)
  claim @indexes(entities)

  // A review of n entities waits for n / 16 removals, so a removal's share of the work is constant.
  claim before PlaceTable.review_window { old @waits.removals >= entities.size / 16 }
  claim PlaceTable.review_window.calls.size <= 1
  claim if PlaceTable.review_window called {
    @waits.removals == 0 and (@differs_only_in_removals(old self) or @is_fresh_for(entities))
  } else {
    @waits.removals <= old @waits.removals + 1 and @differs_only_in_removals(old self)
  }

  // Most tables have no strays, and their removals should pay for nothing more than this test.
  if not @strays.is_empty() { @count_removal(entities) }
}

// This is the rare path of a removal, and has its own function to keep it out of the inlined code.
fn PlaceTable.count_removal(edit self, entities: [Entity]) {
  proved require @indexes(entities)
  claim @indexes(entities)

  strays = @strays.size
  if strays <= harmless_strays(entities.size) { return }

  // Strays count twice, since reviews seldom help a list that's mostly strays.
  wait = (entities.size + strays) / entities_per_removal + min_removal_wait
  @waits.removals += 1
  if @waits.removals > wait { @review_window(entities) }
}

// This few strays slow a join too little to be worth a rebuild.
inline fn harmless_strays(count: Size) -> Int { count / 32 }

// Rebuilds the table if a new window would leave clearly fewer strays. None does for scattered
// numbers, or for two equal ranges, and there a rebuild would only cost time.
fn PlaceTable.review_window(edit self, entities: [Entity]) {
  require 0 < entities.size <= max_places
  proved require @indexes(entities)
  claim @indexes(entities) and @waits.removals == 0
  claim @differs_only_in_removals(old self) or @is_fresh_for(entities)

  window = window_around(entities)
  strays = @strays.size
  saved = strays - entities.count(entity => entity -% window.start >= window.size)

  // Asking for an eighth of the strays keeps the window from swinging between two similar ranges.
  if saved > strays / 8 + harmless_strays(entities.size) { @rebuild(entities) }
  @waits.removals = 0
}

// Rebuilds the table around a new window, and starts both waits again.
fn PlaceTable.rebuild(edit self, entities: [Entity]) {
  require 0 < entities.size <= max_places
  proved require has_no_repeats(entities)
  claim @indexes(entities)
  claim @is_fresh_for(entities) and @is_wide == (entities.size > max_narrow_places)
  claim @window.size <= max_slots_for(entities.size)

  @refill(entities, window_around(entities))
  insert_wait =
    entities.size / entities_per_insert + Int(@window.size) / slots_per_insert + @strays.size
  @waits = Waits { insert_wait }
}

// Whether the waits are those that follow a rebuild of these entities. The claims give their limits
// as plain numbers, so that a change to one of the constants above can't loosen them.
spec fn PlaceTable.is_fresh_for(self, entities: [Entity]) -> Bool {
  @waits.inserts == 0
    and @waits.removals == 0
    and entities.size / 8 <= @waits.insert_wait <= 3 * entities.size / 2
}

// Whether nothing has changed but the count of removals.
spec fn PlaceTable.differs_only_in_removals(self, before: PlaceTable) -> Bool {
  identical(self, PlaceTable {
    ..before,
    waits: Waits { ..before.waits, removals: @waits.removals },
  })
}
