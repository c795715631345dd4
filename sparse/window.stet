// Chooses the range of entity numbers that an index gives slots to. A poor choice only costs time
// or memory, since an index also holds the entities that are outside its window.
import random

pub data Window { start: u32 = 0, size: u32 = 0 }

// A window has at least this many spare slots past its entities, so that a small one has room too.
const margin = 32

// The most slots that a window is given for this many entities, however they're spread.
pub spec fn max_slots_for(count: Size) -> Int { 64 + 1344 * count }

// How many slots it's worth adding to a window to take in one more entity. A small column can
// afford more, and needs them, since other columns' entities are often looked up in it.
fn slots_per_entity(count: Size) -> Int {
  require count > 0

  min(128 + (1 << 22) / count, 1024)
}

// The choice is made from at most this many of the entities.
const sample_size = 512

// Returns a window around the densest run of some entities, with room for it to grow.
pub fn window_around(entities: [u32]) -> Window {
  require not entities.is_empty()

  // Filling the window's slots takes time in proportion to the entities, however they're spread.
  claim result.size <= max_slots_for(entities.size)

  // The sample takes any one entity from each step. Always taking the first would see just one kind
  // of entity, in a column whose kinds were added in turn.
  step = entities.size.ceil_div(sample_size)
  var rng = random.new(0)
  var sample = List.filled_by(entities.size / step, at => entities[at * step + rng.below(step)])
  sample.sort_by_int(entity => Int(entity))
  (low, high) = best_run(sample, slots_per_entity(entities.size) * step)

  // The margins below add 5/16 to this, which makes the 1,344 in max_slots_for.
  prove high - low <= 1024 * entities.size

  // The sample may have missed the run's ends. There's more room above, as numbers tend to rise.
  length = high - low
  start = max(low - length / 16 - margin, 0)
  end = min(high + length / 4 + margin, 1 << 32)
  Window { start: u32(start), size: u32(min(end - start, Int(u32.max_value()))) }
}

// Returns a size for a window that has to reach an offset. The room past it grows with the window,
// so numbers that keep counting up seldom need another extension.
pub fn size_to_reach(offset: Size) -> u32 {
  u32(min(offset + offset / 16 + margin, Int(u32.max_value())))
}

// Returns the ends of the run of sorted numbers that gains the most, where each number in it gains
// `worth`, and each slot from one end to the other costs 1. A run never crosses a wide gap, even if
// it could pay for it, since two distant ranges would then take far more memory than they fill.
fn best_run(sorted: [u32], worth: Int) -> (Int, Int) {
  require not sorted.is_empty(), worth >= 0
  claim 0 <= result.1 - result.0 <= worth * sorted.size

  var low = Int(sorted[0]), gain = 0
  var best = (low, low), best_gain = 0
  for at in 1..sorted.size {
    invariant gain >= 0 and 0 <= sorted[at - 1] - low <= worth * at - gain

    gap = Int(sorted[at] - sorted[at - 1])
    gain += worth - gap
    if gain < 0 or gap > 8 * worth { (low, gain) = (Int(sorted[at]), 0) }
    if gain > best_gain { (best, best_gain) = ((low, Int(sorted[at])), gain) }
  }

  best
}
