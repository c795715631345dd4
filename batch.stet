// Finds the matches in a few of the driver's blocks, and their places, before any is visited.

part of columns

// This many blocks are looked up before any is visited, so that their cache misses overlap.
const batch_size = 4

// Looks up the batch of blocks that begins at a place, and returns how many there are.
inline fn find_batch<n>(
  edit batch: [Matches<n>; batch_size],
  sets: [read EntitySet; n],
  sieve: Sieve,
  driver: [Entity],
  first: Size,
) -> Size {
  require first < driver.size
  spec is_ready =
    sieve.is_for(driver) and sieve.role.names(sets, driver) and first % block_size == 0

  claim 0 < result <= batch_size and first + (result - 1) * block_size < driver.size
  claim result == batch_size or first + result * block_size >= driver.size
  claim every at in 0..result {
    if is_ready {
      batch[at].are_in_block(sets, sieve.filter, driver, first + at * block_size)
    }
  }

  count = min(batch_size, (driver.size - first).ceil_div(block_size))
  for at in 0..count {
    // Looking up a block leaves the earlier ones as they were.
    invariant not is_ready or every done in 0..at {
      batch[done].are_in_block(sets, sieve.filter, driver, first + done * block_size)
    }

    batch[at].find(sets, sieve, driver, first + at * block_size)
  }

  count
}

// The matches in one of the driver's blocks, and their places in each of a join's n sets.
type Matches<n> { mask: Mask, places: [Places; n] }

// Whether these are the matches in the block that begins at a place, and their true places.
spec fn Matches.are_in_block(
  self,
  sets: [read EntitySet; n],
  filter: Filter,
  driver: [Entity],
  start: Int,
) -> Bool {
  marks_matches(@mask, sets, filter, driver, start) and every k in 0..block_size {
    if has_bit(@mask, k) {
      every at in 0..n { sets[at].place_of(driver[start + k]) == Int(@places[at][k]) }
    }
  }
}

// Starts again with the block that begins at a place.
inline fn Matches.find(
  edit self,
  sets: [read EntitySet; n],
  sieve: Sieve,
  driver: [Entity],
  start: Size,
) {
  spec is_ready =
    sieve.is_for(driver) and sieve.role.names(sets, driver) and start % block_size == 0

  claim if is_ready { @are_in_block(sets, sieve.filter, driver, start) }

  block = block_at(driver, start)
  var mask = sieve.allowed_in(driver, start, edit @places[0])
  for at in 0..n {
    invariant not is_ready or every k in 0..block_size {
      has_bit(mask, k)
        == (start + k < driver.size and is_match(sets[..at], sieve.filter, driver[start + k]))
    }

    invariant not is_ready or every k in 0..block_size {
      if has_bit(mask, k) {
        every done in 0..at {
          sets[done].place_of(driver[start + k]) == Int(@places[done][k])
        }
      }
    }

    if sieve.role == :joined(at) {
      // Only the positions past the end of the last block can wrap, and those are never read.
      for k in 0..block_size { @places[at][k] = u32(start) +% u32(k) }
    } else if mask != 0 {
      mask = sets[at].find_block(block, mask, edit @places[at])
    }
  }

  @mask = mask
}

inline fn Matches.places_of(self, k: Size) -> [Size; n] {
  claim every at in 0..n { result[at] == @places[at][k] }

  var row: [Size; n] = [0; n]
  for at in 0..n { row[at] = @places[at][k] }
  row
}
