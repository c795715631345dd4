fn Window.has(self, entity: Int) -> Bool { 0 <= entity - @start < @size }

test "a window covers a run of numbers, and leaves out a few distant ones" {
  run = List.filled_by(5000, n => u32(1_000_000 + n))
  window = window_around([u32(7), 0xffff_ffff] + run)
  expect run.all(entity => window.has(entity)) and window.size < 7000
}

test "a window covers the larger of two runs" {
  count = each(90, 90_000)
  entities = List.filled_by(count, n => u32(if n < count / 3 { n } else { (1 << 24) + n }))
  window = window_around(entities)
  expect entities.all(entity => window.has(entity) == (entity > 1 << 24))
}

// A simulation adds its entities in a cycle, such as a ship and then its shots. In this one, a
// third of the turns at most take their numbers from another range.
test "a window covers most entities, whatever cycle they were added in" (
  period: u8,
  other_turns: List<u8>,
  count: u16,
) {
  var is_other = List.filled(3 + Int(period) % 30, false)
  for turn in other_turns.first_items(is_other.size / 3) { is_other[turn % is_other.size] = true }
  entities = List.filled_by(100 + Int(count), n => {
    u32(if is_other[n % is_other.size] { n } else { (1 << 24) + n })
  })

  window = window_around(entities)
  expect entities.count(entity => window.has(entity)) > entities.size / 2
}

test "a window reaches both ends of the numbers" {
  expect window_around([0]).has(0) and window_around([0xffff_ffff]).has(0xffff_ffff)
}

test "a window covers an entity, and its size follows their count" (first: u32, gaps: List<u16>) {
  var entities: List<u32> = [first]
  for at, gap in gaps { entities.push(entities[at] +% u32(gap % 4000)) }
  window = window_around(entities)
  expect entities.any(entity => window.has(entity))
  expect window.size <= 64 + entities.size * 1024 * 21 / 16
}
