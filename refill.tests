test in_one_step {
  5, 3, 20, 0 => 5
  5, 3, 20, 4 => 17
  5, 3, 20, 5 => 20
  5, 3, 20, 6 => 20
  5, 0, 20, 9 => 5
  0, 3, 0, 9  => 0
}

test "one step gives the same credit as a tick at a time" (
  start: u16,
  room: u16,
  per_tick: u8,
  ticks: u8,
) {
  cap = i128(start) + room
  expect in_one_step(start, per_tick, cap, ticks) == tick_by_tick(start, per_tick, cap, ticks)
}

test "the longest gap at the highest rate doesn't overflow" {
  largest: Credit = (1 << 96) - 1
  (per_tick, ticks) = (u32.max_value(), u64.max_value())
  expect in_one_step(0, per_tick, largest, ticks) == 79_228_162_495_817_593_515_539_431_425
  expect in_one_step(largest, per_tick, largest, ticks) == largest
}
