// Works out how much credit a bucket holds after some ticks of the clock.

must not panic

// An amount of credit. It has room for a 32-bit count of calls times a 64-bit clock frequency.
pub type Credit = i128 where 0 <= it < 1 << 96

// The plain version, which defines a refill. It's far too slow to run on a hypercall.
pub fn tick_by_tick(start: Credit, per_tick: u32, cap: Credit, ticks: u64) -> Credit {
  proved require start <= cap
  claim terminates

  var credit = start
  for _ in 0..ticks { credit = min(credit + per_tick, cap) }
  credit
}

// Returns the credit after `ticks` ticks, each of which adds `per_tick` as far as the cap allows.
pub fn in_one_step(start: Credit, per_tick: u32, cap: Credit, ticks: u64) -> Credit {
  proved require start <= cap
  claim same as tick_by_tick
  claim start <= result <= cap

  prove every i in 0..=ticks {
    tick_by_tick.after(i).credit == min(start + i * per_tick, cap)
  }

  min(start + i128(ticks) * per_tick, cap)
}
