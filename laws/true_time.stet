// True time, for the laws that don't go by the readings alone. A clock moves `step` ticks at a
// time, which may be one or many, so a reading lags the true time by up to a step.
//
// The quiet and busy guests' laws time each call, in the fine units below, since a pause of
// 1 / `calls_per_second` seconds needn't be a whole number of ticks. The noisy guest's law only
// needs the two ends of a stretch, and takes those in ticks.

pub data TimedCall {
  // The true time, in units so small that a tick is `calls_per_second` of them, and so
  // 1 / `calls_per_second` seconds is `ticks_per_second`. Each bound is whole in these, so finer
  // times round down.
  time: i128,
  reading: u64,
}

// Whether a clock that moves `step` ticks at a time could have given these calls their readings.
pub fn fits_clock(calls: [TimedCall], step: u64, rate: u32) -> Bool {
  calls.all(call => i128(call.reading) * rate <= call.time <= (i128(call.reading) + step) * rate)
    and every at in 1..calls.size { calls[at - 1].reading <= calls[at].reading }
}
