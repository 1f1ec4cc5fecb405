// What neither guest should ever suffer or get away with, stated in calls and ticks and not in the
// bucket's own arithmetic. These functions call the real `decide`, and are only here to be proved.

import ./limiter { Bucket }

// **Noisy guest.** Whatever it did before, and however it times its calls from `start` to `end`,
// it's served no more than its burst plus what its rate earns in that time.
pub fn count_served(edit bucket: Bucket, start: u64, end: u64, readings: [u64]) -> Size {
  require bucket.ticks_per_second > 0
  require start <= end, every now in readings { start <= now <= end }

  spec limits = old bucket.limits
  spec frequency = old bucket.ticks_per_second

  claim result <= limits.burst + limits.calls_per_second * (end - start) / frequency

  var served: Size = 0
  for now in readings {
    invariant bucket.limits == limits and bucket.ticks_per_second == frequency
    invariant served == 0 or start <= bucket.last_reading <= end

    invariant served == 0
      or served * frequency + bucket.credit
        <= limits.burst * frequency + limits.calls_per_second * (bucket.last_reading - start)

    if bucket.decide(now) is :serve { served += 1 }
  }

  served
}

// **Quiet guest.** Even if its bucket was empty, a call is served if it comes at least
// 1 / `calls_per_second` seconds after the last reading.
pub fn is_served_after_pause(edit bucket: Bucket, now: u64) -> Bool {
  require bucket.ticks_per_second > 0, bucket.limits.burst > 0
  require (now - bucket.last_reading) * bucket.limits.calls_per_second >= bucket.ticks_per_second
  claim result

  bucket.decide(now) is :serve
}
