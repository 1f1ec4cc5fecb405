// The least that a guest gets if it keeps calling, while its limits stay the same.

import /limiter { Bucket }
import ./true_time { TimedCall, fits_clock }

// **Busy guest.** One that calls at `start`, and then at least every 1 / `calls_per_second`
// seconds, is served every whole call that its rate earns. That takes a burst of 2, since a burst
// of 1 drops whatever is earned between the bucket filling and the next call.
pub fn busy_guest_gets_at_least_when_steady(edit bucket: Bucket, start: u64, gaps: [u64]) -> Size {
  require bucket.ticks_per_second > 0, bucket.limits.burst >= 2
  require bucket.last_reading <= start, start + gaps.sum() <= u64.max_value()
  require every gap in gaps {
    gap * bucket.limits.calls_per_second <= bucket.ticks_per_second
  }

  spec limits = old bucket.limits
  spec frequency = old bucket.ticks_per_second

  claim result >= limits.calls_per_second * gaps.sum() / frequency

  var served: Size = 0, now = start
  if bucket.decide(now) is :serve { served += 1 }
  for at, gap in gaps {
    invariant bucket.last_reading == now == start + gaps[..at].sum()

    // There's always room under the cap for the one call that a gap can earn.
    invariant bucket.credit + frequency <= limits.burst * frequency or bucket.credit < frequency
    invariant served * frequency + bucket.credit >= limits.calls_per_second * (now - start)
    invariant (served + 1) * frequency > limits.calls_per_second * (now - start)

    now += gap
    if bucket.decide(now) is :serve { served += 1 }
  }

  served
}

// **Busy guest.** One that calls until it's throttled, at `start` and after each gap, gets the
// calls that it had in credit and every whole call that its rate earns. The burst has to hold what
// a gap earns, and one call more for the fraction that was left over.
pub fn busy_guest_gets_at_least_when_greedy(edit bucket: Bucket, start: u64, gaps: [u64]) -> i128 {
  require bucket.ticks_per_second > 0
  require bucket.last_reading <= start, start + gaps.sum() <= u64.max_value()

  require every gap in gaps {
    gap * bucket.limits.calls_per_second <= (bucket.limits.burst - 1) * bucket.ticks_per_second
  }

  spec limits = old bucket.limits
  spec frequency = old bucket.ticks_per_second
  spec saved = (old bucket).available_calls()

  claim result >= saved + limits.calls_per_second * gaps.sum() / frequency

  var served = drain(edit bucket, start), now = start
  for at, gap in gaps {
    invariant bucket.last_reading == now == start + gaps[..at].sum()
    invariant bucket.credit < frequency
    invariant (served - saved) * frequency + bucket.credit
      >= limits.calls_per_second * (now - start)

    now += gap
    served += drain(edit bucket, now)
  }

  served
}

// **Busy guest.** One that calls at least every 1 / `calls_per_second` seconds of true time is
// served every whole call that its rate earns, from its first call until a step before its last.
// The burst has to hold what a step of the clock earns, and two calls more.
pub fn busy_guest_gets_at_least_in_true_time(
  edit bucket: Bucket,
  step: u64,
  calls: [TimedCall],
) -> Size {
  require bucket.ticks_per_second > 0
  require calls.size > 0, bucket.last_reading <= calls[0].reading
  require fits_clock(calls, step, bucket.limits.calls_per_second)
  require every at in 1..calls.size {
    calls[at].time - calls[at - 1].time <= bucket.ticks_per_second
  }

  require step * bucket.limits.calls_per_second
    <= (bucket.limits.burst - 2) * bucket.ticks_per_second

  spec limits = old bucket.limits
  spec frequency = old bucket.ticks_per_second
  spec start = calls[0].time
  spec step_time = step * limits.calls_per_second

  claim result >= (calls[calls.size - 1].time - step_time - start) / frequency

  var served: Size = 0
  if bucket.decide(calls[0].reading) is :serve { served += 1 }
  for at in 1..calls.size {
    invariant bucket.limits == limits and bucket.ticks_per_second == frequency
    invariant bucket.last_reading == calls[at - 1].reading
    invariant served * frequency + bucket.credit
      >= limits.calls_per_second * bucket.last_reading - start
    invariant (served + 1) * frequency > calls[at - 1].time - step_time - start

    if bucket.decide(calls[at].reading) is :serve { served += 1 }
  }

  served
}

// Makes calls at one reading until one is throttled, and returns how many were served.
fn drain(edit bucket: Bucket, now: u64) -> i128 {
  require bucket.ticks_per_second > 0, bucket.last_reading <= now

  spec limits = old bucket.limits
  spec frequency = old bucket.ticks_per_second
  spec earned = limits.calls_per_second * (now - old bucket.last_reading)
  spec credit = min(old bucket.credit + earned, limits.burst * frequency)

  claim terminates
  claim bucket.limits == limits and bucket.ticks_per_second == frequency
  claim bucket.last_reading == now and bucket.credit < frequency
  claim result * frequency + bucket.credit == credit

  if bucket.decide(now) is not :serve { return 0 }

  var served: i128 = 1
  loop {
    invariant bucket.last_reading == now and served * frequency + bucket.credit == credit
    decreases bucket.credit

    if bucket.decide(now) is not :serve { return served }
    served += 1
  }
}
