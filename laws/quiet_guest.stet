// A guest that keeps to its rate is never throttled.

import /limiter { Bucket, Limits }
import ./events { Event, history }
import ./true_time { TimedCall, fits_clock }

// **Quiet guest.** Even if its bucket was empty, a call is served if it comes at least
// 1 / `calls_per_second` seconds after the last reading.
pub fn quiet_guest_is_served_after_a_pause(edit bucket: Bucket, now: u64) -> Bool {
  require bucket.ticks_per_second > 0, bucket.limits.burst > 0
  require (now - bucket.last_reading) * bucket.limits.calls_per_second >= bucket.ticks_per_second
  claim result

  bucket.decide(now) is :serve
}

// **Quiet guest.** The pause counts from the guest's last call, even if that emptied the bucket,
// and however often the limits change in it. The next call is served if the rates in force have
// earned it, and the burst was never 0.
pub fn quiet_guest_is_served_across_changes(
  edit bucket: Bucket,
  last_call: u64,
  changes: [Event],
  now: u64,
) -> Bool {
  require bucket.ticks_per_second > 0, bucket.limits.burst > 0
  require bucket.last_reading <= last_call <= now
  require every event in changes { is_change_with_burst(event) and event.reading() <= now }

  spec frequency = old bucket.ticks_per_second
  spec rate = old bucket.limits.calls_per_second
  spec pause = history(last_call, rate, changes)

  claim if pause.earned + pause.rate * (now - pause.now) >= frequency { result }

  _ = bucket.decide(last_call)
  for at, event in changes {
    invariant bucket.ticks_per_second == frequency and bucket.limits.burst > 0
    invariant {
      so_far = history(last_call, rate, changes[..at])
      so_far.now == bucket.last_reading
        and so_far.now <= now
        and so_far.rate == bucket.limits.calls_per_second
        and bucket.credit >= min(so_far.earned, frequency)
    }

    if event is :change(limits, reading) { _ = bucket.set_limits(limits, reading) }
  }

  bucket.decide(now) is :serve
}

// The same in plain numbers. If no rate is below `slowest`, a pause of 1 / `slowest` seconds is
// enough.
pub fn quiet_guest_is_served_at_the_slowest_rate(
  edit bucket: Bucket,
  last_call: u64,
  slowest: u32,
  changes: [Event],
  now: u64,
) -> Bool {
  require bucket.ticks_per_second > 0, bucket.limits.burst > 0
  require bucket.last_reading <= last_call <= now
  require every event in changes { is_change_with_burst(event) and event.reading() <= now }
  require bucket.limits.calls_per_second >= slowest
  require every event in changes { sets_no_rate_below(event, slowest) }

  claim if (now - last_call) * slowest >= old bucket.ticks_per_second { result }

  proof earns_at_least(last_call, now, bucket.limits.calls_per_second, slowest, changes)
  quiet_guest_is_served_across_changes(edit bucket, last_call, changes, now)
}

// A guest's first call needs no pause, however the limits have changed since `new`.
pub fn quiet_guest_is_served_its_first_call(
  limits: Limits,
  ticks_per_second: u64,
  start: u64,
  changes: [Event],
  now: u64,
) -> Bool {
  require ticks_per_second > 0, limits.burst > 0, start <= now
  require every event in changes { is_change_with_burst(event) and event.reading() <= now }
  claim result

  var bucket = Bucket.new(limits, ticks_per_second, start) else return false
  for event in changes {
    invariant bucket.credit >= bucket.ticks_per_second > 0 and bucket.last_reading <= now

    if event is :change(new_limits, reading) { _ = bucket.set_limits(new_limits, reading) }
  }

  bucket.decide(now) is :serve
}

// **Quiet guest.** One that starts with a full bucket, and leaves 1 / `calls_per_second` seconds of
// true time between its calls, is never throttled. The burst has to hold what a step of the clock
// earns, and one call more.
pub fn quiet_guest_is_served_in_true_time(
  edit bucket: Bucket,
  step: u64,
  calls: [TimedCall],
) -> Bool {
  require bucket.ticks_per_second > 0, bucket.available_calls() == bucket.limits.burst
  require calls.size > 0, bucket.last_reading <= calls[0].reading
  require fits_clock(calls, step, bucket.limits.calls_per_second)
  require every at in 1..calls.size {
    calls[at].time - calls[at - 1].time >= bucket.ticks_per_second
  }

  require step * bucket.limits.calls_per_second
    <= (bucket.limits.burst - 1) * bucket.ticks_per_second

  spec limits = old bucket.limits
  spec frequency = old bucket.ticks_per_second

  claim result

  if bucket.decide(calls[0].reading) is not :serve { return false }
  for at in 1..calls.size {
    invariant bucket.last_reading == calls[at - 1].reading
    invariant bucket.credit + calls[at - 1].time - limits.calls_per_second * bucket.last_reading
      >= (limits.burst - 1) * frequency

    if bucket.decide(calls[at].reading) is not :serve { return false }
  }

  true
}

fn is_change_with_burst(event: Event) -> Bool { event is :change(limits, _) and limits.burst > 0 }

fn sets_no_rate_below(event: Event, slowest: u32) -> Bool {
  if event is :change(limits, _) { limits.calls_per_second >= slowest } else { true }
}

proof fn earns_at_least(start: Int, end: Int, rate: u32, slowest: u32, events: [Event]) {
  require rate >= slowest, start <= end
  require every event in events {
    event.reading() <= end and sets_no_rate_below(event, slowest)
  }

  spec run = history(start, rate, events)

  claim run.rate >= slowest and run.now <= end
  claim run.earned >= slowest * (run.now - start)

  if events.size > 0 {
    earns_at_least(start, end, rate, slowest, events[..events.size - 1])
  }
}
