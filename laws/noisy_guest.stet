// The most that a guest can get, whatever it does. These are upper bounds, which a bucket that
// served nothing would meet. The other guests' laws say when a call has to be served.

import /limiter { Bucket }
import ./events { Event, history }

// **Noisy guest.** From `start` on, it gets no more units than the burst that it had then, plus
// what each rate earned while it was in force. So no mix of calls, requests, giving back and
// changes of limits hands out a unit. What's given back only comes off the count as far as it was
// granted since `start`, so an older grant, or one that was never made, buys nothing.
pub fn noisy_guest_gets_at_most_what_is_earned(
  edit bucket: Bucket,
  start: u64,
  events: [Event],
) -> i128 {
  require bucket.ticks_per_second > 0, every event in events { event.reading() >= start }

  spec limits = old bucket.limits
  spec frequency = old bucket.ticks_per_second
  spec from = max(start, old bucket.last_reading)

  claim result <= limits.burst + history(from, limits.calls_per_second, events).earned / frequency

  // `held` is the part of `served` that was granted to requests.
  var served: i128 = 0, held: i128 = 0
  for at, event in events {
    invariant 0 <= held <= served
    invariant {
      so_far = history(from, limits.calls_per_second, events[..at])
      so_far.now == max(start, bucket.last_reading)
        and so_far.rate == bucket.limits.calls_per_second
        and so_far.earned >= 0
        and served * frequency + bucket.credit <= limits.burst * frequency + so_far.earned
        and (served - held) * frequency + bucket.credit + bucket.returnable
          <= limits.burst * frequency + so_far.earned
        and (bucket.last_reading >= start or (served == 0 and bucket.limits == limits))
    }

    match event {
      :call(now) => if bucket.decide(now) is :serve { served += 1 }
      :request(request) => {
        answer = bucket.request(request.least, request.most, request.reading)
        if answer is :granted(units) { (served, held) = (served + units, held + units) }
      }
      :give_back(leftover) => {
        refund = bucket.give_back(leftover.unused, leftover.reading)
        unused = min(held, leftover.unused)
        if refund is :came_back(_) { (served, held) = (served - unused, held - unused) }
      }
      :change(new_limits, now) => _ = bucket.set_limits(new_limits, now)
    }
  }

  served
}

// The same in plain numbers, which would catch a slip in `history`. If no rate is above `fastest`,
// the changes get a guest no more than that rate would have.
pub fn noisy_guest_gets_at_most_the_fastest_rate(
  edit bucket: Bucket,
  start: u64,
  end: u64,
  fastest: u32,
  events: [Event],
) -> i128 {
  require bucket.ticks_per_second > 0, bucket.limits.calls_per_second <= fastest
  require start <= end, every event in events { start <= event.reading() <= end }
  require every event in events { sets_no_rate_above(event, fastest) }

  claim result <= old bucket.limits.burst + fastest * (end - start) / old bucket.ticks_per_second

  proof earns_at_most(
    max(start, bucket.last_reading),
    end,
    bucket.limits.calls_per_second,
    fastest,
    events,
  )

  noisy_guest_gets_at_most_what_is_earned(edit bucket, start, events)
}

// **Noisy guest.** Between two true times, it gets no more units than its burst, plus what its rate
// earns in that time and one `step` of the clock, which is the most that a reading lags. The times
// are in whole ticks, and finer ones round inward, so `start_tick` may be just after `end_tick`.
pub fn noisy_guest_gets_at_most_in_true_time(
  edit bucket: Bucket,
  step: u64,
  start_tick: u64,
  end_tick: u64,
  events: [Event],
) -> i128 {
  require bucket.ticks_per_second > 0, start_tick <= end_tick + step
  require every event in events { event is not :change(_, _) }
  require every event in events {
    event.reading() <= end_tick and start_tick <= event.reading() + step
  }

  spec limits = old bucket.limits
  spec frequency = old bucket.ticks_per_second

  claim result
    <= limits.burst + limits.calls_per_second * (end_tick - start_tick + step) / frequency

  (earliest, rate) = (start_tick.saturating_sub(step), bucket.limits.calls_per_second)
  noisy_guest_gets_at_most_the_fastest_rate(edit bucket, earliest, end_tick, rate, events)
}

fn sets_no_rate_above(event: Event, fastest: u32) -> Bool {
  if event is :change(limits, _) { limits.calls_per_second <= fastest } else { true }
}

proof fn earns_at_most(start: Int, end: Int, rate: u32, fastest: u32, events: [Event]) {
  require rate <= fastest
  require every event in events {
    event.reading() <= end and sets_no_rate_above(event, fastest)
  }

  spec run = history(start, rate, events)

  claim run.rate <= fastest and start <= run.now <= max(start, end)
  claim run.earned <= fastest * (run.now - start)

  if events.size > 0 {
    earns_at_most(start, end, rate, fastest, events[..events.size - 1])
  }
}
