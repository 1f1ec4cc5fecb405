// What no guest should ever suffer or get away with, stated in calls and ticks and not in the
// bucket's own arithmetic. These functions call the real methods, and are only here to be proved.
// The noisy guest's laws are only upper bounds. The others say when a call has to be served.

import ./limiter { Bucket, Limits }

// ---- While the limits stay the same ----

// **Quiet guest.** Even if its bucket was empty, a call is served if it comes at least
// 1 / `calls_per_second` seconds after the last reading.
pub fn quiet_guest_is_served_after_a_pause(edit bucket: Bucket, now: u64) -> Bool {
  require bucket.ticks_per_second > 0, bucket.limits.burst > 0
  require (now - bucket.last_reading) * bucket.limits.calls_per_second >= bucket.ticks_per_second
  claim result

  bucket.decide(now) is :serve
}

// **Busy guest.** One that calls at `start`, and then at least every 1 / `calls_per_second`
// seconds, is served every whole call that its rate earns. That takes a burst of 2, since a burst
// of 1 drops whatever is earned between the bucket filling and the next call.
pub fn busy_guest_gets_at_least_when_steady(edit bucket: Bucket, start: u64, gaps: [u64]) -> Size {
  require bucket.ticks_per_second > 0, bucket.limits.burst >= 2
  require bucket.last_reading <= start, start + gaps.sum() <= u64.max_value()
  require every gap in gaps {
    gap * bucket.limits.calls_per_second <= bucket.ticks_per_second
  }

  spec limits = old bucket.limits
  spec frequency = old bucket.ticks_per_second

  claim result >= limits.calls_per_second * gaps.sum() / frequency

  var served: Size = 0, now = start
  if bucket.decide(now) is :serve { served += 1 }
  for at, gap in gaps {
    invariant bucket.last_reading == now == start + gaps[..at].sum()

    // There's always room under the cap for the one call that a gap can earn.
    invariant bucket.credit + frequency <= limits.burst * frequency or bucket.credit < frequency
    invariant served * frequency + bucket.credit >= limits.calls_per_second * (now - start)
    invariant (served + 1) * frequency > limits.calls_per_second * (now - start)

    now += gap
    if bucket.decide(now) is :serve { served += 1 }
  }

  served
}

// **Busy guest.** One that calls until it's throttled, at `start` and after each gap, gets the
// calls that it had in credit and every whole call that its rate earns. The burst has to hold what
// a gap earns, and one call more for the fraction that was left over.
pub fn busy_guest_gets_at_least_when_greedy(edit bucket: Bucket, start: u64, gaps: [u64]) -> i128 {
  require bucket.ticks_per_second > 0
  require bucket.last_reading <= start, start + gaps.sum() <= u64.max_value()

  require every gap in gaps {
    gap * bucket.limits.calls_per_second <= (bucket.limits.burst - 1) * bucket.ticks_per_second
  }

  spec limits = old bucket.limits
  spec frequency = old bucket.ticks_per_second
  spec saved = (old bucket).available_calls()

  claim result >= saved + limits.calls_per_second * gaps.sum() / frequency

  var served = drain(edit bucket, start), now = start
  for at, gap in gaps {
    invariant bucket.last_reading == now == start + gaps[..at].sum()
    invariant bucket.credit < frequency
    invariant (served - saved) * frequency + bucket.credit
      >= limits.calls_per_second * (now - start)

    now += gap
    served += drain(edit bucket, now)
  }

  served
}

// Makes calls at one reading until one is throttled, and returns how many were served.
fn drain(edit bucket: Bucket, now: u64) -> i128 {
  require bucket.ticks_per_second > 0, bucket.last_reading <= now

  spec limits = old bucket.limits
  spec frequency = old bucket.ticks_per_second
  spec earned = limits.calls_per_second * (now - old bucket.last_reading)
  spec credit = min(old bucket.credit + earned, limits.burst * frequency)

  claim terminates
  claim bucket.limits == limits and bucket.ticks_per_second == frequency
  claim bucket.last_reading == now and bucket.credit < frequency
  claim result * frequency + bucket.credit == credit

  if bucket.decide(now) is not :serve { return 0 }

  var served: i128 = 1
  loop {
    invariant bucket.last_reading == now and served * frequency + bucket.credit == credit
    decreases bucket.credit

    if bucket.decide(now) is not :serve { return served }
    served += 1
  }
}

// **Waiting guest.** Whatever reading it asks `again` at, the same request is granted exactly if
// that's the one that it was told to wait for, or later. Asking too soon doesn't move that reading.
// If it was told never, no reading does.
pub fn waiting_guest_is_told_the_exact_reading(
  edit bucket: Bucket,
  least: u32,
  most: u32,
  now: u64,
  again: u64,
) -> Bool {
  claim result

  first = bucket.request(least, most, now)

  // The cap can't stop a wait from ending. Without this step, the proof takes a long search.
  prove if first is :wait_until(_) {
    least * bucket.ticks_per_second <= bucket.limits.burst * bucket.ticks_per_second
  }

  second = bucket.request(least, most, again)
  match first {
    :wait_until(reading) if again >= reading => second is :granted(_)
    :wait_until(_) | :never_granted => second
      == if again < now { :clock_went_backwards } else { first }
    :granted(_) | :invalid | :clock_went_backwards => true
  }
}

// **Interrupted guest.** Giving back the rest of a grant leaves the credit that a grant of only the
// `used` units would have. That's so if the work `stopped` at the grant's reading, or at a later
// one. Returns none if the request wasn't granted that many.
pub fn interrupted_guest_pays_exactly_what_it_used(
  bucket: Bucket,
  request: Request,
  used: u32,
  stopped: u64,
) -> Bool? {
  require request.reading <= stopped
  claim result != false

  var refunded = bucket, frugal = bucket
  :granted(units) = refunded.request(request.least, request.most, request.reading) else return none
  if used > units { return none }
  refund = refunded.give_back(units - used, stopped)

  if used > 0 and frugal.request(used, used, request.reading) != :granted(used) { return false }
  _ = frugal.set_limits(frugal.limits, stopped)  // This only lets the time pass.

  refunded.credit == frugal.credit
    and refunded.last_reading == frugal.last_reading
    and (stopped > request.reading or refund == :came_back(units - used))
}

// **Parked guest.** One that asks until it must wait, at `start` and each time that it's woken,
// loses nothing. It's granted what it had in credit and all that its rate earns, but for less than
// its least, which is still in the bucket. `slack` is a step of the clock plus the most that the
// timer is late, and the burst has to hold what that earns on top of the least.
pub fn parked_guest_gets_at_least_when_repeating(
  edit bucket: Bucket,
  least: u32,
  most: u32,
  start: u64,
  slack: u64,
  delays: [u64],
) -> i128 {
  require bucket.ticks_per_second > 0, bucket.last_reading <= start, 0 < least <= most
  require every delay in delays { delay < slack }
  require slack * bucket.limits.calls_per_second
    <= (bucket.limits.burst - least) * bucket.ticks_per_second

  spec limits = old bucket.limits
  spec frequency = old bucket.ticks_per_second
  spec saved = (old bucket).available_calls()

  claim bucket.last_reading >= start and bucket.available_calls() < least
  claim result + bucket.available_calls()
    >= saved + limits.calls_per_second * (bucket.last_reading - start) / frequency

  var round = ask_until_parked(edit bucket, least, most, start)
  var granted = round.granted
  for delay in delays {
    invariant bucket.last_reading >= start and is_parked(bucket, least, round.wake)
    invariant (granted - saved) * frequency + bucket.credit
      >= limits.calls_per_second * (bucket.last_reading - start)

    // It stops early only if no reading would do, or the clock has run out.
    wake = round.wake else break
    now = wake.checked_add(delay) else break
    round = ask_until_parked(edit bucket, least, most, now)
    granted += round.granted
  }

  granted
}

// The units that a guest was granted at one reading, and the reading that it was then given.
data Round { granted: i128, wake: u64? }

// Repeats a request at one reading until it isn't granted.
fn ask_until_parked(edit bucket: Bucket, least: u32, most: u32, now: u64) -> Round {
  require bucket.ticks_per_second > 0, bucket.last_reading <= now, 0 < least <= most

  spec limits = old bucket.limits
  spec frequency = old bucket.ticks_per_second
  spec earned = limits.calls_per_second * (now - old bucket.last_reading)
  spec credit = min(old bucket.credit + earned, limits.burst * frequency)

  claim terminates
  claim bucket.limits == limits and bucket.ticks_per_second == frequency
  claim bucket.last_reading == now and is_parked(bucket, least, result.wake)
  claim result.granted * frequency + bucket.credit == credit

  var granted: i128 = 0
  loop {
    invariant bucket.limits == limits and bucket.ticks_per_second == frequency
    invariant if granted == 0 {
      identical(bucket, old bucket)
    } else {
      granted > 0 and bucket.last_reading == now and granted * frequency + bucket.credit == credit
    }

    decreases credit - granted

    match bucket.request(least, most, now) {
      :granted(units) => granted += units
      :wait_until(wake) => return Round { granted, wake }
      :never_granted | :invalid | :clock_went_backwards => return Round { granted, wake: none }
    }
  }
}

// Whether the bucket holds less than `least`, and still would a tick before `wake`.
spec fn is_parked(bucket: Bucket, least: u32, wake: u64?) -> Bool {
  needed = least * bucket.ticks_per_second
  reading = wake else return bucket.credit < needed
  reading > bucket.last_reading
    and bucket.credit + bucket.limits.calls_per_second * (reading - 1 - bucket.last_reading)
      < needed
}

pub data Request { least: u32, most: u32, reading: u64 }
pub data Leftover { unused: u32, reading: u64 }

// A request, and what's given back if it's granted.
pub data Piece { request: Request, leftover: Leftover? = none }

// **Parked guest.** It loses nothing either if its requests differ, with no least above `largest`,
// and its work takes time. Each request has to come less than `slack` after the last reading that
// it was given, or by `start` before there is one, plus 1 / `calls_per_second` seconds for each
// unit used since. So does each giving back, and what's given back isn't counted as granted.
// Returns none if one comes later, or if a leftover is larger or earlier than its grant.
pub fn parked_guest_gets_at_least_when_working(
  edit bucket: Bucket,
  largest: u32,
  start: u64,
  slack: u64,
  pieces: [Piece],
) -> i128? {
  require bucket.ticks_per_second > 0, bucket.last_reading <= start
  require every piece in pieces {
    piece.request.least <= largest and piece.request.reading >= start
  }

  require slack * bucket.limits.calls_per_second
    <= (bucket.limits.burst - largest) * bucket.ticks_per_second

  spec limits = old bucket.limits
  spec saved = (old bucket).available_calls()

  claim if result is some(granted) {
    granted + bucket.available_calls()
      >= saved
        + limits.calls_per_second * (bucket.last_reading - start) / old bucket.ticks_per_second
  }

  (rate, frequency) = (bucket.limits.calls_per_second, bucket.ticks_per_second)

  // The deadline is in a TimedCall's units, in which a tick is `rate`, and a unit of work
  // `frequency`.
  var granted: i128 = 0, deadline = i128(start) * rate
  for piece in pieces {
    invariant if bucket.last_reading < start {
      identical(bucket, old bucket) and granted == 0 and deadline == start * rate
    } else {
      (granted - saved) * frequency + bucket.credit >= rate * (bucket.last_reading - start)
        and bucket.credit + deadline - rate * bucket.last_reading <= limits.burst * frequency
    }

    request = piece.request
    if i128(request.reading) * rate > deadline { return none }
    match bucket.request(request.least, request.most, request.reading) {
      :granted(units) => {
        granted += units
        deadline += i128(units) * frequency

        leftover = piece.leftover else continue
        if leftover.unused > units or leftover.reading < request.reading { return none }
        granted -= leftover.unused
        deadline -= i128(leftover.unused) * frequency
        if i128(leftover.reading) * rate > deadline { return none }
        _ = bucket.give_back(leftover.unused, leftover.reading)
      }
      :wait_until(wake) => deadline = (i128(wake) + slack - 1) * rate
      :never_granted | :invalid | :clock_went_backwards => {}
    }
  }

  granted
}

// ---- While an operator changes the limits ----

// Something that reaches a vCPU's bucket, with its clock reading.
pub type Event = call(u64) | request(Request) | give_back(Leftover) | change(Limits, u64)

fn Event.reading(self) -> u64 {
  match self {
    :call(now) => now
    :request(request) => request.reading
    :give_back(leftover) => leftover.reading
    :change(_, now) => now
  }
}

// Where some events lead, worked out with no bucket. `earned` adds up each rate times the ticks for
// which it was in force, so dividing it by the clock's frequency gives calls.
spec data History { now: Int, rate: Int, earned: Int }

spec fn history(start: Int, rate: Int, events: [Event]) -> History {
  event = events.last() else return History { now: start, rate, earned: 0 }
  before = history(start, rate, events[..events.size - 1])
  if event.reading() < before.now { return before }
  if event is :request(request) and not (0 < request.least <= request.most) { return before }

  History {
    now: event.reading(),
    rate: if event is :change(limits, _) { limits.calls_per_second } else { before.rate },
    earned: before.earned + before.rate * (event.reading() - before.now),
  }
}

// **Noisy guest.** From `start` on, it gets no more units than the burst that it had then, plus
// what each rate earned while it was in force. So no mix of calls, requests, giving back and
// changes of limits hands out a unit. What's given back only comes off the count as far as it was
// granted since `start`, so an older grant, or one that was never made, buys nothing.
pub fn noisy_guest_gets_at_most_what_is_earned(
  edit bucket: Bucket,
  start: u64,
  events: [Event],
) -> i128 {
  require bucket.ticks_per_second > 0, every event in events { event.reading() >= start }

  spec limits = old bucket.limits
  spec frequency = old bucket.ticks_per_second
  spec from = max(start, old bucket.last_reading)

  claim result <= limits.burst + history(from, limits.calls_per_second, events).earned / frequency

  // `held` is the part of `served` that was granted to requests.
  var served: i128 = 0, held: i128 = 0
  for at, event in events {
    invariant 0 <= held <= served
    invariant {
      so_far = history(from, limits.calls_per_second, events[..at])
      so_far.now == max(start, bucket.last_reading)
        and so_far.rate == bucket.limits.calls_per_second
        and so_far.earned >= 0
        and served * frequency + bucket.credit <= limits.burst * frequency + so_far.earned
        and (served - held) * frequency + bucket.credit + bucket.returnable
          <= limits.burst * frequency + so_far.earned
        and (bucket.last_reading >= start or (served == 0 and bucket.limits == limits))
    }

    match event {
      :call(now) => if bucket.decide(now) is :serve { served += 1 }
      :request(request) => {
        answer = bucket.request(request.least, request.most, request.reading)
        if answer is :granted(units) { (served, held) = (served + units, held + units) }
      }
      :give_back(leftover) => {
        refund = bucket.give_back(leftover.unused, leftover.reading)
        unused = min(held, leftover.unused)
        if refund is :came_back(_) { (served, held) = (served - unused, held - unused) }
      }
      :change(new_limits, now) => _ = bucket.set_limits(new_limits, now)
    }
  }

  served
}

// The same in plain numbers, which would catch a slip in `history`. If no rate is above `fastest`,
// the changes get a guest no more than that rate would have.
pub fn noisy_guest_gets_at_most_the_fastest_rate(
  edit bucket: Bucket,
  start: u64,
  end: u64,
  fastest: u32,
  events: [Event],
) -> i128 {
  require bucket.ticks_per_second > 0, bucket.limits.calls_per_second <= fastest
  require start <= end, every event in events { start <= event.reading() <= end }
  require every event in events { event.sets_no_rate_above(fastest) }

  claim result <= old bucket.limits.burst + fastest * (end - start) / old bucket.ticks_per_second

  proof earns_at_most(
    max(start, bucket.last_reading),
    end,
    bucket.limits.calls_per_second,
    fastest,
    events,
  )

  noisy_guest_gets_at_most_what_is_earned(edit bucket, start, events)
}

fn Event.sets_no_rate_above(self, fastest: u32) -> Bool {
  if self is :change(limits, _) { limits.calls_per_second <= fastest } else { true }
}

proof fn earns_at_most(start: Int, end: Int, rate: u32, fastest: u32, events: [Event]) {
  require rate <= fastest
  require every event in events { event.reading() <= end and event.sets_no_rate_above(fastest) }

  spec run = history(start, rate, events)

  claim run.rate <= fastest and start <= run.now <= max(start, end)
  claim run.earned <= fastest * (run.now - start)

  if events.size > 0 {
    earns_at_most(start, end, rate, fastest, events[..events.size - 1])
  }
}

// **Quiet guest.** The pause counts from the guest's last call, even if that emptied the bucket,
// and however often the limits change in it. The next call is served if the rates in force have
// earned it, and the burst was never 0.
pub fn quiet_guest_is_served_across_changes(
  edit bucket: Bucket,
  last_call: u64,
  changes: [Event],
  now: u64,
) -> Bool {
  require bucket.ticks_per_second > 0, bucket.limits.burst > 0
  require bucket.last_reading <= last_call <= now
  require every event in changes { event.is_change_with_burst() and event.reading() <= now }

  spec frequency = old bucket.ticks_per_second
  spec rate = old bucket.limits.calls_per_second
  spec pause = history(last_call, rate, changes)

  claim if pause.earned + pause.rate * (now - pause.now) >= frequency { result }

  _ = bucket.decide(last_call)
  for at, event in changes {
    invariant bucket.ticks_per_second == frequency and bucket.limits.burst > 0
    invariant {
      so_far = history(last_call, rate, changes[..at])
      so_far.now == bucket.last_reading
        and so_far.now <= now
        and so_far.rate == bucket.limits.calls_per_second
        and bucket.credit >= min(so_far.earned, frequency)
    }

    if event is :change(limits, reading) { _ = bucket.set_limits(limits, reading) }
  }

  bucket.decide(now) is :serve
}

// The same in plain numbers. If no rate is below `slowest`, a pause of 1 / `slowest` seconds is
// enough.
pub fn quiet_guest_is_served_at_the_slowest_rate(
  edit bucket: Bucket,
  last_call: u64,
  slowest: u32,
  changes: [Event],
  now: u64,
) -> Bool {
  require bucket.ticks_per_second > 0, bucket.limits.burst > 0
  require bucket.last_reading <= last_call <= now
  require every event in changes { event.is_change_with_burst() and event.reading() <= now }
  require bucket.limits.calls_per_second >= slowest
  require every event in changes { event.sets_no_rate_below(slowest) }

  claim if (now - last_call) * slowest >= old bucket.ticks_per_second { result }

  proof earns_at_least(last_call, now, bucket.limits.calls_per_second, slowest, changes)
  quiet_guest_is_served_across_changes(edit bucket, last_call, changes, now)
}

// A guest's first call needs no pause, however the limits have changed since `new`.
pub fn quiet_guest_is_served_its_first_call(
  limits: Limits,
  ticks_per_second: u64,
  start: u64,
  changes: [Event],
  now: u64,
) -> Bool {
  require ticks_per_second > 0, limits.burst > 0, start <= now
  require every event in changes { event.is_change_with_burst() and event.reading() <= now }
  claim result

  var bucket = Bucket.new(limits, ticks_per_second, start) else return false
  for event in changes {
    invariant bucket.credit >= bucket.ticks_per_second > 0 and bucket.last_reading <= now

    if event is :change(new_limits, reading) { _ = bucket.set_limits(new_limits, reading) }
  }

  bucket.decide(now) is :serve
}

fn Event.is_change_with_burst(self) -> Bool { self is :change(limits, _) and limits.burst > 0 }

fn Event.sets_no_rate_below(self, slowest: u32) -> Bool {
  if self is :change(limits, _) { limits.calls_per_second >= slowest } else { true }
}

proof fn earns_at_least(start: Int, end: Int, rate: u32, slowest: u32, events: [Event]) {
  require rate >= slowest, start <= end
  require every event in events { event.reading() <= end and event.sets_no_rate_below(slowest) }

  spec run = history(start, rate, events)

  claim run.rate >= slowest and run.now <= end
  claim run.earned >= slowest * (run.now - start)

  if events.size > 0 {
    earns_at_least(start, end, rate, slowest, events[..events.size - 1])
  }
}

// ---- In true time ----

// The laws above measure time by the readings. But a clock moves `step` ticks at a time, which may
// be one or many, so a reading lags the true time by up to a step.
//
// `time` is in units so small that a tick is `calls_per_second` of them, and 1 / `calls_per_second`
// seconds is `ticks_per_second`. Each bound below is whole in these, so finer times round down.
pub data TimedCall { time: i128, reading: u64 }

// **Quiet guest.** One that starts with a full bucket, and leaves 1 / `calls_per_second` seconds of
// true time between its calls, is never throttled. The burst has to hold what a step of the clock
// earns, and one call more.
pub fn quiet_guest_is_served_in_true_time(
  edit bucket: Bucket,
  step: u64,
  calls: [TimedCall],
) -> Bool {
  require bucket.ticks_per_second > 0, bucket.available_calls() == bucket.limits.burst
  require calls.size > 0, bucket.last_reading <= calls[0].reading
  require fits_clock(calls, step, bucket.limits.calls_per_second)
  require every at in 1..calls.size {
    calls[at].time - calls[at - 1].time >= bucket.ticks_per_second
  }

  require step * bucket.limits.calls_per_second
    <= (bucket.limits.burst - 1) * bucket.ticks_per_second

  spec limits = old bucket.limits
  spec frequency = old bucket.ticks_per_second

  claim result

  if bucket.decide(calls[0].reading) is not :serve { return false }
  for at in 1..calls.size {
    invariant bucket.last_reading == calls[at - 1].reading
    invariant bucket.credit + calls[at - 1].time - limits.calls_per_second * bucket.last_reading
      >= (limits.burst - 1) * frequency

    if bucket.decide(calls[at].reading) is not :serve { return false }
  }

  true
}

// **Busy guest.** One that calls at least every 1 / `calls_per_second` seconds of true time is
// served every whole call that its rate earns, from its first call until a step before its last.
// The burst has to hold what a step of the clock earns, and two calls more.
pub fn busy_guest_gets_at_least_in_true_time(
  edit bucket: Bucket,
  step: u64,
  calls: [TimedCall],
) -> Size {
  require bucket.ticks_per_second > 0
  require calls.size > 0, bucket.last_reading <= calls[0].reading
  require fits_clock(calls, step, bucket.limits.calls_per_second)
  require every at in 1..calls.size {
    calls[at].time - calls[at - 1].time <= bucket.ticks_per_second
  }

  require step * bucket.limits.calls_per_second
    <= (bucket.limits.burst - 2) * bucket.ticks_per_second

  spec limits = old bucket.limits
  spec frequency = old bucket.ticks_per_second
  spec start = calls[0].time
  spec step_time = step * limits.calls_per_second

  claim result >= (calls[calls.size - 1].time - step_time - start) / frequency

  var served: Size = 0
  if bucket.decide(calls[0].reading) is :serve { served += 1 }
  for at in 1..calls.size {
    invariant bucket.limits == limits and bucket.ticks_per_second == frequency
    invariant bucket.last_reading == calls[at - 1].reading
    invariant served * frequency + bucket.credit
      >= limits.calls_per_second * bucket.last_reading - start
    invariant (served + 1) * frequency > calls[at - 1].time - step_time - start

    if bucket.decide(calls[at].reading) is :serve { served += 1 }
  }

  served
}

// **Noisy guest.** Between two true times, it gets no more units than its burst, plus what its rate
// earns in that time and one step of the clock. `start` and `end` are in ticks, and finer times
// round inward, so `start` may be just after `end`.
pub fn noisy_guest_gets_at_most_in_true_time(
  edit bucket: Bucket,
  step: u64,
  start: u64,
  end: u64,
  events: [Event],
) -> i128 {
  require bucket.ticks_per_second > 0, start <= end + step
  require every event in events { event is not :change(_, _) }
  require every event in events { event.reading() <= end and start <= event.reading() + step }

  spec limits = old bucket.limits
  spec frequency = old bucket.ticks_per_second

  claim result <= limits.burst + limits.calls_per_second * (end - start + step) / frequency

  earliest = start.saturating_sub(step)
  noisy_guest_gets_at_most_the_fastest_rate(
    edit bucket,
    earliest,
    end,
    bucket.limits.calls_per_second,
    events,
  )
}

// Whether a clock that moves `step` ticks at a time could have given these calls their readings.
fn fits_clock(calls: [TimedCall], step: u64, rate: u32) -> Bool {
  calls.all(call => i128(call.reading) * rate <= call.time <= (i128(call.reading) + step) * rate)
    and every at in 1..calls.size { calls[at - 1].reading <= calls[at].reading }
}
