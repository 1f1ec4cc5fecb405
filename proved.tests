// These show that real runs meet the laws' `require` lines, and reach their bounds.

import ./helpers { full_bucket, limits_of, slow_clock_bucket }

fn calls(count: Size, now: u64) -> List<Event> { List.filled(count, Event.call(now)) }

test "a steady guest gets its whole rate with a burst of 2" {
  var bucket = slow_clock_bucket(rate: 3, burst: 2)
  expect busy_guest_gets_at_least_when_steady(edit bucket, 100, List.filled(100, u64(1))) == 2 + 30
}

test "a greedy guest gets its whole rate if the burst holds a tick's earnings and one more" {
  var bucket = slow_clock_bucket(rate: 19, burst: 3)
  expect busy_guest_gets_at_least_when_greedy(edit bucket, 100, List.filled(100, u64(1))) == 3 + 190
}

// At 3 a second, 2 units take a little under 7 ticks, and 6 are more than the burst.
test "a wait is exact, at every reading around it" {
  var bucket = slow_clock_bucket(rate: 3, burst: 5)
  expect bucket.request(5, 5, 100) == :granted(5) and bucket.request(2, 9, 100) == :wait_until(107)

  (least, again) = (each(u32(2), 6), u64(each(99..110)))
  expect waiting_guest_is_told_the_exact_reading(edit bucket, least, most: 9, now: 101, again)
}

// The bucket holds 3.6 units at 102, and even after a grant of 3 it's full again by 117.
test "giving back is like being granted only what was used, however long the work took" {
  var bucket = slow_clock_bucket(rate: 3, burst: 5)
  expect bucket.request(2, 2, 100) == :granted(2)

  request = Request { least: 2, most: 9, reading: 102 }
  (used, stopped) = (u32(each(0..=3)), u64(each(102..120)))
  expect interrupted_guest_pays_exactly_what_it_used(bucket, request, used, stopped) == true
  expect interrupted_guest_pays_exactly_what_it_used(bucket, request, used: 4, stopped: 102) is none
}

test "a noisy guest gets its first burst, and what each rate earned in its turn" {
  var bucket = slow_clock_bucket(rate: 1, burst: 3), events = calls(9, 100)
  events.push(:change(limits_of(rate: 10, burst: 50), 120))
  events.push(:change(limits_of(rate: 1000, burst: 50), 119))
  events.append(calls(99, 125))
  expect noisy_guest_gets_at_most_what_is_earned(edit bucket, 100, events) == 3 + 2 + 5
}

test "batches buy a noisy guest no more than its burst and its rate" {
  var bucket = slow_clock_bucket(rate: 1000, burst: 200), events = List<Event>()
  for now in u64(100)..=110 {
    events.append(calls(9, now))
    events.append(List.filled(9, Event.request(Request { least: 1, most: 512, reading: now })))
  }

  expect noisy_guest_gets_at_most_the_fastest_rate(edit bucket, 100, 110, 1000, events)
    == 200 + 1000
}

test "giving back buys a noisy guest no more than its burst and its rate" {
  var bucket = slow_clock_bucket(rate: 100, burst: 50), events = List<Event>()
  for now in u64(100)..=110 {
    events.push(:request(Request { least: 1, most: 512, reading: now }))
    events.push(:give_back(Leftover { unused: 7, reading: now }))
    events.append(calls(9, now))
  }

  expect noisy_guest_gets_at_most_the_fastest_rate(edit bucket, 100, 110, 100, events) == 50 + 100
}

test "a grant from before a stretch of time adds nothing to the burst in it" {
  var bucket = slow_clock_bucket(rate: 100, burst: 50)
  expect bucket.request(50, 50, 100) == :granted(50)

  events =
    calls(99, 103) + [Event.give_back(Leftover { unused: 50, reading: 103 })] + calls(99, 103)
  expect noisy_guest_gets_at_most_the_fastest_rate(edit bucket, 103, 103, 100, events) == 50
}

test "an invalid request's reading doesn't get a later change of limits refused" {
  var bucket = slow_clock_bucket(rate: 1, burst: 3)
  events: List<Event> = [
    :request(Request { least: 3, most: 3, reading: 100 }),
    :request(Request { least: 0, most: 3, reading: 109 }),
    :change(limits_of(rate: 10, burst: 50), 100),
    :request(Request { least: 1, most: 50, reading: 109 }),
  ]

  expect noisy_guest_gets_at_most_what_is_earned(edit bucket, 100, events) == 3 + 9
}

test "switching the cap off and on earns a guest nothing" {
  var bucket = slow_clock_bucket(rate: 1, burst: 3), events = calls(9, 100)
  for now in u64(101)..=109 {
    events.push(:change(limits_of(rate: 1, burst: 0), now))
    events.push(:change(limits_of(rate: 1, burst: 50), now))
    events.append(calls(9, now))
  }

  expect noisy_guest_gets_at_most_the_fastest_rate(edit bucket, 100, 109, 1, events) == 3
}

test "changes of limits don't restart a quiet guest's pause" {
  var bucket = slow_clock_bucket(rate: 1, burst: 1)
  changes: List<Event> = [
    :change(limits_of(rate: 1, burst: 7), 104),
    :change(limits_of(rate: 1, burst: 1), 109),
  ]
  expect quiet_guest_is_served_at_the_slowest_rate(edit bucket, 100, 1, changes, 110)
  expect quiet_guest_is_served_its_first_call(limits_of(rate: 1, burst: 1), 10, 100, changes, 109)
}

test "a pause in which the rate is raised is as long as the two rates need" {
  changes: List<Event> = [:change(limits_of(rate: 5, burst: 1), 101)]
  var hasty = slow_clock_bucket(rate: 1, burst: 1), patient = slow_clock_bucket(rate: 1, burst: 1)
  expect not quiet_guest_is_served_across_changes(edit hasty, 100, changes, 102)
  expect quiet_guest_is_served_across_changes(edit patient, 100, changes, 103)
}

// A clock whose reading moves `step` ticks at a time.
data HostClock { frequency: u64, step: u64 }

// The burst that README.md advises.
fn advised_burst(rate: u32, clock: HostClock) -> u32 {
  2 + u32(Int(rate * clock.step).ceil_div(Int(clock.frequency)))
}

// Ten seconds of calls, at `pace` a second of true time, by a guest that's allowed `rate`.
fn paced_calls(rate: u32, clock: HostClock, pace: u64) -> List<TimedCall> {
  var paced = List<TimedCall>()
  for call in u64(0)..=10 * pace {
    time = i128(call) * clock.frequency * rate / pace
    reading = call * clock.frequency / pace / clock.step * clock.step
    paced.push(TimedCall { time, reading })
  }

  paced
}

test "the advised burst serves a quiet guest on a nanosecond clock that moves every 4 ms" {
  clock = HostClock { frequency: 1_000_000_000, step: 4_000_000 }
  burst = advised_burst(rate: 1000, clock)
  var bucket = full_bucket(rate: 1000, burst, frequency: clock.frequency)
  paced = paced_calls(rate: 1000, clock, pace: 1000)
  expect quiet_guest_is_served_in_true_time(edit bucket, clock.step, paced)
}

test "the advised burst gives a busy guest its whole rate on a millisecond clock" {
  clock = HostClock { frequency: 1000, step: 1 }
  burst = advised_burst(rate: 830, clock)
  var bucket = full_bucket(rate: 830, burst, frequency: clock.frequency)
  paced = paced_calls(rate: 830, clock, pace: 875)
  expect busy_guest_gets_at_least_in_true_time(edit bucket, clock.step, paced) >= 8300
}

test "in an instant at a step of the clock, a noisy guest gets its burst and what the step earns" {
  clock = HostClock { frequency: 1000, step: 4 }
  burst = advised_burst(rate: 1000, clock)
  var bucket = full_bucket(rate: 1000, burst, frequency: clock.frequency)
  events = calls(7, 0) + calls(5, 4)
  expect noisy_guest_gets_at_most_in_true_time(edit bucket, clock.step, 4, 4, events) == 6 + 4
}

test "batches and giving back reach the bound in true time, and don't pass it" {
  clock = HostClock { frequency: 1000, step: 4 }
  var bucket = full_bucket(rate: 1000, burst: 6, frequency: clock.frequency), events = List<Event>()
  for now in u64(0)..=104 by 4 {
    events.push(:request(Request { least: 1, most: 512, reading: now }))
    events.push(:give_back(Leftover { unused: 3, reading: now }))
    events.append(calls(9, now))
  }

  expect noisy_guest_gets_at_most_in_true_time(edit bucket, clock.step, 4, 104, events)
    == 6 + 100 + 4
}

// A seventh of a second isn't a whole number of ticks, so some of its pauses read too short.
test "with a burst of 1, a guest at exactly its rate is throttled even on a 3 GHz clock" {
  clock = HostClock { frequency: 3_000_000_000, step: 1 }
  events = paced_calls(rate: 7, clock, pace: 7).map(call => Event.call(call.reading))
  var single = full_bucket(rate: 7, burst: 1, frequency: clock.frequency)
  var double = full_bucket(rate: 7, burst: 2, frequency: clock.frequency)
  end = 10 * clock.frequency
  expect noisy_guest_gets_at_most_the_fastest_rate(edit single, 0, end, fastest: 7, events) == 41
  expect noisy_guest_gets_at_most_the_fastest_rate(edit double, 0, end, fastest: 7, events) == 71
}

// The burst that README.md advises for a guest that's parked, on a timer up to `late` ticks late.
fn advised_parked_burst(least: u32, rate: u32, clock: HostClock, late: u64) -> u32 {
  least + u32(Int(rate * (clock.step + late)).ceil_div(Int(clock.frequency)))
}

test "README.md's bursts for a least of 50 and a timer that's 2 ms late are as it advises" {
  cycles = HostClock { frequency: 3_000_000_000, step: 1 }
  coarse = HostClock { frequency: 1_000_000_000, step: 4_000_000 }
  expect advised_parked_burst(least: 50, rate: 1000, cycles, late: 6_000_000) == 53
  expect advised_parked_burst(least: 50, rate: 1000, coarse, late: 2_000_000) == 56
}

test "the advised burst gives a parked guest its whole rate, on a timer that's always late" {
  clock = HostClock { frequency: 3_000_000_000, step: 1 }
  late: u64 = 6_000_000
  burst = advised_parked_burst(least: 50, rate: 1000, clock, late)
  var bucket = full_bucket(rate: 1000, burst, frequency: clock.frequency)
  (slack, delays) = (clock.step + late, List.filled(200, late))
  granted = parked_guest_gets_at_least_when_repeating(edit bucket, 50, 50, start: 0, slack, delays)
  expect granted == 201 * 50
  expect bucket.last_reading == 3_000_000 * (201 * 50 - 53) + late and bucket.available_calls() == 2
}

// A unit takes 3 1/3 ticks, so each wait is rounded up to 4.
test "with a burst of just its least, a parked guest loses some of its rate on a punctual timer" {
  (burst, earned) = each((u32(1), 25), (u32(2), 30))
  var bucket = slow_clock_bucket(rate: 3, burst), granted: i128 = 0, now: u64 = 100
  while now <= 200 {
    round = ask_until_parked(edit bucket, 1, 1, now)
    granted += round.granted
    now = round.wake else panic("the least fits in the burst")
  }

  expect granted == burst + earned
}

// A unit takes 10 ticks to earn, and the burst of 6 is for a least of 4 and a slack of 20.
test "a guest whose requests differ and whose work takes time loses nothing, unless it's late" {
  requests: List<Request> = [
    Request { least: 4, most: 4, reading: 100 },
    Request { least: 2, most: 9, reading: 110 },  // It's granted 3.
    Request { least: 4, most: 6, reading: 115 },  // It must wait until 150.
    Request { least: 1, most: 1, reading: 169 },
    Request { least: 4, most: 6, reading: 179 },  // It's granted 5.
  ]

  var bucket = slow_clock_bucket(rate: 1, burst: 6), late = slow_clock_bucket(rate: 1, burst: 6)
  pieces = requests.map(request => Piece { request })
  expect parked_guest_gets_at_least_when_working(edit bucket, 4, 100, 20, pieces) == 6 + 7

  late_pieces = pieces[..4] + [Piece { request: Request { least: 4, most: 6, reading: 180 } }]
  expect parked_guest_gets_at_least_when_working(edit late, 4, 100, 20, late_pieces) is none
}

// Asks for 5 units at `asked`, uses 2, and gives back the rest at `stopped`.
fn preempted(asked: u64, stopped: u64) -> Piece {
  request = Request { least: 5, most: 5, reading: asked }
  Piece { request, leftover: Leftover { unused: 3, reading: stopped } }
}

// A unit takes 10 ticks to earn, and as long to do.
test "a guest whose work always stops early loses nothing, unless it's late in giving back" {
  var bucket = slow_clock_bucket(rate: 1, burst: 6), late = slow_clock_bucket(rate: 1, burst: 6)
  pieces = List.filled_by(10, at => preempted(u64(100 + 20 * at), u64(120 + 20 * at)))
  expect parked_guest_gets_at_least_when_working(edit bucket, 5, 100, 10, pieces) == 20
  expect bucket.available_calls() == 6
  expect parked_guest_gets_at_least_when_working(edit late, 5, 100, 10, [preempted(100, 121)])
    is none
}
