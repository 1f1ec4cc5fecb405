import /helpers { full_bucket, limits_of, slow_clock_bucket }
import ./clocks { HostClock, advised_burst }
import ./events { Leftover, Request }

fn calls(count: Size, now: u64) -> List<Event> { List.filled(count, Event.call(now)) }

test "a noisy guest gets its first burst, and what each rate earned in its turn" {
  var bucket = slow_clock_bucket(rate: 1, burst: 3), events = calls(9, 100)
  events.push(:change(limits_of(rate: 10, burst: 50), 120))
  events.push(:change(limits_of(rate: 1000, burst: 50), 119))
  events.append(calls(99, 125))
  expect noisy_guest_gets_at_most_what_is_earned(edit bucket, 100, events) == 3 + 2 + 5
}

test "an invalid request's reading doesn't get a later change of limits refused" {
  var bucket = slow_clock_bucket(rate: 1, burst: 3)
  events: List<Event> = [
    :request(Request { least: 3, most: 3, reading: 100 }),
    :request(Request { least: 0, most: 3, reading: 109 }),
    :change(limits_of(rate: 10, burst: 50), 100),
    :request(Request { least: 1, most: 50, reading: 109 }),
  ]

  expect noisy_guest_gets_at_most_what_is_earned(edit bucket, 100, events) == 3 + 9
}

test "switching the cap off and on earns a guest nothing" {
  var bucket = slow_clock_bucket(rate: 1, burst: 3), events = calls(9, 100)
  for now in u64(101)..=109 {
    events.push(:change(limits_of(rate: 1, burst: 0), now))
    events.push(:change(limits_of(rate: 1, burst: 50), now))
    events.append(calls(9, now))
  }

  expect noisy_guest_gets_at_most_the_fastest_rate(edit bucket, 100, 109, 1, events) == 3
}

test "batches buy a noisy guest no more than its burst and its rate" {
  var bucket = slow_clock_bucket(rate: 1000, burst: 200), events = List<Event>()
  for now in u64(100)..=110 {
    events.append(calls(9, now))
    events.append(List.filled(9, Event.request(Request { least: 1, most: 512, reading: now })))
  }

  expect noisy_guest_gets_at_most_the_fastest_rate(edit bucket, 100, 110, 1000, events)
    == 200 + 1000
}

test "giving back buys a noisy guest no more than its burst and its rate" {
  var bucket = slow_clock_bucket(rate: 100, burst: 50), events = List<Event>()
  for now in u64(100)..=110 {
    events.push(:request(Request { least: 1, most: 512, reading: now }))
    events.push(:give_back(Leftover { unused: 7, reading: now }))
    events.append(calls(9, now))
  }

  expect noisy_guest_gets_at_most_the_fastest_rate(edit bucket, 100, 110, 100, events) == 50 + 100
}

test "a grant from before a stretch of time adds nothing to the burst in it" {
  var bucket = slow_clock_bucket(rate: 100, burst: 50)
  expect bucket.request(50, 50, 100) == :granted(50)

  events =
    calls(99, 103) + [Event.give_back(Leftover { unused: 50, reading: 103 })] + calls(99, 103)
  expect noisy_guest_gets_at_most_the_fastest_rate(edit bucket, 103, 103, 100, events) == 50
}

test "in an instant at a step of the clock, a noisy guest gets its burst and what the step earns" {
  clock = HostClock { frequency: 1000, step: 4 }
  burst = advised_burst(rate: 1000, clock)
  var bucket = full_bucket(rate: 1000, burst, frequency: clock.frequency)
  events = calls(7, 0) + calls(5, 4)
  expect noisy_guest_gets_at_most_in_true_time(edit bucket, clock.step, 4, 4, events) == 6 + 4
}

test "batches and giving back reach the bound in true time, and don't pass it" {
  clock = HostClock { frequency: 1000, step: 4 }
  var bucket = full_bucket(rate: 1000, burst: 6, frequency: clock.frequency), events = List<Event>()
  for now in u64(0)..=104 by 4 {
    events.push(:request(Request { least: 1, most: 512, reading: now }))
    events.push(:give_back(Leftover { unused: 3, reading: now }))
    events.append(calls(9, now))
  }

  expect noisy_guest_gets_at_most_in_true_time(edit bucket, clock.step, 4, 104, events)
    == 6 + 100 + 4
}
