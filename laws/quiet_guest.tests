import /helpers { full_bucket, limits_of, slow_clock_bucket }
import ./clocks { HostClock, advised_burst, paced_calls }
import ./noisy_guest { noisy_guest_gets_at_most_the_fastest_rate }

test "changes of limits don't restart a quiet guest's pause" {
  var bucket = slow_clock_bucket(rate: 1, burst: 1)
  changes: List<Event> = [
    :change(limits_of(rate: 1, burst: 7), 104),
    :change(limits_of(rate: 1, burst: 1), 109),
  ]
  expect quiet_guest_is_served_at_the_slowest_rate(edit bucket, 100, 1, changes, 110)
  expect quiet_guest_is_served_its_first_call(limits_of(rate: 1, burst: 1), 10, 100, changes, 109)
}

test "a pause in which the rate is raised is as long as the two rates need" {
  changes: List<Event> = [:change(limits_of(rate: 5, burst: 1), 101)]
  var hasty = slow_clock_bucket(rate: 1, burst: 1), patient = slow_clock_bucket(rate: 1, burst: 1)
  expect not quiet_guest_is_served_across_changes(edit hasty, 100, changes, 102)
  expect quiet_guest_is_served_across_changes(edit patient, 100, changes, 103)
}

test "the advised burst serves a quiet guest on a nanosecond clock that moves every 4 ms" {
  clock = HostClock { frequency: 1_000_000_000, step: 4_000_000 }
  burst = advised_burst(rate: 1000, clock)
  var bucket = full_bucket(rate: 1000, burst, frequency: clock.frequency)
  paced = paced_calls(rate: 1000, clock, pace: 1000)
  expect quiet_guest_is_served_in_true_time(edit bucket, clock.step, paced)
}

// A seventh of a second isn't a whole number of ticks, so some of its pauses read too short.
test "with a burst of 1, a guest at exactly its rate is throttled even on a 3 GHz clock" {
  clock = HostClock { frequency: 3_000_000_000, step: 1 }
  events = paced_calls(rate: 7, clock, pace: 7).map(call => Event.call(call.reading))
  var single = full_bucket(rate: 7, burst: 1, frequency: clock.frequency)
  var double = full_bucket(rate: 7, burst: 2, frequency: clock.frequency)
  end = 10 * clock.frequency
  expect noisy_guest_gets_at_most_the_fastest_rate(edit single, 0, end, fastest: 7, events) == 41
  expect noisy_guest_gets_at_most_the_fastest_rate(edit double, 0, end, fastest: 7, events) == 71
}
