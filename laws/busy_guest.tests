import /helpers { full_bucket, slow_clock_bucket }
import ./clocks { HostClock, advised_burst, paced_calls }

test "a steady guest gets its whole rate with a burst of 2" {
  var bucket = slow_clock_bucket(rate: 3, burst: 2)
  expect busy_guest_gets_at_least_when_steady(edit bucket, 100, List.filled(100, u64(1))) == 2 + 30
}

test "a greedy guest gets its whole rate if the burst holds a tick's earnings and one more" {
  var bucket = slow_clock_bucket(rate: 19, burst: 3)
  expect busy_guest_gets_at_least_when_greedy(edit bucket, 100, List.filled(100, u64(1))) == 3 + 190
}

test "the advised burst gives a busy guest its whole rate on a millisecond clock" {
  clock = HostClock { frequency: 1000, step: 1 }
  burst = advised_burst(rate: 830, clock)
  var bucket = full_bucket(rate: 830, burst, frequency: clock.frequency)
  paced = paced_calls(rate: 830, clock, pace: 875)
  expect busy_guest_gets_at_least_in_true_time(edit bucket, clock.step, paced) >= 8300
}
