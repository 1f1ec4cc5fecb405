// What the limiter's tests and the laws' tests share. Label the numbers that you pass to these.

import ./limiter { Bucket, Limits }

pub fn limits_of(rate: u32, burst: u32) -> Limits { Limits { calls_per_second: rate, burst } }

// A new bucket. Unless the caller says otherwise, it's made at reading 0 of a millisecond clock.
pub fn full_bucket(rate: u32, burst: u32, frequency: u64 = 1000, now: u64 = 0) -> Bucket {
  Bucket.new(limits_of(rate, burst), frequency, now) else panic("the clock ticks")
}

// A new bucket at reading 100 of a clock that ticks ten times a second, so ticks are easy to count.
pub fn slow_clock_bucket(rate: u32, burst: u32) -> Bucket {
  full_bucket(rate, burst, frequency: 10, now: 100)
}
