// Host clocks, and calls that are timed by them, for the tests of the laws.

import ./true_time { TimedCall }

// A clock whose reading moves `step` ticks at a time.
pub data HostClock { frequency: u64, step: u64 }

// The burst that README.md advises.
pub fn advised_burst(rate: u32, clock: HostClock) -> u32 {
  2 + u32(Int(rate * clock.step).ceil_div(Int(clock.frequency)))
}

// Ten seconds of calls, at `pace` a second of true time, by a guest that's allowed `rate`.
pub fn paced_calls(rate: u32, clock: HostClock, pace: u64) -> List<TimedCall> {
  var paced = List<TimedCall>()
  for call in u64(0)..=10 * pace {
    time = i128(call) * clock.frequency * rate / pace
    reading = call * clock.frequency / pace / clock.step * clock.step
    paced.push(TimedCall { time, reading })
  }

  paced
}
