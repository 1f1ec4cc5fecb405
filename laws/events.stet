// What can reach a bucket, and what a run of it earns. The laws share these terms.

import /limiter { Limits }

pub data Request { least: u32, most: u32, reading: u64 }
pub data Leftover { unused: u32, reading: u64 }

// Something that reaches a vCPU's bucket, with its clock reading.
pub type Event = call(u64) | request(Request) | give_back(Leftover) | change(Limits, u64)

pub fn Event.reading(self) -> u64 {
  match self {
    :call(now) => now
    :request(request) => request.reading
    :give_back(leftover) => leftover.reading
    :change(_, now) => now
  }
}

// Where some events lead, worked out with no bucket. `earned` adds up each rate times the ticks for
// which it was in force, so dividing it by the clock's frequency gives calls.
pub spec data History { now: Int, rate: Int, earned: Int }

pub spec fn history(start: Int, rate: Int, events: [Event]) -> History {
  event = events.last() else return History { now: start, rate, earned: 0 }
  before = history(start, rate, events[..events.size - 1])
  if event.reading() < before.now { return before }
  if event is :request(request) and not (0 < request.least <= request.most) { return before }

  History {
    now: event.reading(),
    rate: if event is :change(limits, _) { limits.calls_per_second } else { before.rate },
    earned: before.earned + before.rate * (event.reading() - before.now),
  }
}
