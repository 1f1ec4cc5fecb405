import /helpers { full_bucket, slow_clock_bucket }
import ./clocks { HostClock }

// The burst that README.md advises for a guest that's parked, on a timer up to `late` ticks late.
fn advised_parked_burst(least: u32, rate: u32, clock: HostClock, late: u64) -> u32 {
  least + u32(Int(rate * (clock.step + late)).ceil_div(Int(clock.frequency)))
}

test "README.md's bursts for a least of 50 and a timer that's 2 ms late are as it advises" {
  cycles = HostClock { frequency: 3_000_000_000, step: 1 }
  coarse = HostClock { frequency: 1_000_000_000, step: 4_000_000 }
  expect advised_parked_burst(least: 50, rate: 1000, cycles, late: 6_000_000) == 53
  expect advised_parked_burst(least: 50, rate: 1000, coarse, late: 2_000_000) == 56
}

test "the advised burst gives a parked guest its whole rate, on a timer that's always late" {
  clock = HostClock { frequency: 3_000_000_000, step: 1 }
  late: u64 = 6_000_000
  burst = advised_parked_burst(least: 50, rate: 1000, clock, late)
  var bucket = full_bucket(rate: 1000, burst, frequency: clock.frequency)
  (slack, delays) = (clock.step + late, List.filled(200, late))
  granted = parked_guest_gets_at_least_when_repeating(edit bucket, 50, 50, start: 0, slack, delays)
  expect granted == 201 * 50
  expect bucket.last_reading == 3_000_000 * (201 * 50 - 53) + late and bucket.available_calls() == 2
}

// A unit takes 3 1/3 ticks, so each wait is rounded up to 4.
test "with a burst of just its least, a parked guest loses some of its rate on a punctual timer" {
  (burst, earned) = each((u32(1), 25), (u32(2), 30))
  var bucket = slow_clock_bucket(rate: 3, burst), granted: i128 = 0, now: u64 = 100
  while now <= 200 {
    round = ask_until_parked(edit bucket, 1, 1, now)
    granted += round.granted
    now = round.wake else panic("the least fits in the burst")
  }

  expect granted == burst + earned
}

// A unit takes 10 ticks to earn, and the burst of 6 is for a least of 4 and a slack of 20.
test "a guest whose requests differ and whose work takes time loses nothing, unless it's late" {
  requests: List<Request> = [
    Request { least: 4, most: 4, reading: 100 },
    Request { least: 2, most: 9, reading: 110 },  // It's granted 3.
    Request { least: 4, most: 6, reading: 115 },  // It must wait until 150.
    Request { least: 1, most: 1, reading: 169 },
    Request { least: 4, most: 6, reading: 179 },  // It's granted 5.
  ]

  var bucket = slow_clock_bucket(rate: 1, burst: 6), late = slow_clock_bucket(rate: 1, burst: 6)
  pieces = requests.map(request => Piece { request })
  expect parked_guest_gets_at_least_when_working(edit bucket, 4, 100, 20, pieces) == 6 + 7

  late_pieces = pieces[..4] + [Piece { request: Request { least: 4, most: 6, reading: 180 } }]
  expect parked_guest_gets_at_least_when_working(edit late, 4, 100, 20, late_pieces) is none
}

// Asks for 5 units at `asked`, uses 2, and gives back the rest at `stopped`.
fn preempted(asked: u64, stopped: u64) -> Piece {
  request = Request { least: 5, most: 5, reading: asked }
  Piece { request, leftover: Leftover { unused: 3, reading: stopped } }
}

// A unit takes 10 ticks to earn, and as long to do.
test "a guest whose work always stops early loses nothing, unless it's late in giving back" {
  var bucket = slow_clock_bucket(rate: 1, burst: 6), late = slow_clock_bucket(rate: 1, burst: 6)
  pieces = List.filled_by(10, at => preempted(u64(100 + 20 * at), u64(120 + 20 * at)))
  expect parked_guest_gets_at_least_when_working(edit bucket, 5, 100, 10, pieces) == 20
  expect bucket.available_calls() == 6
  expect parked_guest_gets_at_least_when_working(edit late, 5, 100, 10, [preempted(100, 121)])
    is none
}
