// The least that a guest gets if it's parked whenever a request must wait, while its limits stay
// the same.

import /limiter { Bucket }
import ./events { Leftover, Request }

// **Parked guest.** One that asks until it must wait, at `start` and each time that it's woken,
// loses nothing. It's granted what it had in credit and all that its rate earns, but for less than
// its least, which is still in the bucket. `slack` is a step of the clock plus the most that the
// timer is late, and the burst has to hold what that earns on top of the least.
pub fn parked_guest_gets_at_least_when_repeating(
  edit bucket: Bucket,
  least: u32,
  most: u32,
  start: u64,
  slack: u64,
  delays: [u64],
) -> i128 {
  require bucket.ticks_per_second > 0, bucket.last_reading <= start, 0 < least <= most
  require every delay in delays { delay < slack }
  require slack * bucket.limits.calls_per_second
    <= (bucket.limits.burst - least) * bucket.ticks_per_second

  spec limits = old bucket.limits
  spec frequency = old bucket.ticks_per_second
  spec saved = (old bucket).available_calls()

  claim bucket.last_reading >= start and bucket.available_calls() < least
  claim result + bucket.available_calls()
    >= saved + limits.calls_per_second * (bucket.last_reading - start) / frequency

  var round = ask_until_parked(edit bucket, least, most, start)
  var granted = round.granted
  for delay in delays {
    invariant bucket.last_reading >= start and is_parked(bucket, least, round.wake)
    invariant (granted - saved) * frequency + bucket.credit
      >= limits.calls_per_second * (bucket.last_reading - start)

    // It stops early only if no reading would do, or the clock has run out.
    wake = round.wake else break
    now = wake.checked_add(delay) else break
    round = ask_until_parked(edit bucket, least, most, now)
    granted += round.granted
  }

  granted
}

// The units that a guest was granted at one reading, and the reading that it was then given.
data Round { granted: i128, wake: u64? }

// Repeats a request at one reading until it isn't granted.
fn ask_until_parked(edit bucket: Bucket, least: u32, most: u32, now: u64) -> Round {
  require bucket.ticks_per_second > 0, bucket.last_reading <= now, 0 < least <= most

  spec limits = old bucket.limits
  spec frequency = old bucket.ticks_per_second
  spec earned = limits.calls_per_second * (now - old bucket.last_reading)
  spec credit = min(old bucket.credit + earned, limits.burst * frequency)

  claim terminates
  claim bucket.limits == limits and bucket.ticks_per_second == frequency
  claim bucket.last_reading == now and is_parked(bucket, least, result.wake)
  claim result.granted * frequency + bucket.credit == credit

  var granted: i128 = 0
  loop {
    invariant bucket.limits == limits and bucket.ticks_per_second == frequency
    invariant if granted == 0 {
      identical(bucket, old bucket)
    } else {
      granted > 0 and bucket.last_reading == now and granted * frequency + bucket.credit == credit
    }

    decreases credit - granted

    match bucket.request(least, most, now) {
      :granted(units) => granted += units
      :wait_until(wake) => return Round { granted, wake }
      :never_granted | :invalid | :clock_went_backwards => return Round { granted, wake: none }
    }
  }
}

// Whether the bucket holds less than `least`, and still would a tick before `wake`.
spec fn is_parked(bucket: Bucket, least: u32, wake: u64?) -> Bool {
  needed = least * bucket.ticks_per_second
  reading = wake else return bucket.credit < needed
  reading > bucket.last_reading
    and bucket.credit + bucket.limits.calls_per_second * (reading - 1 - bucket.last_reading)
      < needed
}

// A request, and what's given back if it's granted.
pub data Piece { request: Request, leftover: Leftover? = none }

// **Parked guest.** It loses nothing either if its requests differ, with no least above `largest`,
// and its work takes time. Each request has to come less than `slack` after the last reading that
// it was given, or by `start` before there is one, plus 1 / `calls_per_second` seconds for each
// unit used since. So does each giving back, and what's given back isn't counted as granted.
// Returns none if one comes later, or if a leftover is larger or earlier than its grant.
pub fn parked_guest_gets_at_least_when_working(
  edit bucket: Bucket,
  largest: u32,
  start: u64,
  slack: u64,
  pieces: [Piece],
) -> i128? {
  require bucket.ticks_per_second > 0, bucket.last_reading <= start
  require every piece in pieces {
    piece.request.least <= largest and piece.request.reading >= start
  }

  require slack * bucket.limits.calls_per_second
    <= (bucket.limits.burst - largest) * bucket.ticks_per_second

  spec limits = old bucket.limits
  spec saved = (old bucket).available_calls()

  claim if result is some(granted) {
    granted + bucket.available_calls()
      >= saved
        + limits.calls_per_second * (bucket.last_reading - start) / old bucket.ticks_per_second
  }

  (rate, frequency) = (bucket.limits.calls_per_second, bucket.ticks_per_second)

  // The deadline is a reading times `rate`, since a unit's 1 / `rate` seconds needn't be a whole
  // number of ticks. So a tick adds `rate` to it, and a unit of work adds `frequency`.
  var granted: i128 = 0, deadline = i128(start) * rate
  for piece in pieces {
    invariant if bucket.last_reading < start {
      identical(bucket, old bucket) and granted == 0 and deadline == start * rate
    } else {
      (granted - saved) * frequency + bucket.credit >= rate * (bucket.last_reading - start)
        and bucket.credit + deadline - rate * bucket.last_reading <= limits.burst * frequency
    }

    request = piece.request
    if i128(request.reading) * rate > deadline { return none }
    match bucket.request(request.least, request.most, request.reading) {
      :granted(units) => {
        granted += units
        deadline += i128(units) * frequency

        leftover = piece.leftover else continue
        if leftover.unused > units or leftover.reading < request.reading { return none }
        granted -= leftover.unused
        deadline -= i128(leftover.unused) * frequency
        if i128(leftover.reading) * rate > deadline { return none }
        _ = bucket.give_back(leftover.unused, leftover.reading)
      }
      :wait_until(wake) => deadline = (i128(wake) + slack - 1) * rate
      :never_granted | :invalid | :clock_went_backwards => {}
    }
  }

  granted
}
