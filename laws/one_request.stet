// The exact answers to one request: the reading to wait for, and what giving back its rest leaves.

import /limiter { Bucket }
import ./events { Request }

// **Waiting guest.** Whatever reading it asks `again` at, the same request is granted exactly if
// that's the one that it was told to wait for, or later. Asking too soon doesn't move that reading.
// If it was told never, no reading does.
pub fn waiting_guest_is_told_the_exact_reading(
  edit bucket: Bucket,
  least: u32,
  most: u32,
  now: u64,
  again: u64,
) -> Bool {
  claim result

  first = bucket.request(least, most, now)

  // The cap can't stop a wait from ending. Without this step, the proof takes a long search.
  prove if first is :wait_until(_) {
    least * bucket.ticks_per_second <= bucket.limits.burst * bucket.ticks_per_second
  }

  second = bucket.request(least, most, again)
  match first {
    :wait_until(reading) if again >= reading => second is :granted(_)
    :wait_until(_) | :never_granted => second
      == if again < now { :clock_went_backwards } else { first }
    :granted(_) | :invalid | :clock_went_backwards => true
  }
}

// **Interrupted guest.** Giving back the rest of a grant leaves the credit that a grant of only the
// `used` units would have. That's so if the work `stopped` at the grant's reading, or at a later
// one. Returns none if the request wasn't granted that many.
pub fn interrupted_guest_pays_exactly_what_it_used(
  bucket: Bucket,
  request: Request,
  used: u32,
  stopped: u64,
) -> Bool? {
  require request.reading <= stopped
  claim result != false

  var refunded = bucket, frugal = bucket
  :granted(units) = refunded.request(request.least, request.most, request.reading) else return none
  if used > units { return none }
  refund = refunded.give_back(units - used, stopped)

  if used > 0 and frugal.request(used, used, request.reading) != :granted(used) { return false }
  _ = frugal.set_limits(frugal.limits, stopped)  // This only lets the time pass.

  refunded.credit == frugal.credit
    and refunded.last_reading == frugal.last_reading
    and (stopped > request.reading or refund == :came_back(units - used))
}
