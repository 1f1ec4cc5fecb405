// Rations a hypervisor's hypercalls, with a token bucket for each vCPU. The hypervisor keeps the
// buckets and reads the clock, and calls `decide` before it serves each hypercall, or `request` for
// one that costs more. It calls `give_back` for the part of a grant that wasn't used.

import ./refill { Credit }

// A panic would take the hypervisor down, so bad input is always answered with a value.
must not panic

// What an operator sets for one vCPU.
pub data Limits {
  // How fast credit comes back. At 0, it never does.
  calls_per_second: u32,
  // The cap on credit, which is the most calls that can be served at one reading. At 0, none is.
  burst: u32,
}

pub type Verdict =
  // Serve the hypercall. It has been paid for.
  | serve
  // The vCPU hasn't the credit for a whole call. Nothing was charged.
  | throttle
  // The reading was earlier than this bucket's last one. Nothing has changed.
  | clock_went_backwards

// The answer to a request. A unit is what an ordinary hypercall costs.
pub type Answer =
  // Do this many units of work. They have been paid for.
  | granted(u32)
  // Ask again at this reading, the earliest at which the request would be granted. Nothing was
  // charged, and nothing is reserved.
  | wait_until(u64)
  // No reading would do, under these limits. Nothing was charged.
  | never_granted
  // The least was 0, or above the most. Nothing has changed.
  | invalid
  // The reading was earlier than this bucket's last one. Nothing has changed.
  | clock_went_backwards

// The answer to giving back the unused part of a grant.
pub type Refund =
  // This many more whole units can now be spent, on top of what the time has earned.
  | came_back(u32)
  // The reading was earlier than this bucket's last one. Nothing has changed.
  | clock_went_backwards

pub type LimitsChange =
  | applied
  // The reading was earlier than this bucket's last one. The old limits still hold.
  | clock_went_backwards

// One vCPU's allowance. It owns no memory, so it can live in the hypervisor's own vCPU struct.
// Only one thread may use a bucket at a time, but buckets share nothing with each other.
// A bucket of all zero bytes, as in a cleared struct, serves nothing until `new` replaces it.
pub type Bucket {
  pub readonly limits: Limits,
  // This is only 0 in a cleared bucket. See `is_cleared`.
  pub readonly ticks_per_second: u64,
  pub readonly last_reading: u64,
  // A call costs `ticks_per_second` of this, and a tick earns `calls_per_second`. So the rate is
  // exact on any clock, with no division, and no fraction of a call is rounded away.
  pub readonly credit: Credit,
  // The credit that can still be given back. It's what requests were charged, less what has come
  // back, and less what would have spilled over the cap if it had stayed in the bucket. Without
  // that, a guest could hold a grant while its bucket refilled, and then spend both at once.
  pub readonly returnable: Credit = 0,
}
  // **Cap.** Credit never exceeds the configured burst.
  claim @credit <= @limits.burst * @ticks_per_second

  // **Cap.** Nor would it if everything that can be given back were.
  claim @credit + @returnable <= @limits.burst * @ticks_per_second

// Each method that edits a bucket repeats one Clock claim, since the C header would list a
// `claim every method` as not proved. A check in test/release/ sees that no export omits it.

// Returns a full bucket as of the reading `now`, or none if `ticks_per_second`, which is the host
// clock's frequency, is 0.
export fn Bucket.new(limits: Limits, ticks_per_second: u64, now: u64) -> Bucket? {
  claim never allocates
  claim (result is none) == (ticks_per_second == 0)

  claim if result is some(bucket) {
    bucket.limits == limits
      and bucket.ticks_per_second == ticks_per_second
      and bucket.last_reading == now
      and bucket.available_calls() == limits.burst
      and bucket.returnable == 0
  }

  if ticks_per_second == 0 { return none }
  Bucket { limits, ticks_per_second, last_reading: now, credit: cap(limits, ticks_per_second) }
}

// Decides a hypercall that arrives at the clock reading `now`, and charges for it if it's served.
export fn Bucket.decide(edit self, now: u64) -> Verdict {
  claim never allocates
  claim never frees
  claim terminates
  claim @limits == old @limits

  // **Clock.** It never takes the bucket back in time, or changes what a tick is worth.
  claim @last_reading >= old @last_reading and @ticks_per_second == old @ticks_per_second

  // **Clock.** An earlier reading is refused and changes nothing, and no other is refused.
  claim (result is :clock_went_backwards) == (now < old @last_reading)
  claim if now < old @last_reading { identical(self, old self) } else { @last_reading == now }

  // **Refill.** A call is served exactly when ticking up to now would have left enough to pay.
  claim if now >= old @last_reading {
    (result is :serve) == (not @is_cleared() and @ticks_per_second <= (old self).ticked_credit(now))
      and @credit
        == (old self).ticked_credit(now) - if result is :serve { @ticks_per_second } else { 0 }
  }

  // **Refund.** What an ordinary hypercall is charged can't be given back.
  claim if now >= old @last_reading { @returnable == (old self).returnable_at(now) }

  // **Blocked.** Nothing is served on a burst of 0, or from a cleared bucket.
  claim if @limits.burst == 0 or @is_cleared() { result is not :serve }

  if now < @last_reading { return :clock_went_backwards }
  @advance_to(now)

  // A cleared bucket has no credit, but its calls would be free.
  if @credit < @ticks_per_second or @is_cleared() { return :throttle }
  @credit -= @ticks_per_second
  :serve
}

// Decides a request for `least` to `most` units that arrives at the clock reading `now`, and
// charges for what's granted. The two are equal for work that can't be split.
export fn Bucket.request(edit self, least: u32, most: u32, now: u64) -> Answer {
  claim never allocates
  claim never frees
  claim terminates
  claim @limits == old @limits

  // **Clock.** It never takes the bucket back in time, or changes what a tick is worth.
  claim @last_reading >= old @last_reading and @ticks_per_second == old @ticks_per_second

  // **Clock.** An earlier reading is refused, and no other is.
  claim (result is :clock_went_backwards) == (now < old @last_reading)
  claim (result is :invalid) == (now >= old @last_reading and not (0 < least <= most))

  // A refused or invalid request changes nothing, and any other's reading counts as the last one.
  claim if result is :clock_went_backwards | :invalid {
    identical(self, old self)
  } else {
    @last_reading == now
  }

  // **Refill.** It's granted exactly when ticking up to now would have left enough for the least.
  claim if now >= old @last_reading and 0 < least <= most {
    (result is :granted(_))
      == (not @is_cleared() and least * @ticks_per_second <= (old self).ticked_credit(now))
  }

  // **Charge.** A grant is as large as the request and the credit allow, and nothing else costs.
  claim if result is :granted(units) {
    least <= units
      and units == min(most, (old self).ticked_credit(now) / @ticks_per_second)
      and @credit == (old self).ticked_credit(now) - units * @ticks_per_second
  }

  claim if result is :wait_until(_) | :never_granted { @credit == (old self).ticked_credit(now) }

  // **Refund.** All of a grant can be given back.
  claim if result is not :clock_went_backwards | :invalid {
    @returnable
      == (old self).returnable_at(now)
        + if result is :granted(units) { units * @ticks_per_second } else { 0 }
  }

  // **Blocked.** It's no use waiting for more than the burst, or on a cleared bucket.
  claim if least > @limits.burst or @is_cleared() { result is not :granted(_) | :wait_until(_) }

  if now < @last_reading { return :clock_went_backwards }
  if least == 0 or least > most { return :invalid }
  @advance_to(now)

  units = min(most, @available_calls())
  if units < least {
    reading = @first_reading_with(least) else return :never_granted
    return :wait_until(reading)
  }

  charge = i128(units) * @ticks_per_second
  @credit -= charge
  @returnable += charge
  :granted(units)
}

// Gives back the `unused` units of a grant, at the clock reading `now`. Call it once the work has
// stopped, and before the next request. Fewer come back if they'd have spilled over the cap since
// the grant, or if they were never granted.
export fn Bucket.give_back(edit self, unused: u32, now: u64) -> Refund {
  claim never allocates
  claim never frees
  claim terminates
  claim @limits == old @limits

  // **Clock.** It never takes the bucket back in time, or changes what a tick is worth.
  claim @last_reading >= old @last_reading and @ticks_per_second == old @ticks_per_second

  // **Clock.** An earlier reading is refused and changes nothing, and no other is refused.
  claim (result is :clock_went_backwards) == (now < old @last_reading)
  claim if now < old @last_reading { identical(self, old self) } else { @last_reading == now }

  // **Refund.** Time earns as usual, and all that can come back does, but only once.
  claim if now >= old @last_reading {
    (ticked, returnable) = ((old self).ticked_credit(now), (old self).returnable_at(now))
    @credit == ticked + min(unused * @ticks_per_second, returnable)
      and @credit + @returnable == ticked + returnable
  }

  // **Refund.** The answer is the rise in whole units, which is never more than was given back.
  // A cleared bucket has no cost of a unit to divide by, and nothing comes back to it.
  claim if result is :came_back(units) {
    units <= unused
      and if @is_cleared() {
        units == 0
      } else {
        @available_calls() == (old self).ticked_credit(now) / @ticks_per_second + units
      }
  }

  if now < @last_reading { return :clock_went_backwards }
  @advance_to(now)

  before = @available_calls()
  refund = min(i128(unused) * @ticks_per_second, @returnable)
  @returnable -= refund
  @credit += refund
  :came_back(@available_calls() - before)
}

// Changes the limits from the reading `now` on. The time before that is credited under the old
// ones, and any credit over the new cap is dropped.
export fn Bucket.set_limits(edit self, limits: Limits, now: u64) -> LimitsChange {
  claim never allocates

  // **Clock.** It never takes the bucket back in time, or changes what a tick is worth.
  claim @last_reading >= old @last_reading and @ticks_per_second == old @ticks_per_second

  // **Clock.** An earlier reading is refused and changes nothing, and no other is refused.
  claim (result is :clock_went_backwards) == (now < old @last_reading)
  claim if now < old @last_reading { identical(self, old self) } else { @last_reading == now }

  // New limits never hand out credit, and only take what's over their cap.
  claim if now >= old @last_reading {
    @limits == limits
      and @credit == min((old self).ticked_credit(now), limits.burst * @ticks_per_second)
  }

  // **Refund.** A lowered cap drops what could have been given back over it, and a raised one
  // doesn't restore any.
  claim if now >= old @last_reading {
    @returnable == min((old self).returnable_at(now), limits.burst * @ticks_per_second - @credit)
  }

  if now < @last_reading { return :clock_went_backwards }
  @advance_to(now)

  full = cap(limits, @ticks_per_second)
  @credit = min(@credit, full)
  @returnable = min(@returnable, full - @credit)
  @limits = limits
  :applied
}

// Returns how many whole calls the bucket could pay for, as of its last reading.
export fn Bucket.available_calls(self) -> u32 {
  claim never allocates
  claim result == if @is_cleared() { 0 } else { @credit / @ticks_per_second }
  claim result <= @limits.burst

  // A cleared bucket has no cost of a call to divide by.
  if @is_cleared() { return 0 }
  u32(@credit / @ticks_per_second)
}

// Whether the bucket began as all zero bytes, and so wasn't made by `new`. It stays cleared
// whatever limits it's given. A call costs `ticks_per_second` of credit, which is 0 in such a
// bucket, so code that compares with that cost, or divides by it, has to ask this too.
fn Bucket.is_cleared(self) -> Bool {
  // Other claims use this function, so a slip in it mustn't change what they say.
  claim result == (@ticks_per_second == 0)

  @ticks_per_second == 0
}

fn Bucket.advance_to(edit self, now: u64) {
  proved require now >= @last_reading
  claim @last_reading >= old @last_reading and @ticks_per_second == old @ticks_per_second

  full = cap(@limits, @ticks_per_second)
  @credit = refill.in_one_step(@credit, @limits.calls_per_second, full, now - @last_reading)
  @last_reading = now

  // The test is only for speed. It spares a vCPU that makes no requests a nanosecond on each call.
  if @returnable > 0 { @returnable = min(@returnable, full - @credit) }
}

// Returns the earliest reading at which the bucket, left alone, holds `units`, if there is one.
// A guest chooses `units`, so this mustn't loop over them, or over the wait.
fn Bucket.first_reading_with(self, units: u32) -> u64? {
  proved require units > @available_calls()

  rate = @limits.calls_per_second

  // A cleared bucket's units would be free, so it would be told to ask again at once, for ever.
  if units > @limits.burst or rate == 0 or @is_cleared() { return none }

  shortfall = i128(units) * @ticks_per_second - @credit
  ticks = (shortfall + rate - 1) / rate  // Rounded up, since a tick earns all at once.
  u64.of(@last_reading + ticks)
}

fn cap(limits: Limits, ticks_per_second: u64) -> Credit { i128(limits.burst) * ticks_per_second }

// The credit that the bucket would have at `now`, if it were refilled one tick at a time.
spec fn Bucket.ticked_credit(self, now: u64) -> Int {
  require now >= @last_reading

  full = @limits.burst * @ticks_per_second
  refill.tick_by_tick(@credit, @limits.calls_per_second, full, now - @last_reading)
}

// What could be given back at `now`, once the refill has taken up room under the cap.
spec fn Bucket.returnable_at(self, now: u64) -> Int {
  require now >= @last_reading

  min(@returnable, @limits.burst * @ticks_per_second - @ticked_credit(now))
}
