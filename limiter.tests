import ./helpers { full_bucket, limits_of, slow_clock_bucket }

// Makes calls at one reading until one isn't served, and returns how many were.
fn Bucket.drain(edit self, now: u64) -> Int {
  var served = 0
  while @decide(now) is :serve { served += 1 }
  served
}

// ---- Ordinary hypercalls, the refill and the cap ----

test "a new bucket serves its burst, and then throttles" {
  var bucket = slow_clock_bucket(rate: 1, burst: 3)
  expect bucket.available_calls() == 3
  expect bucket.drain(100) == 3
  expect bucket.decide(100) == :throttle and bucket.available_calls() == 0
}

test "a clock with no frequency is refused" {
  expect Bucket.new(limits_of(rate: 1, burst: 1), 0, 0) is none
}

test "unused credit carries over, but only up to the cap" {
  var bucket = slow_clock_bucket(rate: 10, burst: 5)
  expect bucket.decide(100) == :serve and bucket.decide(100) == :serve
  expect bucket.drain(101) == 4
  expect bucket.drain(u64.max_value()) == 5
}

test "fractions of a call add up, even across throttled calls" {
  var bucket = slow_clock_bucket(rate: 3, burst: 5), served_at = List<u64>()
  _ = bucket.drain(100)
  for now in u64(101)..=120 {
    if bucket.decide(now) is :serve { served_at.push(now) }
  }

  expect served_at == [104, 107, 110, 114, 117, 120]
}

// In ten seconds, these rates earn 30 and 190 calls.
test "a burst with no room for a leftover fraction costs a busy guest some of its rate" {
  var single = slow_clock_bucket(rate: 3, burst: 1)
  var coarse = slow_clock_bucket(rate: 19, burst: 2)
  var served = (0, 0)
  for now in u64(100)..=200 {
    served = (served.0 + single.drain(now), served.1 + coarse.drain(now))
  }

  expect served == (1 + 25, 2 + 150)
}

test "with a burst of 1, a guest that calls slightly too fast is served every other call" {
  var bucket = slow_clock_bucket(rate: 1, burst: 1)
  for call in u64(0)..20 {
    expect (bucket.decide(100 + 9 * call) is :serve) == (call % 2 == 0)
  }
}

// ---- Earlier readings, and which reading is the last one ----

test "an earlier reading is refused, and changes nothing" {
  var bucket = slow_clock_bucket(rate: 1, burst: 2)
  expect bucket.decide(99) == :clock_went_backwards
  expect bucket.decide(105) == :serve

  before = bucket
  expect bucket.decide(104) == :clock_went_backwards and bucket == before
  expect bucket.decide(105) == :serve
}

test "limits that come with an earlier reading are refused" {
  var bucket = slow_clock_bucket(rate: 1, burst: 9)
  before = bucket
  expect bucket.set_limits(limits_of(rate: 5, burst: 2), 99) == :clock_went_backwards
  expect bucket == before
}

test "a bad request changes nothing, and an earlier reading is reported first" {
  var bucket = full_bucket(rate: 100, burst: 50, now: 100)
  before = bucket
  expect bucket.request(0, 0, 200) == :invalid
  expect bucket.request(0, 5, 200) == :invalid
  expect bucket.request(6, 5, 200) == :invalid
  expect bucket.request(0, 0, 99) == :clock_went_backwards
  expect bucket.request(1, 1, 99) == :clock_went_backwards
  expect bucket == before
  expect bucket.request(1, 1, 150) == :granted(1) and bucket.available_calls() == 49
}

test "giving back at an earlier reading is refused, and at a later one counts as the last" {
  var bucket = full_bucket(rate: 100, burst: 50)
  expect bucket.request(30, 30, 100) == :granted(30)

  before = bucket
  expect bucket.give_back(10, 99) == :clock_went_backwards
  expect bucket == before and bucket.available_calls() == 20
  expect bucket.give_back(10, 110) == :came_back(10) and bucket.available_calls() == 31
  expect bucket.decide(109) == :clock_went_backwards
}

test "a throttled call's reading counts as the last one" {
  var bucket = slow_clock_bucket(rate: 1, burst: 1)
  expect bucket.decide(100) == :serve and bucket.decide(105) == :throttle
  expect bucket.decide(104) == :clock_went_backwards
}

test "more than the burst is never granted, but its reading counts as the last one" {
  var bucket = full_bucket(rate: 100, burst: 50)
  expect bucket.request(51, 51, 10) == :never_granted and bucket.available_calls() == 50
  expect bucket.decide(9) == :clock_went_backwards
}

test "giving back 0 units still counts as a reading" {
  var bucket = full_bucket(rate: 100, burst: 50)
  expect bucket.request(50, 50, 0) == :granted(50)
  expect bucket.give_back(0, 10) == :came_back(0) and bucket.available_calls() == 1
  expect bucket.decide(9) == :clock_went_backwards and bucket.decide(10) == :serve
}

test "each vCPU has its own last reading" {
  var first = full_bucket(rate: 100, burst: 50), second = full_bucket(rate: 100, burst: 50)
  expect first.drain(1000) == 50
  expect second.decide(10) == :serve and second.available_calls() == 49
  expect first.decide(10) == :clock_went_backwards
}

// ---- A rate or a burst of 0 ----

test "a rate of 0 never refills, and a burst of 0 never serves" {
  var one_off = slow_clock_bucket(rate: 0, burst: 2)
  var blocked = slow_clock_bucket(rate: 1000, burst: 0)
  expect one_off.drain(100) == 2 and one_off.drain(u64.max_value()) == 0
  expect blocked.drain(100) == 0 and blocked.drain(u64.max_value()) == 0
}

test "at a rate of 0, more than the credit is never granted" {
  var bucket = full_bucket(rate: 0, burst: 5)
  expect bucket.request(3, 3, 0) == :granted(3)
  expect bucket.request(3, 3, 0) == :never_granted
  expect bucket.request(1, 3, 0) == :granted(2)
}

test "units come back at a rate of 0, and pay for ordinary hypercalls" {
  var bucket = full_bucket(rate: 0, burst: 5)
  expect bucket.request(5, 5, 0) == :granted(5)
  expect bucket.give_back(2, 7) == :came_back(2)
  expect bucket.drain(7) == 2 and bucket.decide(7) == :throttle
}

test "a raised burst doesn't top up a fixed quota" {
  var bucket = full_bucket(rate: 0, burst: 5)
  expect bucket.drain(0) == 5
  expect bucket.set_limits(limits_of(rate: 0, burst: 100), 10) == :applied
  expect bucket.decide(1_000_000) == :throttle and bucket.available_calls() == 0
  expect bucket.set_limits(limits_of(rate: 100, burst: 100), 1_000_000) == :applied
  expect bucket.decide(1_000_009) == :throttle and bucket.decide(1_000_010) == :serve
}

test "a guest's pause starts again when a cap of 0 is lifted" {
  var bucket = slow_clock_bucket(rate: 1, burst: 5)
  expect bucket.set_limits(limits_of(rate: 1, burst: 0), 200) == :applied
  expect bucket.set_limits(limits_of(rate: 1, burst: 5), 300) == :applied
  expect bucket.decide(309) == :throttle and bucket.decide(310) == :serve
}

// ---- Changes of limits ----

test "lowering the cap drops the credit over it at once" {
  var bucket = slow_clock_bucket(rate: 1, burst: 9)
  expect bucket.set_limits(limits_of(rate: 1, burst: 2), 100) == :applied
  expect bucket.drain(100) == 2
}

test "a raised cap has to be earned, however long the vCPU was idle before" {
  var bucket = slow_clock_bucket(rate: 10, burst: 2)
  expect bucket.set_limits(limits_of(rate: 10, burst: 50), 9000) == :applied
  expect bucket.drain(9000) == 2 and bucket.drain(9999) == 50
}

test "a new rate only counts from when it was set" {
  var bucket = slow_clock_bucket(rate: 1, burst: 50)
  _ = bucket.drain(100)
  expect bucket.set_limits(limits_of(rate: 10, burst: 50), 120) == :applied
  expect bucket.drain(123) == 2 + 3
}

// ---- Requests and waits ----

test "work that can't be split is granted whole, or must wait" {
  var bucket = full_bucket(rate: 100, burst: 50)
  expect bucket.request(30, 30, 0) == :granted(30) and bucket.available_calls() == 20
  expect bucket.request(30, 30, 0) == :wait_until(100) and bucket.available_calls() == 20
  expect bucket.request(30, 30, 99) == :wait_until(100) and bucket.available_calls() == 29
  expect bucket.request(30, 30, 100) == :granted(30) and bucket.available_calls() == 0
}

test "a batch is granted in pieces, and leaves its fraction to ordinary hypercalls" {
  var bucket = full_bucket(rate: 100, burst: 50)
  expect bucket.request(8, 512, 0) == :granted(50)
  expect bucket.request(8, 462, 0) == :wait_until(80)
  expect bucket.request(8, 462, 125) == :granted(12)
  expect bucket.decide(129) == :throttle and bucket.decide(130) == :serve
}

test "a wait that ends between two ticks lasts until the later one" {
  var bucket = full_bucket(rate: 7, burst: 5, frequency: 3_000_000_000)
  expect bucket.request(5, 5, 0) == :granted(5)
  expect bucket.request(2, 2, 0) == :wait_until(857_142_858)
  expect bucket.request(2, 2, 857_142_857) == :wait_until(857_142_858)
  expect bucket.request(2, 2, 857_142_858) == :granted(2)
}

test "nothing is reserved for a waiting request" {
  var bucket = full_bucket(rate: 100, burst: 50)
  expect bucket.request(50, 50, 0) == :granted(50)
  expect bucket.request(50, 50, 0) == :wait_until(500)
  expect bucket.decide(250) == :serve
  expect bucket.request(50, 50, 500) == :wait_until(510)
  expect bucket.request(50, 50, 510) == :granted(50)
}

test "ordinary hypercalls at the guest's rate keep putting off a waiting request" {
  var bucket = full_bucket(rate: 100, burst: 50)
  expect bucket.request(50, 50, 0) == :granted(50)
  for now in u64(10)..=10_000 by 10 {
    expect bucket.decide(now) == :serve and bucket.request(50, 50, now) == :wait_until(now + 500)
  }
}

test "a change of limits during a wait changes the answer" {
  var bucket = full_bucket(rate: 100, burst: 50)
  expect bucket.request(50, 50, 0) == :granted(50)
  expect bucket.request(40, 40, 0) == :wait_until(400)
  expect bucket.set_limits(limits_of(rate: 1000, burst: 50), 100) == :applied
  expect bucket.request(40, 40, 100) == :wait_until(130)
  expect bucket.set_limits(limits_of(rate: 1000, burst: 39), 110) == :applied
  expect bucket.request(40, 40, 110) == :never_granted and bucket.available_calls() == 20
}

// ---- Giving back ----

test "the rest of a grant comes back when an entry fails, and can be spent at once" {
  var bucket = full_bucket(rate: 100, burst: 50)
  expect bucket.request(8, 512, 0) == :granted(50)
  expect bucket.give_back(47, 0) == :came_back(47) and bucket.available_calls() == 47
  expect bucket.request(8, 509, 0) == :granted(47)
}

test "the time that the work took earns as usual, and giving back keeps its fraction" {
  var bucket = full_bucket(rate: 100, burst: 50)
  expect bucket.request(40, 40, 0) == :granted(40)
  expect bucket.give_back(15, 25) == :came_back(15) and bucket.available_calls() == 27
  expect bucket.request(28, 28, 25) == :wait_until(30)
  expect bucket.request(28, 28, 30) == :granted(28) and bucket.available_calls() == 0
}

test "no more comes back than requests were granted" {
  var bucket = full_bucket(rate: 100, burst: 50)
  expect bucket.decide(0) == :serve and bucket.give_back(1, 0) == :came_back(0)
  expect bucket.request(10, 10, 0) == :granted(10) and bucket.drain(0) == 39
  expect bucket.give_back(6, 0) == :came_back(6)
  expect bucket.give_back(u32.max_value(), 0) == :came_back(4)
  expect bucket.give_back(6, 0) == :came_back(0) and bucket.available_calls() == 10
}

// ---- Giving back what would have spilled over the cap ----

test "units that don't fit under the cap are dropped, and the bucket ends exactly full" {
  (now, fitted) = each((u64(400), u32(10)), (u64(455), u32(5)), (u64.max_value(), u32(0)))
  var bucket = full_bucket(rate: 100, burst: 50)
  expect bucket.request(50, 50, 0) == :granted(50)
  expect bucket.give_back(10, now) == :came_back(fitted)
  expect bucket == full_bucket(rate: 100, burst: 50, frequency: 1000, now)
}

test "holding a grant while the bucket refills doesn't buy a second burst" {
  var bucket = full_bucket(rate: 100, burst: 50)
  expect bucket.request(50, 50, 0) == :granted(50)
  expect bucket.drain(300) == 30
  expect bucket.give_back(40, 300) == :came_back(20) and bucket.drain(300) == 20
}

test "a raised cap still has to be earned by a guest that holds a grant" {
  var bucket = full_bucket(rate: 100, burst: 50)
  expect bucket.request(50, 50, 0) == :granted(50)
  expect bucket.set_limits(limits_of(rate: 100, burst: 500), 400) == :applied
  expect bucket.give_back(30, 400) == :came_back(10) and bucket.available_calls() == 50
}

test "a cap that's lowered during the work limits what comes back, even once it's raised again" {
  burst = each(u32(0), 8)
  var bucket = full_bucket(rate: 100, burst: 50)
  expect bucket.request(50, 50, 0) == :granted(50)
  expect bucket.set_limits(limits_of(rate: 100, burst), 0) == :applied
  expect bucket.set_limits(limits_of(rate: 100, burst: 50), 0) == :applied
  expect bucket.give_back(30, 0) == :came_back(burst) and bucket.available_calls() == burst
}

test "giving back under a lowered cap fills the bucket, and loses its fraction" {
  var bucket = full_bucket(rate: 100, burst: 50)
  expect bucket.request(50, 50, 0) == :granted(50)
  expect bucket.set_limits(limits_of(rate: 100, burst: 5), 45) == :applied
  expect bucket.give_back(30, 45) == :came_back(1) and bucket.available_calls() == 5
  expect bucket.drain(45) == 5
  expect bucket.decide(54) == :throttle and bucket.decide(55) == :serve
}

// ---- A parked guest's rate ----

// `woken_at` is the last reading that the guest was told to wait for.
data ParkedRun { grants: Int, waits: Int, woken_at: u64 }

// For a second of a 3 GHz clock, a guest asks for 50 units, and is parked whenever it must wait. It
// uses `used` of each grant, and gives back the rest if there is any.
fn run_parked_guest(used: u32) -> ParkedRun {
  second: u64 = 3_000_000_000
  var bucket = full_bucket(rate: 1000, burst: 200, frequency: second)
  var now: u64 = 0, grants = 0, waits = 0
  while now <= second {
    answer = bucket.request(50, 50, now)
    if answer is :wait_until(reading) {
      (now, waits) = (reading, waits + 1)
    } else {
      expect answer == :granted(50)
      if used < 50 {
        expect bucket.give_back(50 - used, now) == :came_back(50 - used)
      }

      grants += 1
    }
  }

  ParkedRun { grants, waits, woken_at: now }
}

test "a guest that's parked until each reading it's given gets its burst and its whole rate" {
  expect run_parked_guest(used: 50) == ParkedRun { grants: 24, waits: 21, woken_at: 3_150_000_000 }
}

test "a guest that's preempted after 20 of each 50 units gets its whole rate" {
  expect run_parked_guest(used: 20) == ParkedRun { grants: 58, waits: 51, woken_at: 3_030_000_000 }
}

// ---- A cleared bucket ----

// What a vCPU struct of all zero bytes holds.
fn cleared_bucket() -> Bucket {
  Bucket { limits: limits_of(rate: 0, burst: 0), ticks_per_second: 0, last_reading: 0, credit: 0 }
}

test "a cleared bucket serves nothing, even once it's given limits" {
  var bucket = cleared_bucket()
  expect bucket.decide(0) == :throttle and bucket.available_calls() == 0
  expect bucket.set_limits(limits_of(rate: 5, burst: 5), 10) == :applied
  expect bucket.decide(9000) == :throttle and bucket.available_calls() == 0
}

test "a cleared bucket never grants, even once it's given limits" {
  var bucket = cleared_bucket()
  expect bucket.request(1, 1, 0) == :never_granted
  expect bucket.set_limits(limits_of(rate: 100, burst: 50), 0) == :applied
  expect bucket.request(1, 1, 1000) == :never_granted
}

test "nothing comes back to a cleared bucket, even once it's given limits" {
  var bucket = cleared_bucket()
  expect bucket.give_back(5, 0) == :came_back(0)
  expect bucket.set_limits(limits_of(rate: 100, burst: 50), 0) == :applied
  expect bucket.give_back(5, 1000) == :came_back(0) and bucket.decide(1000) == :throttle
}

// ---- The largest numbers ----

test "the largest limits, frequency and gap don't overflow" {
  most = u32.max_value()
  var bucket = full_bucket(rate: most, burst: most, frequency: u64.max_value())
  expect bucket.decide(0) == :serve and bucket.decide(0) == :serve
  expect bucket.available_calls() == most - 2
  expect bucket.decide(u64.max_value()) == :serve
  expect bucket.available_calls() == most - 1
}

test "a wait can end at the largest reading, but not after it" {
  (most, end) = (u32.max_value(), u64.max_value())
  var bucket = full_bucket(rate: most, burst: most, frequency: end)
  var later = full_bucket(rate: most, burst: most, frequency: end, now: 1)
  expect bucket.request(most, most, 0) == :granted(most)
  expect bucket.request(most, most, 0) == :wait_until(end)
  expect bucket.request(most, most, end) == :granted(most)
  expect later.request(most, most, 1) == :granted(most)
  expect later.request(most, most, 1) == :never_granted
}

test "giving back the largest numbers doesn't overflow" {
  most = u32.max_value()
  var bucket = full_bucket(rate: most, burst: most, frequency: u64.max_value())
  expect bucket.request(most, most, 0) == :granted(most)
  expect bucket.give_back(most - 1, 0) == :came_back(most - 1)
  expect bucket.request(most, most, 0) == :wait_until(4_294_967_297)
}

// ---- Every rule together, against a model ----

// The numbers are small, so that buckets often run dry and fill up.
type Few = u8 where it <= 6
type Gap = Int where -3 <= it <= 12
type Step = call(Gap) | request(Gap, Few, Few) | give_back(Gap, Few) | configure(Gap, Few, Few)

// A bucket as the spec words it. It lives through every tick, and keeps whole calls apart from its
// progress toward the next one.
type Model {
  rate: Int,
  burst: Int,
  frequency: Int,
  clock: Int,
  calls: Int,
  progress: Int = 0,
  // The calls and progress that it would have if no request had been charged. Giving back can't
  // leave it with more.
  uncharged: (Int, Int),
}

// Returns calls and progress with each whole call carried, and whatever is over the cap dropped.
fn Model.settled(self, calls: Int, progress: Int) -> (Int, Int) {
  min((calls + progress / @frequency, progress % @frequency), (@burst, 0))
}

fn Model.earn(edit self, progress: Int) {
  (@calls, @progress) = @settled(@calls, @progress + progress)
  @uncharged = @settled(@uncharged.0, @uncharged.1 + progress)
}

fn Model.tick(edit self) {
  @clock += 1
  @earn(@rate)
}

fn Model.call(edit self, now: Int) -> Verdict {
  if now < @clock { return :clock_went_backwards }
  while @clock < now { @tick() }
  if @calls == 0 { return :throttle }
  @calls -= 1
  @uncharged.0 -= 1
  :serve
}

fn Model.request(edit self, now: Int, least: Int, most: Int) -> Answer {
  if now < @clock { return :clock_went_backwards }
  if least == 0 or least > most { return :invalid }
  while @clock < now { @tick() }

  if @calls >= least {
    units = min(most, @calls)
    @calls -= units
    return :granted(u32(units))
  }

  // It lives through the wait, and gives up when a tick no longer adds anything.
  var waiting = copy self
  while waiting.calls < least {
    before = (waiting.calls, waiting.progress)
    waiting.tick()
    if (waiting.calls, waiting.progress) == before { return :never_granted }
  }

  :wait_until(u64(waiting.clock))
}

fn Model.give_back(edit self, now: Int, unused: Int) -> Refund {
  if now < @clock { return :clock_went_backwards }
  while @clock < now { @tick() }

  before = @calls
  (@calls, @progress) = min((@calls + unused, @progress), @uncharged)
  :came_back(u32(@calls - before))
}

fn Model.configure(edit self, now: Int, rate: Int, burst: Int) -> LimitsChange {
  if now < @clock { return :clock_went_backwards }
  while @clock < now { @tick() }
  (@rate, @burst) = (rate, burst)
  @earn(0)  // This drops what's over a lowered cap.
  :applied
}

test "a bucket agrees with a model that ticks" (
  first_rate: Few,
  first_burst: Few,
  slowness: Few,
  steps: List<Step>,
) {
  frequency = 1 + 4 * slowness
  var bucket = full_bucket(first_rate, first_burst, frequency, now: 100)
  var model = Model {
    rate: first_rate,
    burst: first_burst,
    frequency,
    clock: 100,
    calls: first_burst,
    uncharged: (first_burst, 0),
  }

  for step in steps {
    match step {
      :call(gap) => {
        now = model.clock + gap
        expect bucket.decide(u64(now)) == model.call(now)
      }
      :request(gap, least, most) => {
        now = model.clock + gap
        expect bucket.request(least, most, u64(now)) == model.request(now, least, most)
      }
      :give_back(gap, unused) => {
        now = model.clock + gap
        expect bucket.give_back(unused, u64(now)) == model.give_back(now, unused)
      }
      :configure(gap, rate, burst) => {
        now = model.clock + gap
        change = bucket.set_limits(limits_of(rate, burst), u64(now))
        expect change == model.configure(now, rate, burst)
      }
    }

    expect bucket.available_calls() == model.calls
  }
}
