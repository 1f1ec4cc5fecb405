// A full bucket at reading 100, on a clock that ticks ten times a second.
fn bucket_of(calls_per_second: u32, burst: u32) -> Bucket {
  Bucket.new(Limits { calls_per_second, burst }, 10, 100) else panic("the clock ticks")
}

// Makes calls at one reading until one isn't served, and returns how many were.
fn Bucket.drain(edit self, now: u64) -> Int {
  var served = 0
  while @decide(now) is :serve { served += 1 }
  served
}

test "a new bucket serves its burst, and then throttles" {
  var bucket = bucket_of(1, 3)
  expect bucket.available_calls() == 3
  expect bucket.drain(100) == 3
  expect bucket.decide(100) == :throttle and bucket.available_calls() == 0
}

test "a clock with no frequency is refused" {
  expect Bucket.new(Limits { calls_per_second: 1, burst: 1 }, 0, 0) is none
}

test "a cleared bucket serves nothing, even once it's given limits" {
  limits = Limits { calls_per_second: 0, burst: 0 }
  var bucket = Bucket { limits, ticks_per_second: 0, last_reading: 0, credit: 0 }
  expect bucket.decide(0) == :throttle and bucket.available_calls() == 0
  expect bucket.set_limits(Limits { calls_per_second: 5, burst: 5 }, 10) == :applied
  expect bucket.decide(9000) == :throttle and bucket.available_calls() == 0
}

test "fractions of a call add up, even across throttled calls" {
  var bucket = bucket_of(3, 5), served_at = List<u64>()
  _ = bucket.drain(100)
  for now in u64(101)..=120 {
    if bucket.decide(now) is :serve { served_at.push(now) }
  }

  expect served_at == [104, 107, 110, 114, 117, 120]
}

// In ten seconds, these rates earn 30 and 190 calls.
test "a burst with no room for a leftover fraction costs a busy guest some of its rate" {
  var single = bucket_of(3, 1), coarse = bucket_of(19, 2), served = (0, 0)
  for now in u64(100)..=200 {
    served = (served.0 + single.drain(now), served.1 + coarse.drain(now))
  }

  expect served == (1 + 25, 2 + 150)
}

test "with a burst of 1, a guest that calls slightly too fast is served every other call" {
  var bucket = bucket_of(1, 1)
  for call in u64(0)..20 {
    expect (bucket.decide(100 + 9 * call) is :serve) == (call % 2 == 0)
  }
}

test "unused credit carries over, but only up to the cap" {
  var bucket = bucket_of(10, 5)
  expect bucket.decide(100) == :serve and bucket.decide(100) == :serve
  expect bucket.drain(101) == 4
  expect bucket.drain(u64.max_value()) == 5
}

test "an earlier reading is refused, and changes nothing" {
  var bucket = bucket_of(1, 2)
  expect bucket.decide(99) == :clock_went_backwards
  expect bucket.decide(105) == :serve

  before = bucket
  expect bucket.decide(104) == :clock_went_backwards and bucket == before
  expect bucket.decide(105) == :serve
}

test "a throttled call's reading counts as the last one" {
  var bucket = bucket_of(1, 1)
  expect bucket.decide(100) == :serve and bucket.decide(105) == :throttle
  expect bucket.decide(104) == :clock_went_backwards
}

test "a rate of 0 never refills, and a burst of 0 never serves" {
  var one_off = bucket_of(0, 2), blocked = bucket_of(1000, 0)
  expect one_off.drain(100) == 2 and one_off.drain(u64.max_value()) == 0
  expect blocked.drain(100) == 0 and blocked.drain(u64.max_value()) == 0
}

test "the largest limits, frequency and gap don't overflow" {
  most = u32.max_value()
  limits = Limits { calls_per_second: most, burst: most }
  var bucket = Bucket.new(limits, u64.max_value(), 0) else panic("the clock ticks")
  expect bucket.decide(0) == :serve and bucket.decide(0) == :serve
  expect bucket.available_calls() == most - 2
  expect bucket.decide(u64.max_value()) == :serve
  expect bucket.available_calls() == most - 1
}

test "lowering the cap drops the credit over it at once" {
  var bucket = bucket_of(1, 9)
  expect bucket.set_limits(Limits { calls_per_second: 1, burst: 2 }, 100) == :applied
  expect bucket.drain(100) == 2
}

test "a raised cap has to be earned, however long the vCPU was idle before" {
  var bucket = bucket_of(10, 2)
  expect bucket.set_limits(Limits { calls_per_second: 10, burst: 50 }, 9000) == :applied
  expect bucket.drain(9000) == 2 and bucket.drain(9999) == 50
}

test "a new rate only counts from when it was set" {
  var bucket = bucket_of(1, 50)
  _ = bucket.drain(100)
  expect bucket.set_limits(Limits { calls_per_second: 10, burst: 50 }, 120) == :applied
  expect bucket.drain(123) == 2 + 3
}

test "a guest's pause starts again when a cap of 0 is lifted" {
  var bucket = bucket_of(1, 5)
  expect bucket.set_limits(Limits { calls_per_second: 1, burst: 0 }, 200) == :applied
  expect bucket.set_limits(Limits { calls_per_second: 1, burst: 5 }, 300) == :applied
  expect bucket.decide(309) == :throttle and bucket.decide(310) == :serve
}

test "limits that come with an earlier reading are refused" {
  var bucket = bucket_of(1, 9)
  before = bucket
  expect bucket.set_limits(Limits { calls_per_second: 5, burst: 2 }, 99) == :clock_went_backwards
  expect bucket == before
}

// The numbers are small, so that buckets often run dry and fill up.
type Few = u8 where it <= 6
type Gap = Int where -3 <= it <= 12
type Step = call(Gap) | configure(Gap, Few, Few)

// A bucket as the spec words it. It lives through every tick, and keeps whole calls apart from its
// progress toward the next one.
type Model { rate: Int, burst: Int, frequency: Int, clock: Int, calls: Int, progress: Int = 0 }

fn Model.spill(edit self) {
  if @calls >= @burst { (@calls, @progress) = (@burst, 0) }
}

fn Model.tick(edit self) {
  @clock += 1
  @progress += @rate
  while @progress >= @frequency { (@calls, @progress) = (@calls + 1, @progress - @frequency) }
  @spill()
}

fn Model.call(edit self, now: Int) -> Verdict {
  if now < @clock { return :clock_went_backwards }
  while @clock < now { @tick() }
  if @calls == 0 { return :throttle }
  @calls -= 1
  :serve
}

fn Model.configure(edit self, now: Int, rate: Int, burst: Int) -> LimitsChange {
  if now < @clock { return :clock_went_backwards }
  while @clock < now { @tick() }
  (@rate, @burst) = (rate, burst)
  @spill()
  :applied
}

test "a bucket agrees with a model that ticks" (
  first_rate: Few,
  first_burst: Few,
  slowness: Few,
  steps: List<Step>,
) {
  frequency = 1 + 4 * slowness
  limits = Limits { calls_per_second: first_rate, burst: first_burst }
  var bucket = Bucket.new(limits, frequency, 100) else panic("the clock ticks")
  var model = Model {
    rate: first_rate,
    burst: first_burst,
    frequency,
    clock: 100,
    calls: first_burst,
  }

  for step in steps {
    match step {
      :call(gap) => {
        now = model.clock + gap
        expect bucket.decide(u64(now)) == model.call(now)
      }
      :configure(gap, rate, burst) => {
        now = model.clock + gap
        change = bucket.set_limits(Limits { calls_per_second: rate, burst }, u64(now))
        expect change == model.configure(now, rate, burst)
      }
    }

    expect bucket.available_calls() == model.calls
  }
}
