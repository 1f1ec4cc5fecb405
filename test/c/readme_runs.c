// Runs README.md's C example as a hypervisor would, with drawn batches, limits and readings. It
// checks that nothing the example is asked for is lost, and that every batch can finish.
// test/release/check_example.sh copies the example to example.c.

#include "example.c"
#include "random.h"
#include <assert.h>
#include <string.h>

static struct vcpu guest;
static uint32_t entries_left;
static enum { running, parked_with_timer, parked_without_timer, failed } state;
static uint64_t timer;
static unsigned clock_faults;

// This is charged for just what the example says it has done, so the guest's bucket has to match.
static limiter_Bucket twin;
static uint64_t last_reading;
static uint32_t burst;
static bool is_cleared;

#define UNUSED __attribute__((unused))
void report_clock_fault(UNUSED struct vcpu *vcpu) { clock_faults++; }
void fail_hypercall(UNUSED struct vcpu *vcpu) { state = failed; }
void wake(UNUSED struct vcpu *vcpu) { if (state != failed) state = running; }
void park(UNUSED struct vcpu *vcpu) { state = parked_without_timer; }
void park_until(UNUSED struct vcpu *vcpu, uint64_t reading) {
  state = parked_with_timer, timer = reading;
}

// Returns a number of up to `bits` bits, and half the time one that's near the size of a piece.
static uint64_t random_often_small(unsigned bits) {
  return random_bits() % 2 == 0 ? random_bits() % 100 : random_any_size(bits);
}

static uint64_t at_least(uint64_t low, uint64_t number) { return number < low ? low : number; }

// A rate or a burst of 0 pauses a batch, so each is 0 at least one time in eight.
static limiter_Limits random_limits_often_paused(void) {
  limiter_Limits limits;
  limits.calls_per_second = random_bits() % 8 == 0 ? 0 : random_often_small(32);
  limits.burst = random_bits() % 8 == 0 ? 0 : random_often_small(32);
  return limits;
}

// One in four is early, by a tick or by much more, and a few are at the end of the clock.
static uint64_t random_reading(void) {
  if (random_bits() % 200 == 0) return UINT64_MAX - random_often_small(40);
  switch (random_bits() % 8) {
    case 0: return last_reading - (last_reading > 0);
    case 1: return last_reading - random_often_small(40) % at_least(1, last_reading);
    case 2: return last_reading;
    default: return last_reading + random_often_small(40);
  }
}

// Checks a call that the example has had at `now`, and returns whether it should have been done.
static bool check_reading(uint64_t now) {
  bool is_early = now < last_reading;
  assert(clock_faults == is_early);
  assert(memcmp(&guest.bucket, &twin, sizeof twin) == 0);
  clock_faults = 0;
  if (!is_early) last_reading = now;
  return !is_early;
}

static void make_hypercall(uint64_t now) {
  assert(may_serve(&guest, now) == (limiter_Bucket_decide(&twin, now) == limiter_Verdict_serve));
  check_reading(now);
}

static bool try_change(limiter_Limits limits, uint64_t now) {
  bool is_done = change_limits(&guest, limits, now);
  if (is_done) limiter_Bucket_set_limits(&twin, &limits, now), burst = limits.burst;
  assert(is_done == check_reading(now));
  assert(!is_done || state == running);
  return is_done;
}

static bool try_giving_back(uint32_t granted, uint32_t tried, uint64_t now) {
  bool is_done = work_stopped(&guest, granted, tried, now);
  if (is_done) limiter_Bucket_give_back(&twin, granted - tried, now);
  assert(is_done == check_reading(now));
  return is_done;
}

// Has the batch ask at `now`, and returns what it's granted.
static uint32_t ask(uint64_t now) {
  state = running;
  uint32_t granted = entries_to_do(&guest, entries_left, now);

  // It either has work to do, or has something to resume it.
  assert(state != failed);
  assert((granted > 0) == (state == running));
  assert(state != parked_with_timer || timer > now);

  // Its smallest piece is the largest, up to 50, that the batch has and the bucket can hold.
  uint32_t piece = 50;
  while (piece > entries_left || piece > at_least(1, burst)) piece--;
  limiter_Answer answer = limiter_Bucket_request(&twin, piece, entries_left, now);
  assert(granted == (answer.kind == limiter_Answer_granted ? answer.granted : 0));
  if (answer.kind == limiter_Answer_wait_until) {
    assert(state == parked_with_timer && timer == answer.wait_until);
  }

  // It only goes without a timer if no reading would do.
  assert((state == parked_without_timer) == (answer.kind == limiter_Answer_never_granted));

  // A refused batch asks again as soon as its reading could be accepted.
  if (!check_reading(now)) assert(state == parked_with_timer && timer <= last_reading);
  return granted;
}

// The work may stop early, and the limits may change while it runs.
static void work(uint32_t granted) {
  uint32_t tried = random_bits() % 2 == 0 ? granted : random_bits() % granted;
  if (random_bits() % 4 == 0) try_change(random_limits_often_paused(), random_reading());
  while (!try_giving_back(granted, tried, random_reading())) {}
  entries_left -= tried;
}

static void start(uint64_t ticks_per_second, uint64_t now) {
  assert(start_vcpu(&guest, ticks_per_second, now) && state == running);
  twin = guest.bucket, last_reading = now, is_cleared = false;
  burst = limiter_Bucket_available_calls(&twin);
}

// The batch does all that's left. Its timers are enough, unless it has none. Then it takes one
// change to the slowest limits that aren't a pause, and a new bucket if its own can't use them.
static void finish(uint64_t ticks_per_second) {
  bool was_resumed = false;
  while (entries_left > 0) {
    if (state == parked_without_timer) {
      assert(!was_resumed);
      was_resumed = true;
      if (is_cleared || last_reading > INT64_MAX) start(ticks_per_second, 0);
      assert(try_change((limiter_Limits){.calls_per_second = 1, .burst = 1}, last_reading));
    }
    entries_left -= ask(state == parked_with_timer ? at_least(last_reading, timer) : last_reading);
  }
}

int main(void) {
  for (int run = 0; run < 20000; run++) {
    uint64_t ticks_per_second = at_least(1, random_often_small(32));
    start(ticks_per_second, random_often_small(40));

    // A vCPU's batch may also come before it has a bucket.
    if (run % 10 == 0) {
      memset(&guest, 0, sizeof guest);
      twin = guest.bucket, last_reading = burst = 0, is_cleared = true;
    }

    for (int step = 0; step < 50; step++) {
      if (entries_left == 0) entries_left = at_least(1, random_often_small(10));
      uint64_t now = random_reading();
      switch (random_bits() % 8) {
        case 0: try_change(random_limits_often_paused(), now); break;
        case 1: make_hypercall(now); break;
        case 2: if (random_bits() % 4 == 0) start(ticks_per_second, now); break;
        default: {
          uint32_t granted = ask(state == parked_with_timer && random_bits() % 2 ? timer : now);
          if (granted > 0) work(granted);
        }
      }
    }

    finish(ticks_per_second);
  }
  return 0;
}
