// Tests README.md's C example, which test/release/check_example.sh copies to example.c. Each test
// starts from a new vCPU, and says with `saw` all that the example has asked of the hypervisor.

#include "example.c"
#include <assert.h>

// On a 3 GHz clock.
#define SECOND UINT64_C(3000000000)
#define MILLISECOND (SECOND / 1000)

// What the example has asked of the hypervisor since the last `saw`.
static struct seen {
  unsigned clock_faults, timed_parks, untimed_parks, wakes, failures;
  uint64_t timer;  // The reading of the last timed park.
} seen;

#define UNUSED __attribute__((unused))
void report_clock_fault(UNUSED struct vcpu *vcpu) { seen.clock_faults++; }
void park_until(UNUSED struct vcpu *vcpu, uint64_t at) { seen.timed_parks++, seen.timer = at; }
void park(UNUSED struct vcpu *vcpu) { seen.untimed_parks++; }
void wake(UNUSED struct vcpu *vcpu) { seen.wakes++; }
void fail_hypercall(UNUSED struct vcpu *vcpu) { seen.failures++; }

// Returns whether `seen` is just as expected, and clears it.
static bool take_seen(struct seen expected) {
  struct seen actual = seen;
  seen = (struct seen){0};
  return actual.clock_faults == expected.clock_faults &&
         actual.timed_parks == expected.timed_parks && actual.timer == expected.timer &&
         actual.untimed_parks == expected.untimed_parks && actual.wakes == expected.wakes &&
         actual.failures == expected.failures;
}

// As in `saw(.wakes = 1)`. Each field that's left out has to be 0.
#define saw(...) take_seen((struct seen){__VA_ARGS__})
#define saw_nothing() saw(0)
#define saw_park_until(reading) saw(.timed_parks = 1, .timer = (reading))

static limiter_Limits limits_of(uint32_t calls_per_second, uint32_t burst) {
  return (limiter_Limits){.calls_per_second = calls_per_second, .burst = burst};
}

static uint32_t available(struct vcpu *vcpu) {
  return limiter_Bucket_available_calls(&vcpu->bucket);
}

// Returns a vCPU as the example starts it, with a rate of 1000 and a burst of 200.
static struct vcpu started_vcpu(uint64_t ticks_per_second, uint64_t now) {
  struct vcpu vcpu;
  assert(start_vcpu(&vcpu, ticks_per_second, now) && saw(.wakes = 1));
  return vcpu;
}

// Returns a vCPU whose bucket is full at 0, on a clock of 1000 ticks a second.
static struct vcpu vcpu_with(uint32_t calls_per_second, uint32_t burst) {
  struct vcpu vcpu = started_vcpu(1000, 0);
  assert(change_limits(&vcpu, limits_of(calls_per_second, burst), 0) && saw(.wakes = 1));
  assert(available(&vcpu) == burst);
  return vcpu;
}

// ---- Ordinary hypercalls ----

static void a_vcpu_that_did_not_start_serves_nothing(void) {
  struct vcpu vcpu = {0};
  assert(!start_vcpu(&vcpu, 0, SECOND));
  assert(!may_serve(&vcpu, SECOND) && saw_nothing());

  assert(start_vcpu(&vcpu, SECOND, SECOND) && saw(.wakes = 1));
  assert(may_serve(&vcpu, SECOND) && saw_nothing());
}

static void ordinary_hypercalls_are_rationed(void) {
  struct vcpu vcpu = started_vcpu(SECOND, SECOND);
  assert(!may_serve(&vcpu, SECOND - 1) && saw(.clock_faults = 1));
  for (int call = 0; call < 201; call++) assert(may_serve(&vcpu, SECOND) == (call < 200));
  assert(!may_serve(&vcpu, SECOND + MILLISECOND - 1));
  assert(may_serve(&vcpu, SECOND + MILLISECOND) && saw_nothing());
}

// The reading moves 4 ticks at a time, so these calls can all come in one instant.
static void a_coarse_clock_serves_a_burst_and_a_step_at_once(void) {
  struct vcpu vcpu = vcpu_with(1000, 6);
  for (int call = 0; call < 7; call++) assert(may_serve(&vcpu, 0) == (call < 6));
  for (int call = 0; call < 5; call++) assert(may_serve(&vcpu, 4) == (call < 4));
  assert(saw_nothing());
}

// ---- Batches ----

// Returns a vCPU on a 3 GHz clock that has done 250 of 257 entries by 50 ms, and is parked.
static struct vcpu vcpu_with_7_entries_left(void) {
  struct vcpu vcpu = started_vcpu(SECOND, 0);
  assert(entries_to_do(&vcpu, 257, 0) == 200 && saw_nothing());
  assert(entries_to_do(&vcpu, 57, 0) == 0 && saw_park_until(50 * MILLISECOND));
  assert(entries_to_do(&vcpu, 57, 50 * MILLISECOND) == 50 && saw_nothing());
  assert(entries_to_do(&vcpu, 7, 50 * MILLISECOND) == 0 && saw_park_until(57 * MILLISECOND));
  return vcpu;
}

static void a_batch_is_parked_between_its_pieces(void) {
  struct vcpu vcpu = vcpu_with_7_entries_left();
  assert(entries_to_do(&vcpu, 7, 57 * MILLISECOND) == 7 && saw_nothing());
}

static void a_raised_rate_wakes_a_batch_and_shortens_its_wait(void) {
  struct vcpu vcpu = vcpu_with_7_entries_left();
  assert(change_limits(&vcpu, limits_of(7000, 49), 50 * MILLISECOND) && saw(.wakes = 1));
  assert(entries_to_do(&vcpu, 7, 50 * MILLISECOND) == 0 && saw_park_until(51 * MILLISECOND));
  assert(entries_to_do(&vcpu, 7, 51 * MILLISECOND) == 7 && saw_nothing());
}

static void a_batch_is_cut_to_fit_the_burst(void) {
  struct vcpu vcpu = vcpu_with_7_entries_left();
  assert(change_limits(&vcpu, limits_of(7000, 49), 50 * MILLISECOND) && saw(.wakes = 1));
  assert(entries_to_do(&vcpu, 512, SECOND) == 49 && saw_nothing());
}

static void a_small_burst_only_slows_a_batch(void) {
  struct vcpu vcpu = vcpu_with(100, 49);
  uint32_t left = 512;
  for (uint64_t piece = 0; piece < 10; piece++) {
    uint64_t now = 490 * piece;
    assert(entries_to_do(&vcpu, left, now) == 49 && work_stopped(&vcpu, 49, 49, now));
    left -= 49;
    assert(entries_to_do(&vcpu, left, now) == 0 && saw_park_until(piece < 9 ? now + 490 : 4630));
  }
  assert(entries_to_do(&vcpu, left, 4630) == 22 && saw_nothing());
}

static void an_empty_batch_fails(limiter_Limits limits) {
  struct vcpu vcpu = vcpu_with(limits.calls_per_second, limits.burst);
  assert(entries_to_do(&vcpu, 0, 0) == 0 && saw(.failures = 1));
  assert(available(&vcpu) == limits.burst);
}

static void the_largest_batch_is_granted_whole(void) {
  struct vcpu vcpu = vcpu_with(100, 50);
  assert(change_limits(&vcpu, limits_of(UINT32_MAX, UINT32_MAX), 0) && saw(.wakes = 1));
  assert(entries_to_do(&vcpu, UINT32_MAX, UINT64_MAX) == UINT32_MAX);
  assert(work_stopped(&vcpu, UINT32_MAX, 0, UINT64_MAX) && saw_nothing());
  assert(entries_to_do(&vcpu, UINT32_MAX, UINT64_MAX - 1) == 0);
  assert(saw(.clock_faults = 1, .timed_parks = 1, .timer = UINT64_MAX));
  assert(entries_to_do(&vcpu, UINT32_MAX, UINT64_MAX) == UINT32_MAX && saw_nothing());
}

// ---- Giving back ----

static void a_batch_gives_back_the_entries_that_it_did_not_get_to(void) {
  struct vcpu vcpu = started_vcpu(SECOND, 0);

  // The third entry fails.
  assert(entries_to_do(&vcpu, 512, 0) == 200 && work_stopped(&vcpu, 200, 3, 0));
  assert(entries_to_do(&vcpu, 509, 0) == 197);

  // It's preempted after 20 entries, which took 2 ms.
  assert(work_stopped(&vcpu, 197, 20, 2 * MILLISECOND));
  assert(entries_to_do(&vcpu, 489, 2 * MILLISECOND) == 177 + 2);

  // It gets to all of them, so the next piece has to be earned.
  assert(work_stopped(&vcpu, 179, 179, 2 * MILLISECOND) && !may_serve(&vcpu, 2 * MILLISECOND));
  assert(entries_to_do(&vcpu, 310, 52 * MILLISECOND) == 50 && saw_nothing());
}

// ---- Slowing and pausing ----

// Returns a vCPU that was granted 50 of 512 entries at 0, and is parked until 500.
static struct vcpu parked_vcpu(void) {
  struct vcpu vcpu = vcpu_with(100, 50);
  assert(entries_to_do(&vcpu, 512, 0) == 50 && work_stopped(&vcpu, 50, 50, 0));
  assert(entries_to_do(&vcpu, 462, 0) == 0 && saw_park_until(500));
  return vcpu;
}

static void a_parked_batch_can_be_slowed(void) {
  struct vcpu vcpu = parked_vcpu();
  assert(change_limits(&vcpu, limits_of(100, 20), 100) && saw(.wakes = 1));
  assert(entries_to_do(&vcpu, 462, 100) == 0 && saw_park_until(200));
  assert(entries_to_do(&vcpu, 462, 200) == 20 && saw_nothing());
}

static void a_parked_batch_can_be_paused(limiter_Limits paused, uint64_t resumed_at) {
  struct vcpu vcpu = parked_vcpu();
  assert(change_limits(&vcpu, paused, 100) && saw(.wakes = 1));
  assert(entries_to_do(&vcpu, 462, 100) == 0 && saw(.untimed_parks = 1));

  assert(change_limits(&vcpu, limits_of(100, 50), 5000) && saw(.wakes = 1));
  assert(entries_to_do(&vcpu, 462, 5000) == 0 && saw_park_until(resumed_at));
  assert(entries_to_do(&vcpu, 462, resumed_at) == 50 && saw_nothing());
}

static void a_paused_guest_only_spends_its_credit_on_a_whole_piece(void) {
  struct vcpu large = vcpu_with(0, 50), small = vcpu_with(0, 50);
  assert(entries_to_do(&large, 30, 0) == 30 && entries_to_do(&small, 30, 0) == 30);
  assert(entries_to_do(&large, 512, 0) == 0 && saw(.untimed_parks = 1) && available(&large) == 20);
  assert(entries_to_do(&small, 20, 0) == 20 && saw_nothing());
}

static void a_new_bucket_wakes_a_paused_batch(void) {
  struct vcpu vcpu = vcpu_with(100, 0);
  assert(entries_to_do(&vcpu, 512, 0) == 0 && saw(.untimed_parks = 1));
  assert(!start_vcpu(&vcpu, 0, 100) && saw_nothing());
  assert(start_vcpu(&vcpu, 1000, 100) && saw(.wakes = 1));
  assert(entries_to_do(&vcpu, 512, 100) == 200 && saw_nothing());
}

// ---- Early readings ----

static void an_early_change_of_limits_can_be_repeated(void) {
  struct vcpu vcpu = vcpu_with(100, 50);
  assert(may_serve(&vcpu, 100));
  assert(!change_limits(&vcpu, limits_of(100, 0), 99) && saw(.clock_faults = 1));
  assert(change_limits(&vcpu, limits_of(100, 0), 100) && saw(.wakes = 1));
  assert(!may_serve(&vcpu, 101) && saw_nothing());
}

static void an_early_giving_back_can_be_repeated(void) {
  struct vcpu vcpu = vcpu_with(100, 50);
  assert(entries_to_do(&vcpu, 512, 100) == 50);
  assert(!work_stopped(&vcpu, 50, 1, 99) && saw(.clock_faults = 1));
  assert(!may_serve(&vcpu, 100));
  assert(work_stopped(&vcpu, 50, 1, 100) && saw_nothing() && available(&vcpu) == 49);
}

static void an_early_batch_asks_again(void) {
  struct vcpu vcpu = vcpu_with(100, 50);
  assert(may_serve(&vcpu, 100));
  assert(entries_to_do(&vcpu, 10, 99) == 0);
  assert(saw(.clock_faults = 1, .timed_parks = 1, .timer = 100));
  assert(entries_to_do(&vcpu, 10, 100) == 10 && saw_nothing());
}

static void a_much_earlier_reading_parks_a_batch_for_a_tick_and_wakes_nobody(void) {
  struct vcpu vcpu = vcpu_with_7_entries_left();
  assert(entries_to_do(&vcpu, 7, 0) == 0 && saw(.clock_faults = 1, .timed_parks = 1, .timer = 1));
  assert(!change_limits(&vcpu, limits_of(7000, 49), 0) && saw(.clock_faults = 1));
  assert(entries_to_do(&vcpu, 7, 50 * MILLISECOND) == 0 && saw_park_until(57 * MILLISECOND));
}

static void a_new_bucket_ends_a_false_reading_far_in_the_future(void) {
  struct vcpu vcpu = vcpu_with(100, 50);
  for (int call = 0; call < 50; call++) assert(may_serve(&vcpu, 0));
  assert(may_serve(&vcpu, UINT64_C(1) << 63) && saw_nothing() && available(&vcpu) == 49);

  assert(!may_serve(&vcpu, 1) && saw(.clock_faults = 1));
  assert(!change_limits(&vcpu, limits_of(100, 50), 1) && saw(.clock_faults = 1));
  assert(entries_to_do(&vcpu, 512, 1) == 0 && saw(.clock_faults = 1, .timed_parks = 1, .timer = 2));
  assert(entries_to_do(&vcpu, 512, 2) == 0 && saw(.clock_faults = 1, .timed_parks = 1, .timer = 3));

  assert(start_vcpu(&vcpu, 1000, 3) && saw(.wakes = 1));
  assert(entries_to_do(&vcpu, 512, 3) == 200 && saw_nothing());
}

int main(void) {
  a_vcpu_that_did_not_start_serves_nothing();
  ordinary_hypercalls_are_rationed();
  a_coarse_clock_serves_a_burst_and_a_step_at_once();

  a_batch_is_parked_between_its_pieces();
  a_raised_rate_wakes_a_batch_and_shortens_its_wait();
  a_batch_is_cut_to_fit_the_burst();
  a_small_burst_only_slows_a_batch();
  an_empty_batch_fails(limits_of(7000, 49));
  an_empty_batch_fails(limits_of(0, 50));
  an_empty_batch_fails(limits_of(100, 0));
  the_largest_batch_is_granted_whole();

  a_batch_gives_back_the_entries_that_it_did_not_get_to();

  a_parked_batch_can_be_slowed();
  a_parked_batch_can_be_paused(limits_of(0, 50), 5400);
  a_parked_batch_can_be_paused(limits_of(100, 0), 5500);
  a_paused_guest_only_spends_its_credit_on_a_whole_piece();
  a_new_bucket_wakes_a_paused_batch();

  an_early_change_of_limits_can_be_repeated();
  an_early_giving_back_can_be_repeated();
  an_early_batch_asks_again();
  a_much_earlier_reading_parks_a_batch_for_a_tick_and_wakes_nobody();
  a_new_bucket_ends_a_false_reading_far_in_the_future();
  return 0;
}
