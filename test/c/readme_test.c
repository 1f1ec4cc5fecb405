// Tests README.md's C example, which test/release.sh copies to example.c.

#include "example.c"
#include <assert.h>

#define SECOND UINT64_C(3000000000)
#define MILLISECOND (SECOND / 1000)

// What the example has asked of the hypervisor.
static struct seen { unsigned clock_faults, parks, pauses, wakes, failures; uint64_t timer; } seen;

#define UNUSED __attribute__((unused))
void report_clock_fault(UNUSED struct vcpu *vcpu) { seen.clock_faults++; }
void park_until(UNUSED struct vcpu *vcpu, uint64_t reading) { seen.parks++, seen.timer = reading; }
void park(UNUSED struct vcpu *vcpu) { seen.pauses++; }
void wake(UNUSED struct vcpu *vcpu) { seen.wakes++; }
void fail_hypercall(UNUSED struct vcpu *vcpu) { seen.failures++; }

static void ordinary_hypercalls_are_rationed(void) {
  struct vcpu vcpu = {0};
  assert(!start_vcpu(&vcpu, 0, SECOND));
  assert(!may_serve(&vcpu, SECOND));

  assert(start_vcpu(&vcpu, SECOND, SECOND));
  assert(!may_serve(&vcpu, SECOND - 1) && seen.clock_faults == 1);
  for (int i = 0; i < 200; i++) assert(may_serve(&vcpu, SECOND));
  assert(!may_serve(&vcpu, SECOND));
  assert(!may_serve(&vcpu, SECOND + SECOND / 1000 - 1));
  assert(may_serve(&vcpu, SECOND + SECOND / 1000));
  assert(seen.clock_faults == 1);
}

static void a_batching_vcpu_is_parked_and_woken(void) {
  struct vcpu vcpu;
  assert(start_vcpu(&vcpu, SECOND, 0));
  seen = (struct seen){0};
  assert(entries_to_do(&vcpu, 257, 0) == 200);
  assert(entries_to_do(&vcpu, 57, 0) == 0 && seen.parks == 1 && seen.timer == 50 * MILLISECOND);
  assert(entries_to_do(&vcpu, 57, seen.timer) == 50);
  assert(entries_to_do(&vcpu, 7, seen.timer) == 0 && seen.timer == 57 * MILLISECOND);

  // A backwards clock is reported. It parks a batch for a tick, and wakes nobody.
  limiter_Limits faster = {.calls_per_second = 7000, .burst = 49};
  assert(entries_to_do(&vcpu, 7, 0) == 0 && seen.clock_faults == 1);
  assert(seen.parks == 3 && seen.timer == 1);
  change_limits(&vcpu, faster, 0);
  assert(seen.clock_faults == 2 && seen.wakes == 0);

  change_limits(&vcpu, faster, 50 * MILLISECOND);
  assert(seen.wakes == 1);
  assert(entries_to_do(&vcpu, 7, 50 * MILLISECOND) == 0 && seen.timer == 51 * MILLISECOND);
  assert(entries_to_do(&vcpu, 7, seen.timer) == 7 && seen.failures == 0);

  // An empty batch fails, and one that's larger than the burst is cut to fit.
  assert(entries_to_do(&vcpu, 0, SECOND) == 0 && entries_to_do(&vcpu, 512, SECOND) == 49);
  assert(seen.failures == 1 && seen.parks == 4 && seen.clock_faults == 2);
}

static void a_batch_gives_back_the_entries_that_it_did_not_get_to(void) {
  struct vcpu vcpu;
  seen.clock_faults = 0;
  assert(start_vcpu(&vcpu, SECOND, 0));

  // The third entry fails.
  assert(entries_to_do(&vcpu, 512, 0) == 200);
  work_stopped(&vcpu, 200, 3, 0);
  assert(entries_to_do(&vcpu, 509, 0) == 197);

  // It's preempted after 20 entries, which took 2 ms.
  work_stopped(&vcpu, 197, 20, 2 * MILLISECOND);
  assert(entries_to_do(&vcpu, 489, 2 * MILLISECOND) == 177 + 2);
  work_stopped(&vcpu, 179, 179, 2 * MILLISECOND);
  assert(!may_serve(&vcpu, 2 * MILLISECOND) && seen.clock_faults == 0);

  // A backwards clock is reported, and nothing comes back.
  assert(entries_to_do(&vcpu, 310, 52 * MILLISECOND) == 50);
  work_stopped(&vcpu, 50, 1, 51 * MILLISECOND);
  assert(!may_serve(&vcpu, 52 * MILLISECOND) && seen.clock_faults == 1);
}

static limiter_Limits limits_of(uint32_t calls_per_second, uint32_t burst) {
  return (limiter_Limits){.calls_per_second = calls_per_second, .burst = burst};
}

// Returns a vCPU whose bucket is full at 0, on a clock of 1000 ticks a second, and clears `seen`.
static struct vcpu vcpu_with(uint32_t calls_per_second, uint32_t burst) {
  struct vcpu vcpu;
  assert(start_vcpu(&vcpu, 1000, 0));
  change_limits(&vcpu, limits_of(calls_per_second, burst), 0);
  assert(limiter_Bucket_available_calls(&vcpu.bucket) == burst);
  seen = (struct seen){0};
  return vcpu;
}

static void an_early_change_of_limits_can_be_repeated(void) {
  struct vcpu vcpu = vcpu_with(100, 50);
  assert(may_serve(&vcpu, 100));
  assert(!change_limits(&vcpu, limits_of(100, 0), 99) && seen.clock_faults == 1);
  assert(change_limits(&vcpu, limits_of(100, 0), 100));
  assert(!may_serve(&vcpu, 101) && seen.clock_faults == 1);
}

static void an_early_giving_back_can_be_repeated(void) {
  struct vcpu vcpu = vcpu_with(100, 50);
  assert(entries_to_do(&vcpu, 512, 100) == 50);
  assert(!work_stopped(&vcpu, 50, 1, 99) && seen.clock_faults == 1);
  assert(work_stopped(&vcpu, 50, 1, 100) && seen.clock_faults == 1);
  assert(limiter_Bucket_available_calls(&vcpu.bucket) == 49);
}

static void an_early_batch_asks_again(void) {
  struct vcpu vcpu = vcpu_with(100, 50);
  assert(may_serve(&vcpu, 100));
  assert(entries_to_do(&vcpu, 10, 99) == 0 && seen.clock_faults == 1 && seen.failures == 0);
  assert(seen.parks == 1 && seen.timer == 100);
  assert(entries_to_do(&vcpu, 10, 100) == 10);
}

static void a_small_burst_only_slows_a_batch(void) {
  struct vcpu vcpu = vcpu_with(100, 49);
  uint32_t left = 512;
  for (uint64_t piece = 0; piece < 10; piece++) {
    assert(seen.timer == 490 * piece && entries_to_do(&vcpu, left, seen.timer) == 49);
    assert(work_stopped(&vcpu, 49, 49, seen.timer));
    left -= 49;
    assert(entries_to_do(&vcpu, left, seen.timer) == 0);
  }
  assert(seen.timer == 4630 && entries_to_do(&vcpu, left, 4630) == 22);
  assert(seen.parks == 10 && seen.failures == 0);
}

// Returns a vCPU that was granted 50 of 512 entries at 0, and is parked until 500.
static struct vcpu parked_vcpu(void) {
  struct vcpu vcpu = vcpu_with(100, 50);
  assert(entries_to_do(&vcpu, 512, 0) == 50 && work_stopped(&vcpu, 50, 50, 0));
  assert(entries_to_do(&vcpu, 462, 0) == 0 && seen.parks == 1 && seen.timer == 500);
  return vcpu;
}

static void a_parked_batch_can_be_slowed(void) {
  struct vcpu vcpu = parked_vcpu();
  assert(change_limits(&vcpu, limits_of(100, 20), 100) && seen.wakes == 1);
  assert(entries_to_do(&vcpu, 462, 100) == 0 && seen.parks == 2 && seen.timer == 200);
  assert(entries_to_do(&vcpu, 462, 200) == 20 && seen.failures == 0);
}

static void a_parked_batch_can_be_paused(limiter_Limits paused, uint64_t resumed_at) {
  struct vcpu vcpu = parked_vcpu();
  assert(change_limits(&vcpu, paused, 100) && seen.wakes == 1);
  assert(entries_to_do(&vcpu, 462, 100) == 0 && seen.pauses == 1 && seen.parks == 1);

  assert(change_limits(&vcpu, limits_of(100, 50), 5000) && seen.wakes == 2);
  assert(entries_to_do(&vcpu, 462, 5000) == 0 && seen.parks == 2 && seen.timer == resumed_at);
  assert(entries_to_do(&vcpu, 462, resumed_at) == 50 && seen.failures == 0);
}

static void a_new_bucket_wakes_a_paused_batch(void) {
  struct vcpu vcpu = vcpu_with(100, 0);
  assert(entries_to_do(&vcpu, 512, 0) == 0 && seen.pauses == 1);
  assert(!start_vcpu(&vcpu, 0, 100) && seen.wakes == 0);
  assert(start_vcpu(&vcpu, 1000, 100) && seen.wakes == 1);
  assert(entries_to_do(&vcpu, 512, 100) == 200 && seen.failures == 0);
}

static void an_empty_batch_fails_even_while_paused(void) {
  struct vcpu no_rate = vcpu_with(0, 50), no_burst = vcpu_with(100, 0);
  assert(entries_to_do(&no_rate, 0, 0) == 0 && entries_to_do(&no_burst, 0, 0) == 0);
  assert(seen.failures == 2 && seen.parks == 0 && seen.pauses == 0);
}

static void the_largest_batch_is_granted_whole(void) {
  struct vcpu vcpu = vcpu_with(100, 50);
  assert(change_limits(&vcpu, limits_of(UINT32_MAX, UINT32_MAX), 0));
  assert(entries_to_do(&vcpu, UINT32_MAX, UINT64_MAX) == UINT32_MAX);
  assert(work_stopped(&vcpu, UINT32_MAX, 0, UINT64_MAX));
  assert(entries_to_do(&vcpu, UINT32_MAX, UINT64_MAX - 1) == 0 && seen.timer == UINT64_MAX);
  assert(entries_to_do(&vcpu, UINT32_MAX, UINT64_MAX) == UINT32_MAX && seen.failures == 0);
}

// The reading moves 4 ticks at a time, so these calls can all come in one instant.
static void a_coarse_clock_serves_a_burst_and_a_step_at_once(void) {
  struct vcpu vcpu = vcpu_with(1000, 6);
  for (int call = 0; call < 7; call++) assert(may_serve(&vcpu, 0) == (call < 6));
  for (int call = 0; call < 5; call++) assert(may_serve(&vcpu, 4) == (call < 4));
}

static void a_new_bucket_ends_a_false_reading_far_in_the_future(void) {
  struct vcpu vcpu = vcpu_with(100, 50);
  for (int call = 0; call < 50; call++) assert(may_serve(&vcpu, 0));
  assert(may_serve(&vcpu, UINT64_C(1) << 63));
  assert(limiter_Bucket_available_calls(&vcpu.bucket) == 49);

  assert(!may_serve(&vcpu, 1) && !change_limits(&vcpu, limits_of(100, 50), 1));
  assert(entries_to_do(&vcpu, 512, 1) == 0 && seen.parks == 1 && seen.timer == 2);
  assert(entries_to_do(&vcpu, 512, 2) == 0 && seen.parks == 2 && seen.timer == 3);
  assert(seen.clock_faults == 4 && seen.failures == 0);

  assert(start_vcpu(&vcpu, 1000, 3) && seen.wakes == 1);
  assert(entries_to_do(&vcpu, 512, 3) == 200);
}

static void a_paused_guest_only_spends_its_credit_on_a_whole_piece(void) {
  struct vcpu large = vcpu_with(0, 50);
  assert(entries_to_do(&large, 30, 0) == 30);
  assert(entries_to_do(&large, 512, 0) == 0 && seen.pauses == 1);
  assert(seen.parks == 0 && seen.failures == 0);
  assert(limiter_Bucket_available_calls(&large.bucket) == 20);

  struct vcpu small = vcpu_with(0, 50);
  assert(entries_to_do(&small, 30, 0) == 30 && entries_to_do(&small, 20, 0) == 20);
}

int main(void) {
  ordinary_hypercalls_are_rationed();
  a_batching_vcpu_is_parked_and_woken();
  a_batch_gives_back_the_entries_that_it_did_not_get_to();
  an_early_change_of_limits_can_be_repeated();
  an_early_giving_back_can_be_repeated();
  an_early_batch_asks_again();
  a_small_burst_only_slows_a_batch();
  a_parked_batch_can_be_slowed();
  a_parked_batch_can_be_paused(limits_of(0, 50), 5400);
  a_parked_batch_can_be_paused(limits_of(100, 0), 5500);
  a_new_bucket_wakes_a_paused_batch();
  an_empty_batch_fails_even_while_paused();
  the_largest_batch_is_granted_whole();
  a_coarse_clock_serves_a_burst_and_a_step_at_once();
  a_new_bucket_ends_a_false_reading_far_in_the_future();
  a_paused_guest_only_spends_its_credit_on_a_whole_piece();
  return 0;
}
