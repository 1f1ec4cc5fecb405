// A pretend hypervisor with busy, quiet and batching guests, which have the same limits.

#include "limiter.h"
#include <inttypes.h>
#include <stdio.h>
#include <stdlib.h>

#define SECOND UINT64_C(3000000000)  // The host clock runs at 3 GHz.
#define YEAR (365 * 24 * 3600 * SECOND)

struct vcpu {
  const char *name;
  uint64_t ticks_between_calls;
  limiter_Bucket bucket;
  unsigned served, throttled, refused;
};

static struct vcpu busy = {.name = "busy", .ticks_between_calls = SECOND / 100000};
static struct vcpu quiet = {.name = "quiet", .ticks_between_calls = SECOND / 50};

static limiter_Bucket new_bucket(limiter_Limits limits, uint64_t now) {
  limiter_BucketOrNone made = limiter_Bucket_new(&limits, SECOND, now);
  if (!made.is_some) abort();  // Only a clock frequency of 0 is refused.
  return made.value;
}

static void on_hypercall(struct vcpu *vcpu, uint64_t now) {
  switch (limiter_Bucket_decide(&vcpu->bucket, now)) {
    case limiter_Verdict_serve: vcpu->served++; break;
    case limiter_Verdict_throttle: vcpu->throttled++; break;
    case limiter_Verdict_clock_went_backwards: vcpu->refused++; break;
  }
}

static void report(struct vcpu *vcpu) {
  printf("  %-5s  served %4u  throttled %5u  refused %u  credit %3" PRIu32 "\n", vcpu->name,
         vcpu->served, vcpu->throttled, vcpu->refused,
         limiter_Bucket_available_calls(&vcpu->bucket));
  vcpu->served = vcpu->throttled = vcpu->refused = 0;
}

// Runs both guests for a second from `from`, and returns the reading at its end.
static uint64_t run_second(const char *title, uint64_t from) {
  // The quiet guest's calls fall on multiples of this step too.
  uint64_t step = busy.ticks_between_calls;
  for (uint64_t elapsed = step; elapsed <= SECOND; elapsed += step) {
    on_hypercall(&busy, from + elapsed);
    if (elapsed % quiet.ticks_between_calls == 0) on_hypercall(&quiet, from + elapsed);
  }

  puts(title);
  report(&busy);
  report(&quiet);
  return from + SECOND;
}

#define BATCH 512  // The batching guest's entries in each hypercall, which cost a unit each.
#define PIECE 50   // The fewest of them that are worth doing at a time.

// It starts its next batch as soon as one is done, so it only stops when it's parked.
static struct {
  limiter_Bucket bucket;
  uint32_t entries_left;
  uint64_t wake_at;
} batcher;

// Runs the batching guest up to and including the reading `end`.
static void run_batches(const char *title, uint64_t end) {
  unsigned units = 0, requests = 0, waits = 0;
  while (batcher.wake_at <= end) {
    if (batcher.entries_left == 0) batcher.entries_left = BATCH;
    uint32_t most = batcher.entries_left, least = most < PIECE ? most : PIECE;

    limiter_Answer answer = limiter_Bucket_request(&batcher.bucket, least, most, batcher.wake_at);
    requests++;
    switch (answer.kind) {
      case limiter_Answer_granted:
        batcher.entries_left -= answer.granted;
        units += answer.granted;
        break;
      case limiter_Answer_wait_until:
        batcher.wake_at = answer.wait_until;
        waits++;
        break;
      default: abort();  // A piece fits in the burst, and this clock is true.
    }
  }

  puts(title);
  printf("  batch  units  %4u  requests  %5u  waits %2u\n", units, requests, waits);
}

int main(void) {
  uint64_t now = 0;
  limiter_Limits limits = {.calls_per_second = 1000, .burst = 200};
  busy.bucket = new_bucket(limits, now);
  quiet.bucket = new_bucket(limits, now);

  now = run_second("First second, at 1000 calls a second with a burst of 200", now);
  now = run_second("Next second, with the busy guest's burst spent", now);
  now = run_second("A second after both sat idle for a year", now + YEAR);

  limiter_Limits stricter = {.calls_per_second = 100, .burst = 20};
  if (limiter_Bucket_set_limits(&busy.bucket, &stricter, now) != limiter_LimitsChange_applied) {
    abort();
  }
  now = run_second("A second after the busy guest is cut to 100 calls a second", now);

  puts("A reading one tick earlier than the last");
  on_hypercall(&quiet, now - 1);
  report(&quiet);

  batcher.bucket = new_bucket(limits, now);
  batcher.wake_at = now;
  run_batches("A second of batches of 512, in pieces of 50 or more, parked in between",
              now + SECOND);
  run_batches("Next second, with the batching guest's burst spent", now + 2 * SECOND);
}
