// Tests the built library through its C header, at sizes that a real host has.

#include "limiter.h"
#include <assert.h>
#include <pthread.h>
#include <string.h>

#define SECOND UINT64_C(3000000000)

static limiter_Bucket bucket_of(limiter_Limits limits, uint64_t ticks_per_second) {
  limiter_BucketOrNone made = limiter_Bucket_new(&limits, ticks_per_second, 0);
  assert(made.is_some);
  return made.value;
}

static void bad_input_is_answered_and_changes_nothing(void) {
  limiter_Limits limits = {.calls_per_second = 1, .burst = 2}, blocked = {0};
  assert(!limiter_Bucket_new(&limits, 0, 0).is_some);

  limiter_Bucket bucket = bucket_of(limits, SECOND);
  assert(limiter_Bucket_decide(&bucket, 7) == limiter_Verdict_serve);

  limiter_Bucket before = bucket;
  assert(limiter_Bucket_decide(&bucket, 6) == limiter_Verdict_clock_went_backwards);
  assert(limiter_Bucket_set_limits(&bucket, &blocked, 6) ==
         limiter_LimitsChange_clock_went_backwards);
  assert(memcmp(&bucket, &before, sizeof bucket) == 0);
  assert(limiter_Bucket_decide(&bucket, 7) == limiter_Verdict_serve);
}

// This is what a freshly cleared vCPU struct holds.
static void a_bucket_of_zero_bytes_serves_nothing(void) {
  limiter_Bucket bucket;
  memset(&bucket, 0, sizeof bucket);
  assert(limiter_Bucket_decide(&bucket, 0) == limiter_Verdict_throttle);
  assert(limiter_Bucket_available_calls(&bucket) == 0);
  assert(limiter_Bucket_decide(&bucket, SECOND) == limiter_Verdict_throttle);

  limiter_Limits generous = {.calls_per_second = UINT32_MAX, .burst = UINT32_MAX};
  assert(limiter_Bucket_set_limits(&bucket, &generous, SECOND) == limiter_LimitsChange_applied);
  assert(limiter_Bucket_decide(&bucket, UINT64_MAX) == limiter_Verdict_throttle);
  assert(limiter_Bucket_available_calls(&bucket) == 0);
}

static void the_largest_numbers_stay_under_the_cap(void) {
  limiter_Limits limits = {.calls_per_second = UINT32_MAX, .burst = UINT32_MAX};
  uint64_t frequencies[] = {1, SECOND, INT64_MAX, UINT64_MAX};
  for (size_t i = 0; i < sizeof frequencies / sizeof *frequencies; i++) {
    limiter_Bucket bucket = bucket_of(limits, frequencies[i]);
    assert(limiter_Bucket_decide(&bucket, 0) == limiter_Verdict_serve);
    assert(limiter_Bucket_decide(&bucket, 0) == limiter_Verdict_serve);
    assert(limiter_Bucket_available_calls(&bucket) == UINT32_MAX - 2);
    assert(limiter_Bucket_decide(&bucket, UINT64_MAX) == limiter_Verdict_serve);
    assert(limiter_Bucket_available_calls(&bucket) == UINT32_MAX - 1);
    assert(limiter_Bucket_decide(&bucket, 0) == limiter_Verdict_clock_went_backwards);
  }
}

struct vcpu {
  pthread_t thread;
  limiter_Limits limits;
  limiter_Bucket bucket;
  uint64_t served;
};

// Makes a million calls a second, for ten seconds.
static void *hammer(void *argument) {
  struct vcpu *vcpu = argument;
  for (uint64_t now = 0; now <= 10 * SECOND; now += SECOND / 1000000) {
    vcpu->served += limiter_Bucket_decide(&vcpu->bucket, now) == limiter_Verdict_serve;
  }
  return NULL;
}

static void vcpus_on_their_own_threads_each_get_exactly_their_share(void) {
  enum { count = 8 };
  struct vcpu vcpus[count] = {0};
  for (uint32_t i = 0; i < count; i++) {
    // These rates don't divide the frequency, so any rounding would show in the totals.
    vcpus[i].limits = (limiter_Limits){.calls_per_second = 7 + 1001 * i, .burst = 2 + i};
    vcpus[i].bucket = bucket_of(vcpus[i].limits, SECOND);
    assert(pthread_create(&vcpus[i].thread, NULL, hammer, &vcpus[i]) == 0);
  }

  for (uint32_t i = 0; i < count; i++) {
    assert(pthread_join(vcpus[i].thread, NULL) == 0);
    assert(vcpus[i].served == vcpus[i].limits.burst + 10 * vcpus[i].limits.calls_per_second);
  }
}

int main(void) {
  bad_input_is_answered_and_changes_nothing();
  a_bucket_of_zero_bytes_serves_nothing();
  the_largest_numbers_stay_under_the_cap();
  vcpus_on_their_own_threads_each_get_exactly_their_share();
}
