// Tests the built library through its C header, at sizes that a real host has.

#include "limiter.h"
#include "random.h"
#include <assert.h>
#include <pthread.h>
#include <string.h>
#include <time.h>

#define SECOND UINT64_C(3000000000)

static limiter_Bucket bucket_of(limiter_Limits limits, uint64_t ticks_per_second) {
  limiter_BucketOrNone made = limiter_Bucket_new(&limits, ticks_per_second, 0);
  assert(made.is_some);
  return made.value;
}

// Gives back at a reading that isn't refused, and returns how many units came back.
static uint32_t give_back(limiter_Bucket *bucket, uint32_t unused, uint64_t now) {
  limiter_Refund refund = limiter_Bucket_give_back(bucket, unused, now);
  assert(refund.kind == limiter_Refund_came_back);
  return refund.came_back;
}

static void bad_input_is_answered_and_changes_nothing(void) {
  limiter_Limits limits = {.calls_per_second = 1, .burst = 2}, blocked = {0};
  assert(!limiter_Bucket_new(&limits, 0, 0).is_some);

  limiter_Bucket bucket = bucket_of(limits, SECOND);
  assert(limiter_Bucket_decide(&bucket, 7) == limiter_Verdict_serve);

  limiter_Bucket before = bucket;
  assert(limiter_Bucket_decide(&bucket, 6) == limiter_Verdict_clock_went_backwards);
  assert(limiter_Bucket_set_limits(&bucket, &blocked, 6) ==
         limiter_LimitsChange_clock_went_backwards);
  assert(limiter_Bucket_request(&bucket, 0, 0, 6).kind == limiter_Answer_clock_went_backwards);
  assert(limiter_Bucket_request(&bucket, 0, 1, 8).kind == limiter_Answer_invalid);
  assert(limiter_Bucket_request(&bucket, 2, 1, 8).kind == limiter_Answer_invalid);
  assert(limiter_Bucket_give_back(&bucket, 1, 6).kind == limiter_Refund_clock_went_backwards);
  assert(memcmp(&bucket, &before, sizeof bucket) == 0);
  assert(limiter_Bucket_decide(&bucket, 7) == limiter_Verdict_serve);
}

// This is what a freshly cleared vCPU struct holds.
static void a_bucket_of_zero_bytes_serves_nothing(void) {
  limiter_Bucket bucket;
  memset(&bucket, 0, sizeof bucket);
  assert(limiter_Bucket_decide(&bucket, 0) == limiter_Verdict_throttle);
  assert(limiter_Bucket_available_calls(&bucket) == 0);
  assert(limiter_Bucket_decide(&bucket, SECOND) == limiter_Verdict_throttle);
  assert(limiter_Bucket_request(&bucket, 1, 1, SECOND).kind == limiter_Answer_never_granted);

  limiter_Limits generous = {.calls_per_second = UINT32_MAX, .burst = UINT32_MAX};
  assert(limiter_Bucket_set_limits(&bucket, &generous, SECOND) == limiter_LimitsChange_applied);
  assert(limiter_Bucket_request(&bucket, 1, 1, 2 * SECOND).kind == limiter_Answer_never_granted);
  assert(give_back(&bucket, UINT32_MAX, 2 * SECOND) == 0);
  assert(limiter_Bucket_decide(&bucket, UINT64_MAX) == limiter_Verdict_throttle);
  assert(limiter_Bucket_available_calls(&bucket) == 0);
}

static void the_largest_numbers_stay_under_the_cap(void) {
  limiter_Limits limits = {.calls_per_second = UINT32_MAX, .burst = UINT32_MAX};
  uint64_t frequencies[] = {1, SECOND, INT64_MAX, UINT64_MAX};
  for (size_t i = 0; i < sizeof frequencies / sizeof *frequencies; i++) {
    limiter_Bucket bucket = bucket_of(limits, frequencies[i]);
    assert(limiter_Bucket_decide(&bucket, 0) == limiter_Verdict_serve);
    assert(limiter_Bucket_decide(&bucket, 0) == limiter_Verdict_serve);
    assert(limiter_Bucket_available_calls(&bucket) == UINT32_MAX - 2);
    assert(limiter_Bucket_decide(&bucket, UINT64_MAX) == limiter_Verdict_serve);
    assert(limiter_Bucket_available_calls(&bucket) == UINT32_MAX - 1);
    assert(limiter_Bucket_decide(&bucket, 0) == limiter_Verdict_clock_went_backwards);
  }
}

static void the_largest_request_waits_for_the_largest_reading(void) {
  limiter_Limits limits = {.calls_per_second = UINT32_MAX, .burst = UINT32_MAX};
  limiter_Bucket bucket = bucket_of(limits, UINT64_MAX), later = bucket;

  limiter_Answer answer = limiter_Bucket_request(&bucket, UINT32_MAX, UINT32_MAX, 0);
  assert(answer.kind == limiter_Answer_granted && answer.granted == UINT32_MAX);
  answer = limiter_Bucket_request(&bucket, UINT32_MAX, UINT32_MAX, 0);
  assert(answer.kind == limiter_Answer_wait_until && answer.wait_until == UINT64_MAX);
  answer = limiter_Bucket_request(&bucket, UINT32_MAX, UINT32_MAX, UINT64_MAX);
  assert(answer.kind == limiter_Answer_granted && answer.granted == UINT32_MAX);

  answer = limiter_Bucket_request(&later, UINT32_MAX, UINT32_MAX, 1);
  assert(answer.kind == limiter_Answer_granted && answer.granted == UINT32_MAX);
  answer = limiter_Bucket_request(&later, UINT32_MAX, UINT32_MAX, 1);
  assert(answer.kind == limiter_Answer_never_granted);
}

// These take about 15 ns each. A loop over the units or the ticks would take seconds for each one.
static void the_largest_requests_are_answered_at_once(void) {
  limiter_Limits limits = {.calls_per_second = UINT32_MAX, .burst = UINT32_MAX};
  clock_t start = clock();
  for (int i = 0; i < 500000; i++) {
    limiter_Bucket bucket = bucket_of(limits, UINT64_MAX);
    assert(limiter_Bucket_request(&bucket, 1, UINT32_MAX, 0).granted == UINT32_MAX);
    assert(limiter_Bucket_request(&bucket, UINT32_MAX, UINT32_MAX, 0).wait_until == UINT64_MAX);
    if (i % 1000 == 0) assert(clock() - start < 10 * CLOCKS_PER_SEC);
  }
}

static void the_largest_grants_are_given_back_at_once(void) {
  limiter_Limits limits = {.calls_per_second = UINT32_MAX, .burst = UINT32_MAX};
  clock_t start = clock();
  for (int i = 0; i < 500000; i++) {
    limiter_Bucket bucket = bucket_of(limits, UINT64_MAX);
    assert(limiter_Bucket_request(&bucket, UINT32_MAX, UINT32_MAX, 0).granted == UINT32_MAX);
    assert(give_back(&bucket, UINT32_MAX - 1, 0) == UINT32_MAX - 1);
    assert(limiter_Bucket_request(&bucket, UINT32_MAX, UINT32_MAX, 0).wait_until == 4294967297);
    assert(give_back(&bucket, UINT32_MAX, UINT64_MAX) == 0);
    if (i % 1000 == 0) assert(clock() - start < 10 * CLOCKS_PER_SEC);
  }
}

// A bucket that keeps whole calls apart from its progress toward the next one, and so shares no
// arithmetic with the library's.
struct model {
  limiter_Limits limits;
  uint64_t frequency, clock;
  // `uncharged` is what it would hold if no request had been charged. Giving back can't exceed it.
  struct level { uint64_t calls, progress; } held, uncharged;
};

// Adds progress to a level, and drops whatever is then over the cap.
static void model_fill(struct model *model, struct level *level, unsigned __int128 earned) {
  unsigned __int128 progress = level->progress + earned;
  unsigned __int128 calls = level->calls + progress / model->frequency;
  *level = calls >= model->limits.burst ? (struct level){model->limits.burst, 0}
                                        : (struct level){calls, progress % model->frequency};
}

static void model_earn(struct model *model, unsigned __int128 earned) {
  model_fill(model, &model->held, earned);
  model_fill(model, &model->uncharged, earned);
}

// Returns false if the reading is refused.
static bool model_advance(struct model *model, uint64_t now) {
  if (now < model->clock) return false;
  model_earn(model, (unsigned __int128)(now - model->clock) * model->limits.calls_per_second);
  model->clock = now;
  return true;
}

static limiter_Verdict model_decide(struct model *model, uint64_t now) {
  if (!model_advance(model, now)) return limiter_Verdict_clock_went_backwards;
  if (model->held.calls == 0) return limiter_Verdict_throttle;
  model->held.calls--;
  model->uncharged.calls--;
  return limiter_Verdict_serve;
}

// Whether the model, left alone, would hold `units` at `now`.
static bool model_would_hold(struct model model, uint32_t units, uint64_t now) {
  return model_advance(&model, now) && model.held.calls >= units;
}

// The model doesn't work out a wait. It checks the reading that was given, and the one before.
static void model_check_request(struct model *model, uint32_t least, uint32_t most, uint64_t now,
                                limiter_Answer answer) {
  if (now < model->clock) {
    assert(answer.kind == limiter_Answer_clock_went_backwards);
    return;
  }
  if (least == 0 || least > most) {
    assert(answer.kind == limiter_Answer_invalid);
    return;
  }

  model_advance(model, now);
  if (model->held.calls >= least) {
    assert(answer.kind == limiter_Answer_granted);
    assert(answer.granted == (model->held.calls < most ? model->held.calls : most));
    model->held.calls -= answer.granted;
  } else if (model_would_hold(*model, least, UINT64_MAX)) {
    assert(answer.kind == limiter_Answer_wait_until);
    assert(model_would_hold(*model, least, answer.wait_until));
    assert(!model_would_hold(*model, least, answer.wait_until - 1));
  } else {
    assert(answer.kind == limiter_Answer_never_granted);
  }
}

// Returns how many units came back, or -1 if the reading is refused.
static int64_t model_give_back(struct model *model, uint32_t unused, uint64_t now) {
  if (!model_advance(model, now)) return -1;
  struct level *held = &model->held, most = model->uncharged;
  uint64_t before = held->calls;
  held->calls += unused;
  if (held->calls > most.calls || (held->calls == most.calls && held->progress > most.progress)) {
    *held = most;
  }
  return held->calls - before;
}

static limiter_LimitsChange model_set_limits(struct model *model, limiter_Limits limits,
                                             uint64_t now) {
  if (!model_advance(model, now)) return limiter_LimitsChange_clock_went_backwards;
  model->limits = limits;
  model_earn(model, 0);  // This drops what's over a lowered cap.
  return limiter_LimitsChange_applied;
}

static limiter_Limits random_limits_of_any_size(void) {
  limiter_Limits limits;
  limits.calls_per_second = random_any_size(32);
  limits.burst = random_any_size(32);
  return limits;
}

// The proofs stop at the source, and the model in limiter.tests only has small numbers. This takes
// the machine code's 128-bit arithmetic through its carries.
static void the_machine_code_agrees_with_a_model_at_every_size(void) {
  unsigned verdicts[3] = {0}, answers[5] = {0}, whole_refunds = 0, partial_refunds = 0;
  for (int run = 0; run < 200000; run++) {
    struct model model = {.limits = random_limits_of_any_size()};
    while (model.frequency == 0) model.frequency = random_any_size(64);
    model.held.calls = model.uncharged.calls = model.limits.burst;
    limiter_Bucket bucket = bucket_of(model.limits, model.frequency);

    for (int step = 0; step < 60; step++) {
      // A sum that wraps is an earlier reading, as some should be.
      uint64_t gap = random_bits() % 4 == 0 ? 0 : random_any_size(64);
      uint64_t now = random_bits() % 16 == 0 ? model.clock - gap : model.clock + gap;

      if (random_bits() % 6 == 0) {
        uint32_t unused = random_any_size(32);
        limiter_Refund refund = limiter_Bucket_give_back(&bucket, unused, now);
        int64_t units = refund.kind == limiter_Refund_came_back ? (int64_t)refund.came_back : -1;
        assert(units == model_give_back(&model, unused, now));
        whole_refunds += units > 0 && units == unused;
        partial_refunds += units > 0 && units < unused;
      } else if (random_bits() % 8 == 0) {
        limiter_Limits limits = random_limits_of_any_size();
        assert(limiter_Bucket_set_limits(&bucket, &limits, now) ==
               model_set_limits(&model, limits, now));
      } else if (random_bits() % 2 == 0) {
        uint32_t least = random_any_size(32);
        uint32_t most = random_bits() % 4 == 0 ? least : random_any_size(32);
        limiter_Answer answer = limiter_Bucket_request(&bucket, least, most, now);
        model_check_request(&model, least, most, now, answer);
        answers[answer.kind]++;
      } else {
        limiter_Verdict verdict = model_decide(&model, now);
        assert(limiter_Bucket_decide(&bucket, now) == verdict);
        verdicts[verdict]++;
      }
      assert(limiter_Bucket_available_calls(&bucket) == model.held.calls);
    }
  }

  for (int verdict = 0; verdict < 3; verdict++) assert(verdicts[verdict] > 100000);
  for (int kind = 0; kind < 5; kind++) assert(answers[kind] > 50000);
  assert(whole_refunds > 10000 && partial_refunds > 10000);
}

struct vcpu {
  pthread_t thread;
  limiter_Limits limits;
  limiter_Bucket bucket;
  uint64_t served;
};

// Makes a million calls a second, for ten seconds.
static void *hammer(void *argument) {
  struct vcpu *vcpu = argument;
  for (uint64_t now = 0; now <= 10 * SECOND; now += SECOND / 1000000) {
    vcpu->served += limiter_Bucket_decide(&vcpu->bucket, now) == limiter_Verdict_serve;
  }
  return NULL;
}

static void vcpus_on_their_own_threads_each_get_exactly_their_share(void) {
  enum { count = 8 };
  struct vcpu vcpus[count] = {0};
  for (uint32_t i = 0; i < count; i++) {
    // These rates don't divide the frequency, so any rounding would show in the totals.
    vcpus[i].limits = (limiter_Limits){.calls_per_second = 7 + 1001 * i, .burst = 2 + i};
    vcpus[i].bucket = bucket_of(vcpus[i].limits, SECOND);
    assert(pthread_create(&vcpus[i].thread, NULL, hammer, &vcpus[i]) == 0);
  }

  for (uint32_t i = 0; i < count; i++) {
    assert(pthread_join(vcpus[i].thread, NULL) == 0);
    assert(vcpus[i].served == vcpus[i].limits.burst + 10 * vcpus[i].limits.calls_per_second);
  }
}

int main(void) {
  bad_input_is_answered_and_changes_nothing();
  a_bucket_of_zero_bytes_serves_nothing();
  the_largest_numbers_stay_under_the_cap();
  the_largest_request_waits_for_the_largest_reading();
  the_largest_requests_are_answered_at_once();
  the_largest_grants_are_given_back_at_once();
  the_machine_code_agrees_with_a_model_at_every_size();
  vcpus_on_their_own_threads_each_get_exactly_their_share();
}
