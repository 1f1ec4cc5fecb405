# Per-vCPU hypercall limiter

This library stops one noisy guest from starving the others of a hypervisor that's written in C. The hypervisor calls it before it serves each hypercall, and is told whether that vCPU may have it.

Each vCPU has a bucket of credit, and each hypercall spends some. An operator sets the *rate* at which the bucket refills, and the *burst*, which is its cap. A batch can be charged by its size and give back what it didn't use, and a vCPU that has to wait is told until when. A decision takes a few nanoseconds, however long the vCPU was idle, and the library needs no heap and no C library.

## Build it, and run the demo
These commands build the library and run hosts/c/demo.c, which simulates a busy guest, a quiet one, and one that sends batches.

```sh
stet release limiter.stet --lib c --freestanding -o dist/c
sh hosts/c/trim_header.sh dist/c
cc -O2 -iquote dist/c hosts/c/demo.c dist/c/limiter_rt.c dist/c/liblimiter.a -o dist/demo
dist/demo
```

The demo's output begins like this. The busy guest is held to its limits, and the quiet one is always served.

```text
First second, at 1000 calls a second with a burst of 200
  busy   served 1199  throttled 98801  refused 0  credit   0
  quiet  served   50  throttled     0  refused 0  credit 199
```

**Run trim_header.sh after every release, or the hypervisor can lose its own checks.** As Stet writes it, the header includes any `<assert.h>` and `<setjmp.h>` that the compiler can find, even under `-ffreestanding`, and that replaces a hypervisor's own `assert`. With `-DNDEBUG` its checks then vanish with no warning. Without, it may fail to link on `__assert_fail`. Either way, its own `jmp_buf` or `static_assert` may clash.

Once it's trimmed, the header's own names all begin with `limiter_`, so a file that wants the C library's `assert` has to include that itself. It still includes `<stdbool.h>`, `<stddef.h>` and `<stdint.h>`, which come with the compiler. Take `bool`, `uint64_t` and their other names from those, since a different definition of one would clash.

## Decide each hypercall
Give each vCPU a bucket when it starts, and call `may_serve` before each hypercall. The library has no clock of its own, so the hypervisor passes it `now`, a *reading* of the host's clock in ticks.

```c
#include "limiter.h"

struct vcpu {
  limiter_Bucket bucket;
  uint32_t burst;  // The bucket's, for sizing a batch's pieces. Set it wherever the limits are set.
};

// The hypervisor provides these.
void report_clock_fault(struct vcpu *vcpu);
void wake(struct vcpu *vcpu);  // If it's parked, cancels any timer and has it ask again.

bool start_vcpu(struct vcpu *vcpu, uint64_t ticks_per_second, uint64_t now) {
  limiter_Limits limits = {.calls_per_second = 1000, .burst = 200};
  limiter_BucketOrNone made = limiter_Bucket_new(&limits, ticks_per_second, now);
  if (!made.is_some) return false;
  vcpu->bucket = made.value;
  vcpu->burst = limits.burst;
  wake(vcpu);  // A batch may be parked on the old bucket.
  return true;
}

bool may_serve(struct vcpu *vcpu, uint64_t now) {
  limiter_Verdict verdict = limiter_Bucket_decide(&vcpu->bucket, now);
  if (verdict == limiter_Verdict_clock_went_backwards) report_clock_fault(vcpu);
  return verdict == limiter_Verdict_serve;
}
```

The library has six functions, whose names begin with `limiter_Bucket_`.

| Function | What it does |
|-|-|
| `new(&limits, ticks_per_second, now)` | It makes a full bucket, and returns none only if `ticks_per_second` is 0. |
| `decide(&bucket, now)` | It returns `serve`, `throttle` or `clock_went_backwards`. A hypercall that's served costs one *unit* of credit. |
| `request(&bucket, least, most, now)` | It grants a costly hypercall from `least` to `most` units, or says when to come back. See [Charge a batch by its cost](#charge-a-batch-by-its-cost). |
| `give_back(&bucket, unused, now)` | It returns the unused units of a grant to the credit. |
| `set_limits(&bucket, &limits, now)` | It returns `applied` or `clock_went_backwards`. See [Choose a vCPU's limits](#choose-a-vcpus-limits). |
| `available_calls(&bucket)` | It returns the whole calls in credit, as of the last reading. |

Use a bucket from one thread at a time, and give it readings from one clock. Before you build the library into a hypervisor, read [REFERENCE.md](REFERENCE.md). It has the compiler's flags, the stack that a call needs, the rules for clocks and threads, and every answer that a request can get.

## What's proved
`stet prove` proves these promises for a bucket that `new` made, with any limits, frequency and readings. Time is as the readings show it, except under "In true time". A *step* is how far the clock's reading moves at a time, which can be many ticks.

Each promise says where it's stated. One about a single call is a claim in limiter.stet, where most have a label such as **Cap**. One about a run of calls is a *law*, which is a function in laws/. A law whose name begins with `noisy_guest`, `quiet_guest`, `busy_guest` or `parked_guest` is in the file of that name, and the other two are in laws/one_request.stet.

### Each call
- A vCPU's credit never exceeds its cap, however long it sat idle and however its limits change. See the **Cap** claims on `Bucket`.
- Refilling in one step gives the same credit as refilling one tick at a time, and a hypercall is served exactly when that credit pays for it. See `in_one_step` in refill.stet, and the **Refill** claim on `decide`.
- A reading is refused exactly when it's earlier than that vCPU's last one, and then nothing changes. See the **Clock** claims on each function that changes a bucket.
- Deciding a hypercall or a request, or giving back, never allocates or frees memory, never panics, and always returns. See the first three claims on each of those, and the line `must not panic`.

### Each request
- A request is refused for the clock, found invalid or granted exactly when [its table of answers](REFERENCE.md#the-answers-to-a-request) says, and changes only what that table says. See the claims on `request`.
- The reading to wait for is exact. Left alone, the same request is granted then or at any later reading, and at no earlier one. After never, no reading would do. The law is `waiting_guest_is_told_the_exact_reading`.

### Giving back
- If nothing else has reached the bucket since the grant, the vCPU is left with exactly the credit that it would have if it had been granted only what it used. If it's also still the grant's reading, all of the unused units come back. The law is `interrupted_guest_pays_exactly_what_it_used`.
- Whatever has happened since, the credit rises by the units given back, up to a limit: what requests were charged, less what has already come back or would have spilled over the cap. The answer is the rise in whole units, and never more than was given back. See the **Refund** claims on `give_back`, and those on the other functions for the limit.
- Until units are given back, they make no difference to whether a hypercall or a request is granted, or to what it's charged. See the **Refill** and **Charge** claims on `decide` and `request`.

### A noisy guest
- Over any stretch of time, however a guest mixes requests and ordinary hypercalls, it gets no more units than the burst that it had at the start, plus what each rate earned while it was in force. So changing the limits never hands out a unit. The law is `noisy_guest_gets_at_most_what_is_earned`, and `noisy_guest_gets_at_most_the_fastest_rate` checks it in plain numbers.
- That holds whatever is given back, and whenever. Units given back come off the count, but only as far as requests were granted units in that stretch. The same laws say so.

### A quiet guest
These hold if its burst isn't 0 at any time in its pause.
- A hypercall that comes at least 1/rate seconds after the vCPU's last reading is served. The law is `quiet_guest_is_served_after_a_pause`.
- Changing the limits doesn't restart the pause. A call is served if the rates in force since the guest's last call have earned it, as they have after 1/rate seconds at the lowest of them. The laws are `quiet_guest_is_served_across_changes` and `quiet_guest_is_served_at_the_slowest_rate`.
- Its first call needs no pause, if its burst hasn't been 0 since `new`. The law is `quiet_guest_is_served_its_first_call`.

### A busy guest
While its limits aren't changed, it's served every whole call that its rate earns from its first call to its last, if either of these holds:
- Its burst is at least 2, and its calls are never more than 1/rate seconds apart. The law is `busy_guest_gets_at_least_when_steady`.
- It calls until it's throttled, each time at a single reading, and always comes back before its rate has earned more than its burst less 1. Then it also gets all the calls that it had in credit. The law is `busy_guest_gets_at_least_when_greedy`.

### A parked guest
A guest is *parked* when the hypervisor stops it until the reading that its request was told to wait for. While its limits aren't changed and its burst is [as advised](#how-large-to-make-the-burst), it loses none of its rate. It keeps the units that `available_calls` showed before its first request, and every whole unit earned from that request to the bucket's last reading. Each was either granted and not given back, or is still in the bucket.

That holds in either of these cases. *On time* means less than a step of the clock plus the timer's lateness after the reading that it was last told to wait for.
- It repeats one request until it must wait, each time at a single reading, and gives nothing back. It comes back on time, and not early. Then what's still in its bucket is less than its least. The law is `parked_guest_gets_at_least_when_repeating`.
- Its requests differ, or its work takes time, or stops early and the rest is given back before the next request. Each request and each giving back is on time, allowing an extra 1/rate seconds for each unit used since the wait. The extra time is rounded down to whole ticks. Before its first wait, it has only the extra time, counted from its first request. The law is `parked_guest_gets_at_least_when_working`.

### In true time
These hold on a clock whose readings lag by up to a step, while the limits aren't changed.
- Over any stretch of time, a noisy guest gets no more units than its burst, plus what its rate earns in that time and one step of the clock. Units are counted as they are for a noisy guest above. The law is `noisy_guest_gets_at_most_in_true_time`.
- A guest that starts with a full bucket, and leaves 1/rate seconds between calls, is never throttled if its burst is at least 1 more than a step earns. The law is `quiet_guest_is_served_in_true_time`.
- A guest that calls at least every 1/rate seconds is served every whole call that its rate earns, from its first call until a step before its last, if its burst is at least 2 more than a step earns. The law is `busy_guest_gets_at_least_in_true_time`.

### A cleared bucket
A *cleared* bucket is one whose fields are all 0, so `new` didn't make it. It never serves a call, never grants a request or has it wait, never panics, and has 0 calls available, whatever limits it's given later. Nothing comes back to it. See `is_cleared`, and the claims that name it.

### Where the proofs stop
- The proofs are about the Stet source, and not the machine code or the generated C interface.
- They say nothing of a bucket that was neither made by `new` nor cleared, or of one that two threads use at once.
- Each promise that a guest is served assumes that none of its calls is refused for an earlier reading.
- The promises to quiet and busy guests are for one that makes no requests and gives nothing back meanwhile, since those change the same credit. The promise to a parked guest is for one that makes no ordinary hypercalls.
- They take the hypervisor's word for what wasn't used. The bound on a noisy guest only limits its real work if the hypervisor gives back true numbers, each one once, and before that vCPU's next request.
- A unit counts when it's granted, however much later its work is done. So a guest that can put off granted work can do it together with its next burst.
- They don't cover the hypervisor's timer, or its parking, waking and counting of entries. The example that does those is only tested.
- They start again at each `new`, which hands out a full burst. So don't let a guest cause one, as by resetting its vCPU, and change limits with `set_limits`.
- Across a change of limits, they don't cover a busy or parked guest's whole share, or the promises in true time. Lowering the cap drops credit on purpose.

## What's only tested
`stet test --scripts` runs the tests. test/hosts.sh calls the built library from C, through the header as Stet writes it, and checks these:
- The machine code agrees with a model on twelve million random steps, with requests and giving back among them, and numbers of every size.
- A request's time doesn't grow with its cost or its wait, so a million of the largest are answered within seconds. The same goes for giving back.
- A bucket of all zero bytes is a cleared one, and serves nothing.
- vCPUs on separate threads each get exactly their share.
- The demo prints what it should, and the library needs no outside symbol.

test/release.sh runs this page's commands, and then the checks in test/release/:
- This page's C examples pass their tests. In 20,000 random runs of them, with any limits and with early readings, no batch fails or is left with nothing to resume it, and a change of limits or a giving back says that it's done exactly when it is.
- The released header lists no claim as unproved, and this page names every law and no other.
- The trimmed header leaves a hypervisor's names alone, in freestanding and hosted builds, with and without `-DNDEBUG`.
- On x86-64, a hypervisor that has its own `assert` and no C library runs, and so do the examples when they're built without SSE. The library's machine code names no vector or x87 register, and REFERENCE.md gives the header's stack sizes and its warning.

## What's checked at run time, and what isn't
The header's `set_limits` stops the process if its `limits` pointer points into the bucket, which takes a cast. Nothing checks that the hypervisor passes valid pointers, a valid bucket or true readings, that what it gives back wasn't used, or that it obeys the verdict. The library hasn't been run inside a real hypervisor.

## Charge a batch by its cost
A request names the least and the most units that it will take, and they come from the same credit as ordinary hypercalls. The two are equal for work that can't be split. For a batch that can be continued later, the least is the smallest piece worth doing. A grant is paid for before its work is done, so once the work has stopped, give back the units that are left.

This continues the first example. It parks a vCPU that has to wait, gives back what wasn't used, and changes the limits.

```c
// The hypervisor provides these too.
void park_until(struct vcpu *vcpu, uint64_t reading);  // Stops the vCPU, and sets a timer to wake it.
void park(struct vcpu *vcpu);  // Stops the vCPU with no timer, until `wake`.
void fail_hypercall(struct vcpu *vcpu);  // Returns an error to the guest.

// Returns how many of a batch's entries to do now, at a unit each. Call it again for the rest,
// after `work_stopped` if any were granted, or when the vCPU is woken.
uint32_t entries_to_do(struct vcpu *vcpu, uint32_t entries_left, uint64_t now) {
  // The smallest piece is 50, or the burst or the entries left if either is smaller.
  uint32_t least = 50;
  if (least > vcpu->burst) least = vcpu->burst;
  if (least > entries_left) least = entries_left;
  if (least == 0) least = 1;  // On a burst of 0 that's never granted, where 0 would be invalid.

  limiter_Answer answer = limiter_Bucket_request(&vcpu->bucket, least, entries_left, now);
  switch (answer.kind) {
    case limiter_Answer_granted: return answer.granted;
    case limiter_Answer_wait_until: park_until(vcpu, answer.wait_until); break;
    case limiter_Answer_never_granted: park(vcpu); break;  // It's paused, under these limits.
    case limiter_Answer_invalid: fail_hypercall(vcpu); break;  // The batch is empty.
    case limiter_Answer_clock_went_backwards:
      park_until(vcpu, now + 1);  // This can't wrap, since there has been a later reading.
      report_clock_fault(vcpu);
      break;
  }
  return 0;
}

// Gives back the granted entries that the work didn't get to, because one failed or the vCPU was
// preempted. `tried` is at most `granted`, and includes an entry that failed.
// Returns false if it wasn't done. Repeat it then, with a fresh reading, before the next request.
bool work_stopped(struct vcpu *vcpu, uint32_t granted, uint32_t tried, uint64_t now) {
  limiter_Refund refund = limiter_Bucket_give_back(&vcpu->bucket, granted - tried, now);
  if (refund.kind == limiter_Refund_clock_went_backwards) report_clock_fault(vcpu);
  return refund.kind == limiter_Refund_came_back;
}

// Returns false if it wasn't done, so the old limits still hold. Repeat it with a fresh reading.
bool change_limits(struct vcpu *vcpu, limiter_Limits limits, uint64_t now) {
  if (limiter_Bucket_set_limits(&vcpu->bucket, &limits, now) != limiter_LimitsChange_applied) {
    report_clock_fault(vcpu);
    return false;
  }
  vcpu->burst = limits.burst;
  wake(vcpu);  // It was parked under the old limits.
  return true;
}
```

- A woken vCPU always has to ask again, since nothing was reserved for it. If it's woken too soon, it's given the same reading.
- **Ordinary hypercalls can put off a waiting request for ever,** since they spend the credit that it's waiting for. If they come as fast as the rate earns them, the request is told a later reading each time that its timer wakes it.
- **A rate or a burst of 0 pauses a batch, and doesn't fail it.** Once its next piece can't be granted under those limits, it stays parked with no timer, until a change of limits or a new bucket wakes it. So does a batch on a cleared bucket. Only an empty batch fails.

REFERENCE.md says what else a hypervisor has to do when it [parks a vCPU](REFERENCE.md#parking-and-waking) and when it [gives back](REFERENCE.md#giving-back).

## Choose a vCPU's limits
A rate or a burst is any 32-bit number. A rate of 0 never refills, and a burst of 0 serves nothing.

### How large to make the burst
A guest may get less than its rate if its burst is too small, since credit over the cap is dropped, even a fraction of a call. How much it needs depends on the clock's step, which is how far the reading moves at a time. If a guest makes requests, use the larger of these two.

- **For ordinary hypercalls, set the burst to at least 2 more than the rate earns in one step of the clock,** rounded up. If a throttled guest has to wait before it calls again, add what that wait earns. At 1000 calls a second, that's a burst of 3 on a cycle counter, and 6 on a nanosecond clock that moves every 4 ms.
- **For requests, set the burst to at least the largest least, plus what the rate earns in one step of the clock and the timer's lateness together,** rounded up. Otherwise the bucket can fill while the vCPU is parked. Lateness is the longest that a vCPU takes to ask again, once the clock has reached the reading that it was given. For a least of 50, at 1000 a second, with a timer up to 2 ms late, that's a burst of 53 on a cycle counter, and 56 on a nanosecond clock that moves every 4 ms. In the example, a burst below 50 makes the pieces smaller, so the guest is only slower.

A burst that's too small for the clock is accepted with no warning, since the library isn't told the step. With a burst of 1, a guest that calls at its rate, or slightly faster, may get only half of it. One that makes its allowed 7 calls a second on a 3 GHz clock is served 4.

**On a coarse clock, a guest can get more than its burst at once.** In any stretch of true time, while the limits aren't changed, it gets at most the burst, plus what the rate earns in that time and one step of the clock. At 1000 calls a second, with a burst of 6 on a clock that moves every 4 ms, 10 calls can be served in an instant: 6 just before a step, and 4 just after it.

### What a change of limits does
- The time up to the change earns at the old limits. Credit over a lowered cap is dropped, and a raised cap has to be earned.
- Raising the burst doesn't top up a guest whose rate is 0, though the answer is `applied`. The new room has to be earned, and that rate earns nothing. A guest that has spent a burst of 5 is still throttled after it's raised to 100, until it's given a rate.
- A raised rate or a lifted cap counts only from the change. So a guest that has paused for 1/rate seconds at the new rate can still be throttled just after one.
