# Per-vCPU hypercall limiter

A library that a hypervisor written in C calls before it serves each hypercall, so that one noisy guest can't starve the rest. Each vCPU has a token bucket that refills at its rate, up to its burst cap. A decision takes a few nanoseconds, however long the vCPU was idle, and the library needs no heap and no C library.

## Build it, and run the demo
The demo, hosts/c/demo.c, simulates a busy guest, a quiet one, and a batching one that's parked between pieces.

```sh
stet release limiter.stet --lib c --freestanding -o dist/c
cc -O2 -iquote dist/c hosts/c/demo.c dist/c/limiter_rt.c dist/c/liblimiter.a -o dist/demo
dist/demo
```

It begins:

```text
First second, at 1000 calls a second with a burst of 200
  busy   served 1199  throttled 98801  refused 0  credit   0
  quiet  served   50  throttled     0  refused 0  credit 199
```

In a hypervisor, compile limiter_rt.c with `-ffreestanding`. If you build for x86-64 without SSE, add `'-D__builtin_ia32_stmxcsr()=0'` wherever the header is included. The header names that builtin, though this library never uses it.

## Use it
```c
#include "limiter.h"

struct vcpu { limiter_Bucket bucket; };

bool start_vcpu(struct vcpu *vcpu, uint64_t ticks_per_second, uint64_t now) {
  limiter_Limits limits = {.calls_per_second = 1000, .burst = 200};
  limiter_BucketOrNone made = limiter_Bucket_new(&limits, ticks_per_second, now);
  if (made.is_some) vcpu->bucket = made.value;
  return made.is_some;
}

bool may_serve(struct vcpu *vcpu, uint64_t now) {
  return limiter_Bucket_decide(&vcpu->bucket, now) == limiter_Verdict_serve;
}
```

| `limiter_Bucket_…` | What it does |
|-|-|
| `new(&limits, ticks_per_second, now)` | Makes a full bucket. It's none only if `ticks_per_second` is 0. |
| `decide(&bucket, now)` | Returns `serve`, which costs one call's credit, `throttle` or `clock_went_backwards`. |
| `set_limits(&bucket, &limits, now)` | Returns `applied` or `clock_went_backwards`. Time up to `now` earns at the old limits. Credit over a lowered cap is dropped, and a raised cap has to be earned. |
| `available_calls(&bucket)` | Returns the whole calls in credit, as of the last reading. |

- Rates and bursts are any 32-bit number, and readings and frequencies any 64-bit one. A rate of 0 never refills, and a burst of 0 serves nothing.
- **Set the burst to at least 2 more than the rate earns in one step of the clock,** rounded up, or a guest may get less than its rate. A step is how far the reading moves at a time, which can be many ticks. At 1000 calls a second, that's a burst of 3 on a cycle counter, and 6 on a nanosecond clock that moves every 4 ms. If a throttled guest has to wait before it calls again, add what that wait earns.
- A burst that's too small for the clock is accepted with no warning, since the library isn't told the step. With a burst of 1, a guest that makes its allowed 7 calls a second on a 3 GHz clock is served 4.
- Credit over the cap is dropped, even a fraction of a call. So with a burst of 1, a guest that calls at its rate, or slightly faster, may get only half of it.
- A raised rate or a lifted cap counts only from the change. So a guest that has paused for 1/rate seconds at the new rate can still be throttled just after one.
- Only `new` makes a bucket that serves calls. One of all zero bytes, as in a cleared vCPU struct, serves nothing and has 0 calls available, even after `set_limits` has answered `applied`. Never pass any other bytes, such as uninitialized memory or a bucket that a guest could write to. Nothing checks them, so they may serve without limit or stop the hypervisor.
- Use a bucket from one thread at a time. If an operator's thread calls `set_limits`, lock that vCPU's bucket, and read the clock inside the lock. Different vCPUs need no lock between them.
- The last reading is each vCPU's own, so a reading that's earlier than another vCPU's is accepted.
- A vCPU's readings have to come from one clock that doesn't wrap, even if it moves between processors. If the clock is reset, make a new bucket.
- One false reading far in the future is accepted and refills the bucket, as a long idle would. Every true one after it is then refused, by `set_limits` too. The example above would take that for throttling. So report `clock_went_backwards`, and make a new bucket if it goes on.

## What's proved
These hold for a bucket that `new` made, with any limits, frequency and readings. Time is as the readings show it, except under "In true time". The laws about runs of calls are in proved.stet.

**Each call**
- A vCPU's credit never exceeds its cap, however long it sat idle and however its limits change.
- Refilling in one step gives the same credit as refilling one tick at a time, and a hypercall is served exactly when that credit pays for it.
- A reading is refused exactly when it's earlier than that vCPU's last one, and then nothing changes.
- Deciding a hypercall never allocates or frees memory, never panics, and always returns.

**A noisy guest**
- Over any stretch of time, it's served no more than the burst that it had at the start, plus what each rate earned while it was in force. So changing the limits never hands out a call.

**A quiet guest,** whose burst isn't 0 at any time in its pause
- A hypercall that comes at least 1/rate seconds after the vCPU's last reading is served.
- Changing the limits doesn't restart the pause. A call is served if the rates in force since the guest's last call have earned it, as they have after 1/rate seconds at the lowest of them.
- Its first call needs no pause, if its burst hasn't been 0 since `new`.

**A busy guest,** while its limits aren't changed, is served every whole call that its rate earns from its first call to its last, if either of these holds:
- Its burst is at least 2, and its calls are never more than 1/rate seconds apart.
- It calls until it's throttled, and always comes back before its rate has earned more than its burst less 1. Then it also gets all the calls that it had in credit.

**In true time,** on a clock whose readings lag by up to a step, and while the limits aren't changed:
- A guest that starts with a full bucket, and leaves 1/rate seconds between calls, is never throttled if its burst is at least 1 more than a step earns.
- A guest that calls at least every 1/rate seconds is served every whole call that its rate earns, from its first call until a step before its last, if its burst is at least 2 more than a step earns.

**A cleared bucket,** whose fields are all 0, never serves a call, never panics, and has 0 calls available, whatever limits it's given later.

### Where the proofs stop
- They're about the Stet source, and not the machine code or the generated C interface.
- They say nothing of a bucket that was neither made by `new` nor cleared, or of one that two threads use at once.
- Each promise that a guest is served assumes that none of its calls is refused for an earlier reading.
- They start again at each `new`, which hands out a full burst. So don't let a guest cause one, as by resetting its vCPU, and change limits with `set_limits`.
- Across a change of limits, they don't cover a busy guest's whole share, or the promises in true time. Lowering the cap drops credit on purpose.

## What's only tested
test/hosts.sh calls the built library from C, and checks that:
- the machine code agrees with a model on ten million random steps, with requests among them and numbers of every size
- a bucket of all zero bytes is a cleared one, and serves nothing
- vCPUs on separate threads each get exactly their share
- the demo prints what it should, and the library needs no outside symbol.

test/release.sh runs this page's commands and its C example, and checks that the released header lists no claim as unproved. On x86-64, it also runs the example built without SSE, and checks that the library's machine code names no vector or x87 register.

## What's checked at run time, and what isn't
The header's `set_limits` stops the process if its `limits` pointer points into the bucket, which takes a cast. Nothing checks that the hypervisor passes valid pointers, a valid bucket or true readings, or that it obeys the verdict. The library hasn't been run inside a real hypervisor.
