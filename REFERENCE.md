# Reference

These are the finer conditions for building the limiter into a hypervisor. Read [README.md](README.md) first. "The example" is the C code there.

## Building
Make the release by [README.md's commands](README.md#build-it-and-run-the-demo), and don't skip the one that trims the header.

In a hypervisor, compile limiter_rt.c with `-ffreestanding`. If you build for x86-64 without SSE, add `'-D__builtin_ia32_stmxcsr()=0'` wherever the header is included. The header names that builtin, though this library never uses it.

**Stack.** On x86-64, a call needs at most 176 bytes for the library's own frames, and 112 if it isn't `request` or `give_back`. Add what your own C takes, with the header's inline wrappers, and any interrupt handlers. The library doesn't recurse, so no input needs more. The header gives that figure as `limiter_stet_own_stack`. Its `limiter_stet_stack`, 73,728 bytes, is the same with a wide margin: leave that much if you can, since a release's checks assume it. On a small kernel stack, budget from the first, and check it in your own build's header. Nothing checks the stack at run time.

**Indirect branch tracking.** As the header warns, the archive has no IBT note, so a hypervisor that links it loses indirect branch tracking. It can keep its shadow stack, if all of its C is compiled with `-fcf-protection`, including limiter_rt.c.

## Buckets and threads
- Only `new` makes a bucket that serves calls. One of all zero bytes, as in a cleared vCPU struct, serves nothing and has 0 calls available, even after `set_limits` has answered `applied`. Never pass any other bytes, such as uninitialized memory or a bucket that a guest could write to. Nothing checks them, so they may serve without limit or stop the hypervisor.
- Use a bucket from one thread at a time. If an operator's thread calls `set_limits`, lock that vCPU's bucket, and read the clock inside the lock. Different vCPUs need no lock between them.

## Clock readings
- A reading or a frequency is any 64-bit number.
- The last reading is each vCPU's own, so a reading that's earlier than another vCPU's is accepted.
- A vCPU's readings have to come from one clock that doesn't wrap, even if it moves between processors. If the clock is reset, make a new bucket.
- One false reading far in the future is accepted and refills the bucket, as a long idle would. Every true one after it is then refused, by `set_limits` too. So report `clock_went_backwards`, as the example does, and make a new bucket if it goes on.
- **If a change of limits or a giving back is refused, repeat it with a fresh reading.** A reading can be a tick early, as when two processors' clocks differ slightly, and then the call has done nothing. Until it's repeated, a guest that was to be blocked is still served, or its unused units are still spent. A refused batch asks again by itself, a tick later, and reports each refusal. If they go on, make a new bucket. Give it the operator's latest limits, and not the first ones that `start_vcpu` has, or a blocked guest is served again.

## The answers to a request
A request's least and most are both 32-bit numbers. The answer's `kind` is the first of these that applies:

| `limiter_Answer_…` | When | What changes |
|-|-|-|
| `clock_went_backwards` | `now` is earlier than the last reading. | Nothing. |
| `invalid` | The least is 0, or above the most. | Nothing, not even the last reading. |
| `granted` | The credit covers the least. `.granted` is the most, or the whole units in credit if those are fewer. | Exactly that is charged, and any fraction is kept. |
| `wait_until` | `.wait_until` is the earliest reading at which it would be granted, if nothing is charged or given back and the limits don't change meanwhile. | `now` becomes the last reading. Nothing is charged or reserved. |
| `never_granted` | There's no such 64-bit reading, as when the least is above the burst, the rate is 0 or the bucket is a cleared one. | The same. |

Invalid, wait and never cost nothing, so a guest can repeat them as freely as throttled calls. Do none of the work before it's granted.

## Parking and waking
**After a change of limits, wake a parked vCPU to ask again.** Its reading may now be too early or too late, or the answer may be never. The same goes for a new bucket. Ask and park under the same lock as `set_limits` and the waking, or a change that comes between the two is missed.

## Giving back
Once a grant's work has stopped, give back the units that are left, as the example's `work_stopped` does. That's a 32-bit number, and may be 0. The answer's `kind` is one of these:

| `limiter_Refund_…` | When | What changes |
|-|-|-|
| `clock_went_backwards` | `now` is earlier than the last reading. | Nothing. |
| `came_back` | Otherwise. `.came_back` is how many more whole units can now be spent, by a request or by ordinary hypercalls. | Time up to `now` earns as usual, and `now` becomes the last reading. The units go back into the credit, and any fraction is kept. |

- **Fewer come back if they'd have spilled over the cap** at any time since the grant, because the bucket refilled or its cap was lowered. Only the room that was left then comes back, which may include a fraction. With 45.5 in credit and a burst of 50, giving back 10 fills the bucket, and answers 5. The rest can't be given back later.
- **Give back only what wasn't used, and before that vCPU's next request.** No more comes back than requests were granted in all, but the library can't tell which grant a unit is from, or whether it was used. An older grant's units would be taken for the newer one's, and the guest could get a second burst.
- Count an entry that failed as used. Otherwise a guest whose first entry always fails has it tried for free, as often as it likes.
