# Reviews

## 2027-01-07, at ddd1e12
**I found no bug in the library.** Three sentences that README.md called proved said more than their claims, and are corrected.

### What I tried
All of it was on the freestanding x86-64 release, through its C header. I didn't try arm64.
- The ticket's seven cases, and README.md's commands and demo.
- Three million steps against a model in exact fractions, with numbers around each power of two, and readings a tick either side of each wait. Each giving back left the credit of a twin that was charged only what was used, even with hypercalls and changes of limits during the work.
- Over 20 million buckets built to hold a known number of units, with frequencies at the edges of long division.
- 20,000 calls with the memory under the stack pointer overwritten after every instruction, as an interrupt would, on a bucket aligned to only 8 bytes. No answer changed. None took more than 104 bytes of stack or 245 instructions. A decision takes 4 ns, whether the gap is a tick or half a minute.
- Compiling and linking with a kernel's flags and no C library, at -O0, -Os and -O2, and compiling the header as C++.

### Where README.md promised too much
In each case the library does as it should, since the credit would have gone over the cap. The clock has 1000 ticks a second, and the bucket is new at 0. "1 to 99" is a least and a most.
1. **A parked guest's time for its work is only proved in whole ticks, rounded down.** Take a rate of 900, a punctual timer, a largest least of 5 and the advised burst of 6. The guest empties its bucket, asks for 5, and must wait until 6. At 6 it's granted 1, and at 8 it asks for 1 to 99, and starts over. That's less than a step plus 1/rate seconds after 6, so README.md promised 9006 units by 10,000. It got 8756, and at a rate of 999 it loses 12%. Coming back a tick sooner, it loses nothing.
2. **A busy guest that calls until it's throttled has to do so at a single reading.** With a rate of 100 and a burst of 10, a guest empties its bucket, makes one call 90 ticks later, and calls until it's throttled 90 ticks after that. Ten such rounds were served 120 calls, where README.md could be read as promising 190.
3. **All unused units come back at the grant's reading only if nothing else reached the bucket.** With a rate of 100 and a burst of 50, all at 0: 50 is granted, the burst is lowered to 10, and 47 are given back. 10 come back.

### For the owner to decide
These look deliberate, and README.md or NOTES.md names most of them. Unless it says otherwise, the rate is 100 and the burst is 50, on the same clock.
- **A wrong giving back is accepted with no warning, and buys free work.** At 0, 50 is granted and 20 are used. Giving back 30 twice answers 30 and then 20, and the bucket is full again. Giving back 0 doesn't close a grant either: 50 can still come back after it.
- **Giving back after the next request buys a second burst.** 50 is granted at 0, and 50 more at 500. Giving back the first 50 at 500 lets 50 more be granted there, so 100 at one reading.
- **Units count when they're granted, and a grant never expires.** A guest that's granted 50 at 0, and does that work at 500, can be granted 50 more at 500. README.md now says so.
- **Fewer come back than the ticket says, if they'd have spilled.** 50 is granted at 0, and 50 ordinary hypercalls are served at 500. Giving back 30 then answers 0. And with 45.5 in credit, giving back 10 answers 5, though the credit rose by 4.5. NOTES.md asks about both.
- **A waiting request can wait forever,** since nothing is reserved. With an ordinary hypercall every 10 ticks on an emptied bucket, a request for 50 was put off for all 10 seconds that I tried.
- **README.md's batch example fails every batch of 50 or more if the burst is below 50,** since its least is fixed. With a burst of 49, 50 to 512 is never granted, though a piece of 49 would be. So an operator who lowers a burst that far gives the guest errors, and doesn't just slow it.
- **One false reading far in the future stops a vCPU until it gets a new bucket.** After a reading of 2^63, `decide`, `give_back` and `set_limits` refuse every true one.
- **A burst that's too small loses rate with no warning.** With a burst of 1, a guest that makes its allowed 7 calls a second on a 3 GHz clock is served 4.

## 2027-01-07, at 28fa76e
**I found one bug, in the released header,** and no wrong answer from the limiter. This review looked where the first didn't, and didn't check README.md's proved sentences again.

### The bug: including limiter.h replaces a hypervisor's own `assert`
Make the release as README.md says. Build this, an entry point that calls `hypercall(99)`, limiter_rt.c and the archive, by gcc 12 with `-O2 -Wall -Wextra -Werror -ffreestanding -nostdlib -static`:

```c
_Noreturn void hv_panic(void);
#define assert(c) ((c) ? (void)0 : hv_panic())
#include "limiter.h"
int hypercall(unsigned index) { assert(index < 8); return index; }
```

It should link and reach `hv_panic`, as it does without the `#include`, with or without `-DNDEBUG`. README.md says that the library needs no C library, and its header shouldn't change the hypervisor's own checks.
- **With `-DNDEBUG`, the check is gone, with no warning,** and `hypercall` returns 99.
- Without it, the link fails on an undefined `__assert_fail`.
- Likewise, a hypervisor that declares its own `jmp_buf` doesn't compile.

This takes a compiler that can find a C library's headers. With `-nostdinc` and just the compiler's own, the example works, but README.md doesn't ask for that.

### What else I tried
- **The arm64 Linux release,** with its disassembly translated to C, since I had no arm64 processor or emulator. It passed the demo, hosts/c/tests.c, and 50 million buckets at the edges of its long division, which isn't x86-64's. It kept the calling convention's saved registers and alignment, and took at most 96 bytes of stack. The rest of this list is on x86-64.
- **Upgrading from 0af434a,** before giving back. Its three C callers build unchanged and pass, and both releases answered 30 million random steps alike. A bucket grew from 40 to 56 bytes, and an object that was compiled with the old header is refused at link time, even with LTO or `--gc-sections`.
- **Every state of a small bucket,** with rates and bursts up to 5 and frequencies up to 7, under any mix of calls, requests, changes of limits and true giving back. In all 189,588, the credit was under or at the cap, and once the rest was given back, it was that of a twin charged only what was used.
- **README.md's example as a whole hypervisor,** in 20,000 runs with clock steps up to 10 ms, late timers, work that takes time and stops early, and the advised burst. No unit was lost or gained. With an operator's thread changing the limits under a lock, also in mid-work, the guest never beat its rate, and ThreadSanitizer found nothing.
- The demo under the address, undefined-behavior and thread sanitizers, with LTO, as a static PIE and as C99, and a link at a kernel's high address.

### For the owner to decide
These are besides the first review's. They follow from README.md, but could hurt. Unless it says otherwise, the rate is 100, the burst is 50 and the clock has 1000 ticks a second.
- **In README.md's example, a reading that's one tick early drops what the call was for,** as when two processors' clocks differ slightly. Each only calls `report_clock_fault`, and tells its caller nothing more. After a hypercall at 100, `change_limits` to a burst of 0 at 99 is lost, and the guest is served at 101. After a grant of 50 at 100, `work_stopped` at 99 loses the 49 unused units. And `entries_to_do` at 99 neither parks the vCPU nor fails its batch, so no timer will resume it.
- **Pausing a guest with a rate of 0 fails its parked batch,** in the same example. A guest is granted 50 at 0, and parked until 500. The rate is set to 0 at 100, which wakes it, and its hypercall fails with 50 entries done.
- **With a rate of 0, raising the burst does nothing,** though it's answered `applied`. A guest that has spent a burst of 5 is still throttled a million ticks after it's raised to 100. So a fixed quota can't be topped up that way.
- **On a coarse clock, a noisy guest gets more than its burst at once.** At 1000 a second, with the advised burst of 6 on a clock that moves every 4 ms, 10 calls are served just either side of a step. The bound is only in readings, and README.md gives none in true time.
