# Reviews

## 2027-01-07, at ddd1e12
**I found no bug in the library.** Three sentences that README.md called proved said more than their claims, and are corrected.

### What I tried
All of it was on the freestanding x86-64 release, through its C header. I didn't try arm64.
- The ticket's seven cases, and README.md's commands and demo.
- Three million steps against a model in exact fractions, with numbers around each power of two, and readings a tick either side of each wait. Each giving back left the credit of a twin that was charged only what was used, even with hypercalls and changes of limits during the work.
- Over 20 million buckets built to hold a known number of units, with frequencies at the edges of long division.
- 20,000 calls with the memory under the stack pointer overwritten after every instruction, as an interrupt would, on a bucket aligned to only 8 bytes. No answer changed. None took more than 104 bytes of stack or 245 instructions. A decision takes 4 ns, whether the gap is a tick or half a minute.
- Compiling and linking with a kernel's flags and no C library, at -O0, -Os and -O2, and compiling the header as C++.

### Where README.md promised too much
In each case the library does as it should, since the credit would have gone over the cap. The clock has 1000 ticks a second, and the bucket is new at 0. "1 to 99" is a least and a most.
1. **A parked guest's time for its work is only proved in whole ticks, rounded down.** Take a rate of 900, a punctual timer, a largest least of 5 and the advised burst of 6. The guest empties its bucket, asks for 5, and must wait until 6. At 6 it's granted 1, and at 8 it asks for 1 to 99, and starts over. That's less than a step plus 1/rate seconds after 6, so README.md promised 9006 units by 10,000. It got 8756, and at a rate of 999 it loses 12%. Coming back a tick sooner, it loses nothing.
2. **A busy guest that calls until it's throttled has to do so at a single reading.** With a rate of 100 and a burst of 10, a guest empties its bucket, makes one call 90 ticks later, and calls until it's throttled 90 ticks after that. Ten such rounds were served 120 calls, where README.md could be read as promising 190.
3. **All unused units come back at the grant's reading only if nothing else reached the bucket.** With a rate of 100 and a burst of 50, all at 0: 50 is granted, the burst is lowered to 10, and 47 are given back. 10 come back.

### For the owner to decide
These look deliberate, and README.md or NOTES.md names most of them. Unless it says otherwise, the rate is 100 and the burst is 50, on the same clock.
- **A wrong giving back is accepted with no warning, and buys free work.** At 0, 50 is granted and 20 are used. Giving back 30 twice answers 30 and then 20, and the bucket is full again. Giving back 0 doesn't close a grant either: 50 can still come back after it.
- **Giving back after the next request buys a second burst.** 50 is granted at 0, and 50 more at 500. Giving back the first 50 at 500 lets 50 more be granted there, so 100 at one reading.
- **Units count when they're granted, and a grant never expires.** A guest that's granted 50 at 0, and does that work at 500, can be granted 50 more at 500. README.md now says so.
- **Fewer come back than the ticket says, if they'd have spilled.** 50 is granted at 0, and 50 ordinary hypercalls are served at 500. Giving back 30 then answers 0. And with 45.5 in credit, giving back 10 answers 5, though the credit rose by 4.5. NOTES.md asks about both.
- **A waiting request can wait forever,** since nothing is reserved. With an ordinary hypercall every 10 ticks on an emptied bucket, a request for 50 was put off for all 10 seconds that I tried.
- **README.md's batch example fails every batch of 50 or more if the burst is below 50,** since its least is fixed. With a burst of 49, 50 to 512 is never granted, though a piece of 49 would be. So an operator who lowers a burst that far gives the guest errors, and doesn't just slow it.
- **One false reading far in the future stops a vCPU until it gets a new bucket.** After a reading of 2^63, `decide`, `give_back` and `set_limits` refuse every true one.
- **A burst that's too small loses rate with no warning.** With a burst of 1, a guest that makes its allowed 7 calls a second on a 3 GHz clock is served 4.
