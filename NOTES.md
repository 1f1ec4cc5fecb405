# Notes

## Open questions about the spec
- **Does rule 12 cover a hypervisor's own `bool`, `size_t` or `uint64_t`?** I took it not to. The library's interface is written in those, so the header still includes the compiler's three headers for them, and README.md says to take them from there.

## Rules that must always hold
1. A vCPU's credit never exceeds its cap, however long it sat idle.
2. Refilling an idle gap in one step gives the same credit as refilling one tick at a time.
3. A clock reading earlier than the last one is refused as it arrives, and changes nothing.
4. Deciding a hypercall or a request, or giving back, never allocates or frees memory, and never crashes or hangs the hypervisor. No request takes time in proportion to its cost or its wait.
5. A noisy guest never gets more units than its cap plus what its rate has earned, however it mixes requests and ordinary hypercalls, which cost a unit each. That holds across changes of limits: the cap is the one that it started with, and each rate earns while it's in force. It holds over any stretch of time, and units that were granted in it and given back unused don't count. That's in time as the readings show it. In true time, while the limits aren't changed, it gets at most its cap, plus what its rate earns in that time and one step of the clock. All of this relies on the hypervisor to give back a true number, once, before that vCPU's next request.
6. A guest that keeps to its rate, by leaving 1/rate seconds between ordinary hypercalls and making no requests, is never throttled unless its cap is 0. That's in time as the readings show it. In true time, it has to start with a full bucket, whose cap is at least 1 more than a step of the clock earns. A change of limits doesn't restart the pause: each rate counts while it's in force, and only time up to the end of a cap of 0 is lost.
7. A busy guest gets its whole rate, if its cap leaves room for what's earned between its calls, and in a step of the clock (README.md says how much).
8. The reading to wait for is exact: left alone, the same request is granted then or at any later reading, and at no earlier one. Never means that no reading would do.
9. A guest that asks until it must wait, and comes back when it's told, loses none of its rate, if its burst is as README.md advises and its limits don't change. That holds if its work stops early too, so long as it gives back the rest in time (README.md says by when).
10. Giving back at the reading of the grant leaves the vCPU with exactly the credit that it would have if it had been granted only what it used.
11. A hypervisor that gives nothing back gets the answers that it got before it could, and builds unchanged.
12. A hypervisor that follows README.md keeps its own checks and names, in every build. One that builds without README.md's step for that still builds unchanged.
13. In README.md's example, an early reading is refused and reported, but loses nothing. The caller of a change of limits or a giving back is told that it wasn't done, and a batch asks again without waiting for a change of limits.
14. In README.md's example, no limits and no reading make a batch that has entries left fail, or leave it with nothing to resume it. A small burst only slows it. If it can't be granted under today's limits, it's parked with no timer, until a change of limits or a new bucket wakes it.
15. Units that are given back and don't fit under the cap are dropped, as when the bucket refilled during the work. The bucket ends exactly full, so it loses its fraction. The answer is the rise in whole units available: with 45.5 in credit and a cap of 50, giving back 10 answers 5.
16. Units that would have spilled earlier don't come back either, as when a bucket fills during the work, and is then spent by ordinary hypercalls or has its cap raised.
17. No more comes back than requests were granted, less what has come back already. The excess is ignored, and isn't an error.

## Other rules
- A reading equal to the last one is accepted, and earns nothing.
- A throttled hypercall costs no credit, but its reading counts as the last one.
- Changing the limits counts as a reading too, so it's refused if its reading is earlier than the last one.
