# Notes

## Rules that must always hold
1. A vCPU's credit never exceeds its cap, however long it sat idle.
2. Refilling an idle gap in one step gives the same credit as refilling one tick at a time.
3. A clock reading earlier than the last one is refused as it arrives, and changes nothing.
4. Deciding a hypercall or a request, or giving back, never allocates or frees memory, and never crashes or hangs the hypervisor. No request takes time in proportion to its cost or its wait.
5. A noisy guest never gets more units than its cap plus what its rate has earned, however it mixes requests and ordinary hypercalls, which cost a unit each. That holds across changes of limits: the cap is the one that it started with, and each rate earns while it's in force. It holds over any stretch of time, and units that were granted in it and given back unused don't count. That's in time as the readings show it. In true time, while the limits aren't changed, it gets at most its cap, plus what its rate earns in that time and one step of the clock. All of this relies on the hypervisor to give back a true number, once, before that vCPU's next request.
6. A guest that keeps to its rate, by leaving 1/rate seconds between ordinary hypercalls and making no requests, is never throttled unless its cap is 0. That's in time as the readings show it. In true time, it has to start with a full bucket, whose cap is at least 1 more than a step of the clock earns. A change of limits doesn't restart the pause: each rate counts while it's in force, and only time up to the end of a cap of 0 is lost.
7. A busy guest gets its whole rate, if its cap leaves room for what's earned between its calls, and in a step of the clock (README.md says how much).
8. The reading to wait for is exact: left alone, the same request is granted then or at any later reading, and at no earlier one. Never means that no reading would do.
9. A guest that asks until it must wait, and comes back when it's told, loses none of its rate, if its burst is as README.md advises and its limits don't change. That holds if its work stops early too, so long as it gives back the rest in time (README.md says by when).
10. Giving back returns the unused units as far as they were granted, and would still be under the cap if they had never left.
    - At the reading of the grant, that leaves the vCPU with exactly the credit that it would have if it had been granted only what it used.
    - Units that don't fit under the cap are dropped. The bucket then ends exactly full, so it loses its fraction. Units that would have spilled earlier don't come back either, even if ordinary hypercalls or a raised cap have made room since.
    - No more comes back than requests were granted, less what has come back already. The excess is ignored, and isn't an error.
    - The answer is the rise in whole units available.
11. A hypervisor that follows README.md keeps its own checks and names, in every build.
12. In README.md's example, nothing is lost, whatever the limits and the readings. A batch that has entries left never fails, and always has something to resume it.
    - An early reading is refused and reported. The caller of a change of limits or a giving back is told that it wasn't done, and a batch asks again without waiting for a change of limits.
    - A small burst only slows a batch. One that can't be granted under today's limits is parked with no timer, until a change of limits or a new bucket wakes it.

## Other rules
- A reading equal to the last one is accepted, and earns nothing.
- A throttled hypercall costs no credit, but its reading counts as the last one.
- The reading of a change of limits counts as the last one too.
