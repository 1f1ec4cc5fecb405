# Notes

## Open questions about the spec
None. The owner settled the last five as the program behaves, and README.md gives each limit.

## Rules that must always hold
1. A vCPU's credit never exceeds its cap, however long it sat idle.
2. Refilling an idle gap in one step gives the same credit as refilling one tick at a time.
3. A clock reading earlier than the last one is refused as it arrives, and changes nothing.
4. Deciding a hypercall or a request never allocates or frees memory, and never crashes or hangs the hypervisor. No request takes time in proportion to its cost or its wait.
5. A noisy guest never gets more units than its cap plus what its rate has earned, however it mixes requests and ordinary hypercalls, which cost a unit each. That holds across changes of limits: the cap is the one that it started with, and each rate earns while it's in force.
6. A guest that keeps to its rate, by leaving 1/rate seconds between ordinary hypercalls and making no requests, is never throttled unless its cap is 0. That's in time as the readings show it. In true time, it has to start with a full bucket, whose cap is at least 1 more than a step of the clock earns. A change of limits doesn't restart the pause: each rate counts while it's in force, and only time up to the end of a cap of 0 is lost.
7. A busy guest gets its whole rate, if its cap leaves room for what's earned between its calls, and in a step of the clock (README.md says how much).
8. The reading to wait for is exact: left alone, the same request is granted then or at any later reading, and at no earlier one. Never means that no reading would do.
9. A guest that asks until it must wait, and comes back when it's told, loses none of its rate, if its burst is as README.md advises and its limits don't change.

## Other rules
- A reading equal to the last one is accepted, and earns nothing.
- A throttled hypercall costs no credit, but its reading counts as the last one.
- Changing the limits counts as a reading too, so it's refused if its reading is earlier than the last one.
