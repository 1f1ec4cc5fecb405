# Notes

## Open questions about the spec
- **Is "the last reading" each vCPU's own, or the whole host's?** It's taken to be each vCPU's own. Two processors that read one good clock can reach the library in either order, so a shared last reading would refuse honest calls, and would need a lock that a noisy guest could hog.
- **What should a reading far in the future do?** It looks just like a long idle gap, so it's accepted and fills the bucket. If it was a glitch, the true readings after it are earlier, and are refused until the hypervisor makes that vCPU a new bucket. The same goes for a clock that wraps or is reset.
- **Does a raised rate or a lifted cap of 0 count for a pause that has already begun?** It's taken to count only from the change. So a guest that waits 1/rate seconds at the new rate can still be throttled just after one. Serving it would hand out credit that no rate had earned, against rule 5.
- **Should a burst that's too small for the clock be refused?** It's accepted, since the library isn't told how far the clock moves at a time, and a cap is never exceeded. So a guest can be throttled below its rate with no warning: with a burst of 1, one that makes its allowed 7 calls a second on a 3 GHz clock is served 4. README.md says what burst to set.
- **Should `set_limits` refuse a cleared bucket?** It answers `applied`, though that bucket goes on serving nothing. So a hypervisor that forgot `new` sees a guest that's always throttled, and no error. Refusing would add a third answer for C callers to handle.

## Rules that must always hold
1. A vCPU's credit never exceeds its cap, however long it sat idle.
2. Refilling an idle gap in one step gives the same credit as refilling one tick at a time.
3. A clock reading earlier than the last one is refused as it arrives, and changes nothing.
4. Deciding a hypercall never allocates or frees memory, and never crashes or hangs the hypervisor.
5. A noisy guest is never served more than its cap plus what its rate has earned. That holds across changes of limits: the cap is the one that it started with, and each rate earns while it's in force.
6. A guest that keeps to its rate, by leaving 1/rate seconds between calls, is never throttled unless its cap is 0. That's in time as the readings show it. In true time, it has to start with a full bucket, whose cap is at least 1 more than a step of the clock earns. A change of limits doesn't restart the pause: each rate counts while it's in force, and only time up to the end of a cap of 0 is lost.
7. A busy guest gets its whole rate, if its cap leaves room for what's earned between its calls, and in a step of the clock (README.md says how much).

## Other rules
- A reading equal to the last one is accepted, and earns nothing.
- A throttled hypercall costs no credit, but its reading counts as the last one.
- Changing the limits counts as a reading too, so it's refused if its reading is earlier than the last one.
