// What no guest should ever suffer or get away with, stated in calls and ticks and not in the
// bucket's own arithmetic. Each law is a function that calls the real methods, and is only there to
// be proved. README.md names the law beside each promise.
//
// A law that requires `ticks_per_second > 0` is about a bucket that `new` made.
//
// The tests beside each file of laws show that real runs meet its `require` lines, and reach its
// bounds.

import ./laws/busy_guest
import ./laws/noisy_guest
import ./laws/one_request
import ./laws/parked_guest
import ./laws/quiet_guest
