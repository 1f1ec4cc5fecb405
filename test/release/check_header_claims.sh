# Checks the claims that the header lists, since it's what a hypervisor's authors read.
. test/release/helpers.sh

if grep -A3 'not proved:' $header; then fail "the header lists the claims above as not proved"; fi

# Each export that can change a bucket has the Clock claim, including any that's added later. An
# export's claims are in the comment above it, and a blank line comes before that.
claim='// - `@last_reading >= old @last_reading and @ticks_per_second == old @ticks_per_second`'
awk -v claim="$claim" '
  /^$/ { has_claim = 0 }
  index($0, claim) == 1 { has_claim = 1 }
  /^static inline .*[(,] ?limiter_Bucket \*/ && !/limiter_drop_/ {
    exports++
    if (!has_claim) { print "no Clock claim on: " $0; failed = 1 }
  }
  END {
    if (exports < 2) { print "found fewer than 2 exports that can change a bucket"; failed = 1 }
    exit failed
  }
' $header || fail "the header doesn't show the Clock claim on each export that can change a bucket"
