#!/bin/sh
# Checks the release that a hypervisor's authors get. It runs in the package's folder.
set -eu

work=$(mktemp -d)
trap 'rm -rf "$work"' EXIT
cp ./*.stet ./*.tests "$work"
cd "$work"

stet release limiter.stet --lib c --freestanding -o dist/c

# The header is what they read, so it mustn't list any claim as unproved.
if grep -A3 'not proved:' dist/c/limiter.h; then exit 1; fi

# Each export that can change a bucket has the Clock claim, including any that's added later.
awk -v claim='// - `@last_reading >= old @last_reading and @ticks_per_second == old @ticks_per_second`' '
  /^$/ { has_claim = 0 }
  index($0, claim) == 1 { has_claim = 1 }
  /^static inline .*[(,] ?limiter_Bucket \*/ && !/limiter_drop_/ {
    exports++
    if (!has_claim) { print "no Clock claim on: " $0; failed = 1 }
  }
  END { exit failed || exports < 2 }
' dist/c/limiter.h
