#!/bin/sh
# Follows README.md as a hypervisor's authors would, and checks the release that they get. It runs in
# the package's folder.
set -eu

work=$(mktemp -d)
trap 'rm -rf "$work"' EXIT
cp -R ./*.stet ./*.tests README.md hosts laws test "$work"
cd "$work"

# Prints README.md's code in the language $1.
readme_block() { sed -n '/^```'"$1"'$/,/^```$/p' README.md | grep -v '^```'; }

# Its commands make a release, and run a demo that begins as it says.
readme_block sh >build.sh
sh -eu build.sh
dist/demo | diff -u test/demo.expected -
readme_block text >beginning.txt
head -n "$(wc -l <beginning.txt)" test/demo.expected | diff -u beginning.txt -

sh test/release/check_header.sh dist/c

# Builds its C example with the given flags, and runs its tests.
run_example() {
  for source in test/c/readme_test.c test/c/readme_runs.c dist/c/limiter_rt.c; do
    cc -O2 -Wall -Wextra -Werror -ffreestanding "$@" -iquote . -iquote dist/c -c "$source"
  done
  for tests in readme_test readme_runs; do
    cc $tests.o limiter_rt.o dist/c/liblimiter.a -o $tests
    ./$tests
  done
}

readme_block c >example.c
run_example

# README.md tells an operator what those tests find that a coarse clock serves at once.
grep -q '10 calls can be served in an instant' README.md

if [ "$(uname -m)" = x86_64 ]; then
  workaround=$(sed -n "s/.*\`'\(-D[^']*\)'\`.*/\1/p" README.md)
  run_example -mgeneral-regs-only "$workaround"
  run_example -mno-sse -mno-mmx "$workaround"

  # Those flags don't reach the archive, which mustn't touch a guest's vector or x87 registers either.
  objdump -d dist/c/liblimiter.a >archive.txt
  grep -q Bucket_decide archive.txt
  if grep -E '%([xyz]?mm[0-9]|st)' archive.txt; then exit 1; fi

  # A hypervisor with no C library keeps its own assertion, whether or not C's are turned off.
  for assertions in -DNDEBUG -UNDEBUG; do
    cc -O2 -Wall -Wextra -Werror -ffreestanding -fno-stack-protector -nostdlib -static $assertions \
      -iquote dist/c test/c/own_checks.c dist/c/limiter_rt.c dist/c/liblimiter.a -o own_checks
    ./own_checks
  done

  # README.md gives the header's stack sizes, and its warning.
  defined() { sed -n "s/^#define $1 //p" dist/c/limiter.h; }
  others=$(sed -n '/Bucket.request/d; /Bucket.give_back/d; s/.*frames take about \([0-9]*\) .*/\1/p' dist/c/limiter.h | sort -n | tail -n 1)
  grep -q "at most $(defined limiter_stet_own_stack) bytes .*, and $others if it isn't" README.md
  tr -d , <README.md | grep -q "limiter_stet_stack\` $(defined limiter_stet_stack) bytes"
  grep -q 'no IBT note' dist/c/limiter.h
  grep -q 'no IBT note' README.md
fi

# The header is what they read, so it mustn't list any claim as unproved.
if grep -A3 'not proved:' dist/c/limiter.h; then exit 1; fi

# Each export that can change a bucket has the Clock claim, including any that's added later.
awk -v claim='// - `@last_reading >= old @last_reading and @ticks_per_second == old @ticks_per_second`' '
  /^$/ { has_claim = 0 }
  index($0, claim) == 1 { has_claim = 1 }
  /^static inline .*[(,] ?limiter_Bucket \*/ && !/limiter_drop_/ {
    exports++
    if (!has_claim) { print "no Clock claim on: " $0; failed = 1 }
  }
  END { exit failed || exports < 2 }
' dist/c/limiter.h
