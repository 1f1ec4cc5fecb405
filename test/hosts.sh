#!/bin/sh
# Builds the library as a hypervisor would, and runs its C callers. It runs in the package's folder.
set -eu

out=$(mktemp -d)
trap 'rm -rf "$out"' EXIT

stet build limiter.stet --lib c --freestanding -o "$out"
cc -O2 -ffreestanding -fno-stack-protector -c "$out/limiter_rt.c" -o "$out/limiter_rt.o"

compile() {
  cc -O2 -Wall -Wextra -Werror -iquote "$out" "$1" \
    "$out/limiter_rt.o" "$out/liblimiter.a" -pthread -o "$out/$(basename "$1" .c)"
}

compile hosts/c/demo.c
"$out/demo" >"$out/demo.txt"
diff -u test/demo.expected "$out/demo.txt"

compile test/c/tests.c
"$out/tests"

# The library needs no symbol from outside itself, so its machine code can't reach an allocator.
ld -r "$out/limiter_rt.o" --whole-archive "$out/liblimiter.a" -o "$out/whole.o"
nm -u "$out/whole.o" >"$out/undefined.txt"
diff -u /dev/null "$out/undefined.txt"
