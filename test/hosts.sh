#!/bin/sh
# Builds the library as a hypervisor would, and runs its C callers. It runs in the package's folder.
set -eu

out=$(mktemp -d)
trap 'rm -rf "$out"' EXIT

stet build limiter.stet --lib c --freestanding -o "$out"
cc -O2 -ffreestanding -fno-stack-protector -c "$out/limiter_rt.c" -o "$out/limiter_rt.o"

compile() {
  cc -O2 -Wall -Wextra -Werror -iquote "$out" "hosts/c/$1.c" \
    "$out/limiter_rt.o" "$out/liblimiter.a" -o "$out/$1"
}

compile demo
"$out/demo" >"$out/demo.txt"
diff -u test/demo.expected "$out/demo.txt"
