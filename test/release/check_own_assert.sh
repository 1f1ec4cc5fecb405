# Checks that a hypervisor with no C library keeps its own assertion, whether or not C's are turned
# off.
. test/release/helpers.sh
is_x86_64 || exit 0

for assertions in -DNDEBUG -UNDEBUG; do
  cc -O2 -Wall -Wextra -Werror -ffreestanding -fno-stack-protector -nostdlib -static $assertions \
    -iquote dist/c test/c/own_checks.c dist/c/limiter_rt.c dist/c/liblimiter.a -o own_checks ||
    fail "test/c/own_checks.c doesn't build with $assertions"
  ./own_checks || fail "test/c/own_checks.c exited with $?, when built with $assertions"
done
