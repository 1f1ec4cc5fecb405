# Builds README.md's C example, and runs its tests.
. test/release/helpers.sh

# Its arguments are more flags for the compiler.
run_example() {
  for source in test/c/readme_test.c test/c/readme_runs.c dist/c/limiter_rt.c; do
    cc -O2 -Wall -Wextra -Werror -ffreestanding "$@" -iquote . -iquote dist/c -c "$source" ||
      fail "$source doesn't compile, with ${*:-no more flags}"
  done
  for tests in readme_test readme_runs; do
    cc $tests.o limiter_rt.o dist/c/liblimiter.a -o $tests && ./$tests ||
      fail "test/c/$tests.c failed, with ${*:-no more flags}"
  done
}

readme_code c >example.c || fail "README.md has no C example"
run_example

if is_x86_64; then
  # This is the flag that's written as `'-D…'`.
  workaround=$(sed -n "s/.*\`'\(-D[^']*\)'\`.*/\1/p" REFERENCE.md)
  [ -n "$workaround" ] || fail "REFERENCE.md gives no flag for building without SSE"
  run_example -mgeneral-regs-only "$workaround"
  run_example -mno-sse -mno-mmx "$workaround"
fi
