#!/bin/sh
# Takes the C library's headers out of a --freestanding release, so that including limiter.h leaves
# a hypervisor's own checks and names alone. Its argument is the release's folder.
set -eu

header=${1:?give the folder that has limiter.h}/limiter_rt.h
trap 'rm -f "$header.trimmed"' EXIT

awk '
  # These bring in assert and jmp_buf, with much else, and define static_assert.
  /^\/\/ These two come with the C library/ { next }
  /^#if (__has_include\(<(assert|setjmp)\.h>\)|.*!defined static_assert$)/, /^#endif/ { next }

  # The layouts are still checked, but not by a name that the hypervisor may have taken.
  /^static_assert\(/ {
    print "#ifdef __cplusplus\n  " $0 "\n#else"
    print "  __extension__ _S" substr($0, 2) "\n#endif"
    next
  }

  # ThreadSanitizer only needs a jmp_buf for limiter_TRY, which a freestanding release lacks.
  /^#if limiter_stet_has_thread_sanitizer && !limiter_stet_has_tasks$/ {
    $0 = $0 " && limiter_stet_has_attempts"
  }

  { print }
' "$header" >"$header.trimmed"

# Another version of Stet may word the header differently, and that mustn't go unnoticed.
if grep -E '^ *# *(include|define +static_assert)' "$header.trimmed" >&2; then
  echo "$0: can't take the lines above out of $header" >&2
  exit 1
fi

mv "$header.trimmed" "$header"
