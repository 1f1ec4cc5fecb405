# Checks that including limiter.h leaves all of a hypervisor's own names alone, in several kinds of
# build. The header may add names that begin with `limiter_`, and what C's three headers of basic
# types declare.
. test/release/helpers.sh

release=$PWD/dist/c
work=$(mktemp -d)
trap 'rm -rf "$work"' EXIT
cd "$work"

printf '#include <%s.h>\n' stdbool stddef stdint >without.c
{ cat without.c; echo '#include "limiter.h"'; } >with.c

keywords='char|const|do|else|enum|extern|for|if|inline|int|long|return|short|signed|sizeof|static'
keywords="$keywords|struct|typedef|union|unsigned|void|volatile|while|double|float"

# Checks a build that has the given flags.
check() {
  echo "limiter.h, with $*"
  compile="cc -Wall -Wextra -Werror -iquote $release $*"
  for file in without with; do
    $compile -E -dM $file.c | grep -v '^#define limiter_' | sort >$file.macros
    $compile -M $file.c | tr ' ' '\n' | grep '\.h$' | grep -vF "$release/" | sort -u >$file.headers
    $compile -E -P $file.c | grep -oE '\b[A-Za-z]\w*' | sort -u >$file.words
  done

  # It defines, changes or removes no other macro, and includes no other header.
  diff -u without.macros with.macros || fail "limiter.h changes the macros above, with $*"
  diff -u without.headers with.headers || fail "limiter.h includes the headers above, with $*"

  # Each other word in it is still free to be a hypervisor's variable. C++ has more keywords, and
  # gets the same declarations.
  case $* in *c++*) cp with.c names.c ;; *)
    comm -13 without.words with.words | grep -vxE "limiter_.*|$keywords" |
      sed 's/.*/extern struct own &;/' | cat - with.c >names.c
  esac
  $compile -fsyntax-only names.c || fail "limiter.h takes the names above, with $*"
}

# A hypervisor's own checks, which it may also keep in headers that are named like the C library's.
cat >own_checks.h <<'END'
#define assert(c) ((c) ? (void)0 : hv_panic())
#define static_assert(c) _Static_assert(c, #c)
END
mkdir own_headers
echo '#define assert(c) ((void)0)' >own_headers/assert.h
echo 'typedef unsigned long jmp_buf[8];' >own_headers/setjmp.h

for assertions in -DNDEBUG -UNDEBUG; do
  for own in '' '-include own_checks.h'; do
    check $assertions $own -ffreestanding
    check $assertions $own -fhosted
    check $assertions $own -ffreestanding -std=c99 -pedantic
    check $assertions $own -ffreestanding -std=c2x
    check $assertions $own -fsanitize=thread
    check $assertions $own -ffreestanding -nostdinc -isystem "$(cc -print-file-name=include)" -I own_headers
  done
  if command -v c++ >/dev/null; then check $assertions -x c++; fi
done
