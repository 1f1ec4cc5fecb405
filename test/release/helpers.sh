# What test/release.sh and its checks share. A check runs under `sh -eu`, in a copy of the package's
# folder that has the trimmed release in dist/c.

header=dist/c/limiter.h

fail() {
  echo "$0: $*" >&2
  exit 1
}

# Fails unless the file $1 has the text $2.
expect_text() { grep -qF -- "$2" "$1" || fail "$1 doesn't say: $2"; }

# Prints README.md's code in the language $1.
readme_code() { sed -n '/^```'"$1"'$/,/^```$/p' README.md | grep -v '^```'; }

is_x86_64() { [ "$(uname -m)" = x86_64 ]; }
