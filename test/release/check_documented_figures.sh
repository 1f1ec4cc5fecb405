# Checks that README.md and REFERENCE.md agree with the header and the tests on their figures.
. test/release/helpers.sh

# test/c/readme_test.c finds that this is what a coarse clock serves at once.
expect_text README.md '10 calls can be served in an instant'

is_x86_64 || exit 0

# Prints the value of the header's macro $1.
macro() { sed -n "s/^#define $1 //p" $header; }

# Prints a line such as "decide 96" for each export, with the bytes of stack that its frames take.
frame_sizes() {
  sed -n 's|^// Bucket\.\([a-z_]*\) .*frames take about \([0-9]*\) .*|\1 \2|p' $header
}

# Prints the largest of the sizes in such lines.
largest_size() { cut -d ' ' -f 2 | sort -n | tail -n 1; }

# Prints 73728 as 73,728.
with_comma() { echo "$1" | sed 's/\(.\)\(...\)$/\1,\2/'; }

any_call=$(macro limiter_stet_own_stack)
other_calls=$(frame_sizes | grep -vE '^(request|give_back) ' | largest_size)
with_margin=$(with_comma "$(macro limiter_stet_stack)")

expect_text REFERENCE.md "at most $any_call bytes for the library's own frames"
expect_text REFERENCE.md "own frames, and $other_calls if it isn't"
expect_text REFERENCE.md "\`limiter_stet_stack\`, $with_margin bytes"

expect_text $header 'no IBT note'
expect_text REFERENCE.md 'no IBT note'
