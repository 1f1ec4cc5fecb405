# Checks that a reader can get from README.md's promises to their laws, and that each law is proved.
. test/release/helpers.sh

# A law is a public function in laws/ with a name such as noisy_guest_gets_at_most_what_is_earned.
law='[a-z]*_guest_[a-z_]*'
sed -n "s/^pub fn \($law\)(.*/\1/p" laws/*.stet | sort >laws.txt
[ -s laws.txt ] || fail "found no law in laws/"

grep -o "$law" README.md | sort -u | diff -u laws.txt - ||
  fail "README.md leaves out the laws marked -, or names ones marked + that don't exist"

# A release only proves the files that proved.stet imports.
for file in $(grep -l "^pub fn $law(" laws/*.stet); do
  expect_text proved.stet "import ./${file%.stet}"
done
