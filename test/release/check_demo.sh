# Checks that the demo prints what it should, and begins as README.md says.
. test/release/helpers.sh

dist/demo >demo.txt || fail "the demo failed"
diff -u test/demo.expected demo.txt || fail "the demo doesn't print test/demo.expected"

readme_code text >beginning.txt || fail "README.md doesn't show how the demo begins"
head -n "$(wc -l <beginning.txt)" demo.txt | diff -u beginning.txt - ||
  fail "the demo doesn't begin as README.md says"
