# Checks that the archive doesn't touch a guest's vector or x87 registers. A hypervisor's own flags
# can't see to that, since they don't reach the archive.
. test/release/helpers.sh
is_x86_64 || exit 0

objdump -d dist/c/liblimiter.a >archive.txt
grep -q Bucket_decide archive.txt || fail "the disassembly has no Bucket_decide"
if grep -E '%([xyz]?mm[0-9]|st)' archive.txt; then
  fail "the instructions above use a vector or x87 register"
fi
