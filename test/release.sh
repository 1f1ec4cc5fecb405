#!/bin/sh
# Makes a release by README.md's commands, as a hypervisor's authors would, and runs each check in
# test/release/ on it. It runs in the package's folder, and works in a copy of that.
set -eu
. test/release/helpers.sh

work=$(mktemp -d)
trap 'rm -rf "$work"' EXIT
cp -R ./*.stet ./*.tests README.md REFERENCE.md hosts laws test "$work"
cd "$work"

readme_code sh >build.sh
sh -eu build.sh || fail "README.md's commands failed"

failed=
for check in test/release/check_*.sh; do
  echo "Running $check"
  sh -eu "$check" || failed="$failed $check"
done
[ -z "$failed" ] || fail "these checks failed:$failed"
