#!/bin/sh
# Releases README.md's example in a program of its own, as a user would. That takes a few seconds. It
# would take minutes if a `pub` function had a `proved require`, since every importer would then have
# to prove the whole package again.
set -eu

package=$PWD
work=$(mktemp -d)
trap 'rm -rf "$work"' EXIT

cd "$work"
stet new importer tool empty
cd importer
stet add "$package" local/doubles
rm -f src/main.tests
sed -n '/^```stet$/,/^```$/p' "$package/README.md" | grep -v '^```' > src/main.stet
sed -n '/^```text$/,/^```$/p' "$package/README.md" | grep -v '^```' > "$work/expected"
timeout 120 stet release
out/main | diff "$work/expected" -
