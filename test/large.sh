#!/bin/sh
# Runs tests/large.stet on the instructions that a user gets. If that were directly in test/, stet
# would run it as a development build, which has no vectors. The second build is what most machines
# run, and a machine with AVX-512 would never try it otherwise.
set -eu

work=$(mktemp -d)
trap 'rm -rf "$work"' EXIT

stet build tests/large.stet -o "$work/widest"
stet build tests/large.stet --no-avx512 -o "$work/narrower"
"$work/widest"
"$work/narrower"
