#!/bin/sh
# Releases README.md's examples, each in a program of its own, as a user would. That takes a few
# seconds. It would take minutes if a `pub` function had a `proved require`, since every importer
# would then have to prove the whole package again.
set -eu

package=$PWD
work=$(mktemp -d)
trap 'rm -rf "$work"' EXIT

# Prints one of README.md's blocks, given its language and its place among those.
block() {
  awk -v fence='```'"$1" -v place="$2" '
    $0 == "```" { inside = 0 }
    inside { print }
    $0 == fence && ++count == place { inside = 1 }
  ' "$package/README.md"
}

block pdb 1 > "$work/input"
for example in 1 2; do
  cd "$work"
  stet new "importer$example" tool empty
  cd "importer$example"
  stet add "$package" local/doubles
  rm -f src/main.tests
  block stet "$example" > src/main.stet
  block text "$example" > expected
  timeout 120 stet release
  out/main < "$work/input" > printed
  diff expected printed
done

# README.md also says that the first one fails at a missing coordinate, and says where.
if printf 'ATOM' | "$work/importer1/out/main" 2> errors; then exit 1; fi
grep -F 'line 1, columns 31-38: missing number: found the end of the line at offset 4' errors
