#!/bin/sh
# Proves the whole package from an empty cache, without proofs/found/ or the longer search. An
# importer doesn't get those files, and its own longer search can miss what ours found, so a proof
# that needs either can fail a user's release. If one does, take it in smaller steps. This takes a
# few minutes. Run it from the project's top.
set -eu

work=$(mktemp -d)
trap 'rm -rf "$work"' EXIT

mkdir "$work/doubles"
cp -R ./*.stet bench demo src tests "$work/doubles"
cd "$work/doubles"
STET_CACHE="$work/cache" stet prove --time-limit none
