#!/bin/sh
# Runs README.md's example in a new project. A program that imports the package proves its
# `proved require` lines again, without our saved proofs, so a proof that only just passes here
# could fail there.
set -eu

package=$PWD
scratch=$(mktemp -d)
trap 'rm -rf "$scratch"' EXIT

block() { sed -n "/^\`\`\`$1\$/,/^\`\`\`\$/p" "$package/README.md" | grep -v '^```'; }

stet new "$scratch/survey" tool empty
cd "$scratch/survey"
stet add "$package" you/mondrian
rm -f src/main.tests
block stet > src/main.stet

stet run > "$scratch/printed"
block text | diff - "$scratch/printed"
stet prove --fresh --time-limit none
