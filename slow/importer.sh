#!/bin/sh
# Runs README.md's examples in a new project. A program that imports the package proves its
# `proved require` lines again, without our saved proofs, so a proof that only just passes here
# could fail there. It takes over a minute, so the gate doesn't run it. Run it from the project's
# top before you finish a change.
set -eu

package=$PWD
scratch=$(mktemp -d)
trap 'rm -rf "$scratch"' EXIT

# Prints the nth block of a kind.
block() {
  awk -v fence="\`\`\`$1" -v n="$2" '/^```/ { on = $0 == fence && ++seen == n; next } on' "$package/README.md"
}

stet new "$scratch/survey" tool empty
cd "$scratch/survey"
stet add "$package" you/mondrian

run_example() {
  block stet "$1" > src/main.stet
  stet run > "$scratch/printed"
  block text "$1" | diff - "$scratch/printed"
}

run_example 1
stet prove --fresh --time-limit none

# Only what depends on the records and the keys has to be proved again.
run_example 2
stet prove --time-limit none

run_example 3
stet prove --time-limit none

run_example 4
stet prove --time-limit none
