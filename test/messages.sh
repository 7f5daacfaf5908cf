#!/bin/sh
# Checks that a panic of `fits` names the term that's at fault, and not the one that's fine. A Stet
# test can only read a panic's message without its values, so this runs a development build.
set -eu

mkdir -p tmp
scratch=$(mktemp -d tmp/messages_XXXXXX)
trap 'rm -rf "$scratch"' EXIT

cat > "$scratch/misuse.stet" <<'END'
import mondrian { categorical, ordered }

fn number(record: Int) -> Int { record }
fn category(record: Int) -> Text { "{record}" }

fn main() {
  groups = mondrian.split([24], [ordered("age", number), ordered("months", number)], min_size: 1)
  wrong_key = match Env.args()[0].utf8_lossy() {
    "misspelled" => ordered("Months", number)
    "repeated" => ordered("age", number)
    else => categorical("months", category)
  }

  Console.print("{mondrian.fits(99, [ordered("age", number), wrong_key], groups[0].description)}")
}
END
stet build "$scratch/misuse.stet" --dev -o "$scratch/misuse"

for mistake in misspelled repeated categorical; do
  if "$scratch/misuse" $mistake 2> "$scratch/message"; then
    echo "a $mistake key got an answer"
    exit 1
  fi

  cat "$scratch/message"
  test "$(grep -Eo '"(age|months)"' "$scratch/message")" = '"months"'
done
