#!/bin/sh
# Callers copy README.md's examples, so this puts them in a project that adds the package, as a
# caller would. It runs in the package's folder.
set -eu

package=$(pwd)
project=$(mktemp -d)
trap 'rm -rf "$project"' EXIT
cd "$project"

# Runs a command, and only shows what it printed if it fails.
quietly() {
  "$@" > "$project/log" 2>&1 || { echo "This failed: $*"; cat "$project/log"; exit 1; }
}

# Prints README.md's first example, or its second.
example() {
  awk -v wanted="$1" '/^```$/ { inside = 0 } inside; /^```stet$/ { inside = ++seen == wanted }' \
    "$package/README.md"
}

quietly stet new caller tool empty
cd caller
quietly stet add "$package" local/fairdraw

# No input and no bits may make an example panic.
{
  echo 'must not panic'
  sed -n '/^```stet$/,/^```$/p' "$package/README.md" | grep -v '^```'
} > src/main.stet
quietly stet prove

example 1 > src/main.stet
quietly stet run

# The second example is `deal`, which has to cope with a long game and with a large deck.
{
  echo 'import local/fairdraw { Bits }'
  example 2
  cat <<'STET'
fn play(cards: Size, hands: Size) {
  var bits = Bits([]), deck = List.filled_by(cards, card => "{card}")
  for _ in 0..hands { deal(edit bits, edit deck) }
}

fn main() {
  play(52, 100_000)
  play(1_000_000, 1)
}
STET
} > src/main.stet
quietly stet build
quietly tmp/main
