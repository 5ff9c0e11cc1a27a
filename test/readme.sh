#!/bin/sh
# Callers copy README.md's examples, so this puts them in a project that adds the package, as a
# caller would. It runs in the package's folder.
set -eu

package=$(pwd)
project=$(mktemp -d)
trap 'rm -rf "$project"' EXIT
cd "$project"

# Runs a command, and only shows what it printed if it fails.
quietly() {
  "$@" > "$project/log" 2>&1 || { echo "This failed: $*"; cat "$project/log"; exit 1; }
}

# Prints README.md's first example, its second or its third.
example() {
  awk -v wanted="$1" '/^```$/ { inside = 0 } inside; /^```stet$/ { inside = ++seen == wanted }' \
    "$package/README.md"
}

quietly stet new caller tool empty
cd caller
quietly stet add "$package" local/fairdraw

# No input and no bits may make an example panic. The third is a program of its own.
{ echo 'must not panic'; example 1; example 2; } > src/main.stet
quietly stet prove
{ echo 'must not panic'; example 3; } > src/main.stet
quietly stet needs src/main.stet --fix
quietly stet prove

example 1 > src/main.stet
quietly stet run

# The second example is `deal`, which has to cope with a long game and with a large deck.
{
  echo 'import local/fairdraw { Bits }'
  example 2
  cat <<'STET'
fn play(cards: Size, hands: Size) {
  var bits = Bits([]), deck = List.filled_by(cards, card => "{card}")
  for _ in 0..hands { deal(edit bits, edit deck) }
}

fn main() {
  play(52, 100_000)
  play(1_000_000, 1)
}
STET
} > src/main.stet
quietly stet build
quietly tmp/main

# The third is a day's play. Its tables take 48 bytes, and its prize takes the 10 of 9e, which
# leaves 011110 00110111 01111001. That's the bytes 78 dd, and six bits more.
example 3 > src/main.stet
quietly stet build
{ head -c 48 /dev/zero; printf '\236\067\171'; } > random.bin
quietly tmp/main
printf '\170\335' > expected.bin
quietly cmp random.bin expected.bin

# The next day there's too little for a hand, and the file mustn't keep the bits that were tried.
quietly tmp/main
quietly cmp random.bin /dev/null
