#!/bin/sh
# No bit may go into two results, so a program that tries to read a supply's bits twice mustn't
# compile. This runs in the package's folder.
set -eu

mkdir -p tmp
trap 'rm -f tmp/misuse.stet tmp/misuse.log' EXIT

# Checks a program that makes a supply called bits, and then runs the given lines.
check() {
  {
    printf 'import fairdraw { Bits }\n\nfn main() {\n  var bits = Bits([0x5a])\n'
    printf '  %s\n' "$@"
    printf '}\n'
  } > tmp/misuse.stet
  stet check tmp/misuse.stet > tmp/misuse.log 2>&1
}

complain() {
  echo "$1"
  cat tmp/misuse.stet tmp/misuse.log
  exit 1
}

# Expects the lines to be refused with this error, so that a typo in them can't pass for a refusal.
refused() {
  error=$1
  shift
  if check "$@"; then complain "This misuse compiled:"; fi
  grep -q "error: $error:" tmp/misuse.log || complain "This misuse should give $error:"
}

draw_from_both='Console.print("{bits.below(6)} {other.below(6)}")'

check 'var other = Bits([0xa5])' "$draw_from_both" || complain "Two separate supplies were refused:"

refused unmet-trait 'var other = copy bits' "$draw_from_both"
refused use-after-move 'var other = bits' "$draw_from_both"
refused use-after-move 'var other = Bits.from_bools(bits.into_unused())' "$draw_from_both"
refused private-field '_ = bits.below(6)' 'bits.tape.rewind(0)'
