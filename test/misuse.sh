#!/bin/sh
# No bit may go into two results, so a program that tries to read a supply's bits twice mustn't
# compile.
. test/caller

# Writes a program that makes a supply called bits, and then runs the given lines.
write_program() {
  {
    printf 'import local/fairdraw { Bits }\n\nfn main() {\n  var bits = Bits([0x5a])\n'
    printf '  %s\n' "$@"
    printf '}\n'
  } > src/main.stet
}

# Expects the lines to be refused with this error, so that a typo in them can't pass for a refusal.
refused() {
  error=$1
  shift
  write_program "$@"
  if compiles; then complain "This misuse compiled:"; fi
  grep -q "error: $error:" "$log" || complain "This misuse should give $error:"
}

draw_from_both='Console.print("{bits.below(6)} {other.below(6)}")'

write_program 'var other = Bits([0xa5])' "$draw_from_both"
compiles || complain "Two separate supplies were refused:"

refused unmet-trait 'var other = copy bits' "$draw_from_both"
refused use-after-move 'var other = bits' "$draw_from_both"
refused use-after-move 'var other = Bits.from_bools(bits.into_unused())' "$draw_from_both"
refused private-field '_ = bits.below(6)' 'bits.tape.rewind(0)'
