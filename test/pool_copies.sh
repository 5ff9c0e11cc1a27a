#!/bin/sh
# A pool is copied only when its caller asks, since both would deal the same positions. So a program
# that stores one, and then uses it by its old name, mustn't compile.
. test/caller

# Writes a program that runs the first lines, which store `pool`, and then draws from it and from
# the place that the second argument names.
write_program() {
  cat > src/main.stet <<STET
import local/fairdraw { Bits, Pool }

type Table { deck: Pool }

fn Table.new(take deck: Pool) -> Table { Table { deck } }

fn main() {
  var bits = Bits([0x9e, 0x37, 0x79, 0xb9, 0x7f, 0x4a, 0x7c, 0x15]), pool = Pool(5)
  $1
  Console.print("{bits.draw(edit $2, 3)} {bits.draw(edit pool, 3)} {bits.used()}")
}
STET
}

# Expects the lines to be refused as they are, and accepted once they say `copy pool`, so that a
# typo in them can't pass for a refusal.
needs_copy() {
  write_program "$1" "$2"
  if compiles; then complain "This copied a pool without asking:"; fi
  write_program "$(echo "$1" | sed 's/pool/copy pool/')" "$2"
  compiles || complain "This asks for its copy:"
}

needs_copy 'var seat = Table { deck: pool }' 'seat.deck'
needs_copy 'var all: List<Pool> = [pool]' 'all[0]'
needs_copy 'var all = [pool]' 'all[0]'
needs_copy 'var pair = (pool, 1)' 'pair.0'
needs_copy 'var other = pool' 'other'
needs_copy 'var boxed = Box.of(pool)' 'boxed.value'
needs_copy 'var seat = Table(pool)' 'seat.deck'
needs_copy 'var seat = Table(Pool(0)); seat.deck = pool' 'seat.deck'
needs_copy 'var all = List<Pool>(); all.push(pool)' 'all[0]'
needs_copy 'var all = List.filled_by(2, _ => pool)' 'all[0]'
needs_copy 'var all = Map<Int, Pool>(); edit kept = all.get_or_insert(1, pool)' 'kept'
needs_copy 'var maybe = some(pool); edit kept = maybe else return' 'kept'
