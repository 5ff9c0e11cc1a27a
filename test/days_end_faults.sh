#!/bin/sh
# No bit may go into two results that anyone sees. So this runs README.md's day's end on a simulated
# machine, with another run or a fault at each of its file operations in turn.
. test/caller

example days_end > src/main.stet
quietly stet needs src/main.stet --fix

cat > src/main.tests <<'STET'
import random
import server/scenarios { check_concurrent, power_loss, read_file_bytes, run_command, write_file }

// These run out at the first table, at the second, at the prize, on the second day, and never.
const file_sizes = [2, 17, 48, 60, 1000]

fn with_file(scene: fn([u8])) {
  var generator = random.new(1)
  bytes = generator.bytes(each(file_sizes))
  scenarios.run(main, autostart: false, () => {
    write_file("random.bin", bytes)
    scene(bytes)
  })
}

test "two runs at once deal and save what one after the other would" with scenarios {
  with_file(_ => check_concurrent("", ""))
}

test "whatever fails, nothing is shown unless its bits have left the file for good" with scenarios {
  with_file(bytes => {
    alone = run_command("")
    unused = read_file_bytes("random.bin")
    expect alone.exit_code == 0 and not alone.stdout.is_empty()

    write_file("random.bin", bytes)
    shown = simulate(() => run_command("")).stdout
    power_loss()
    left = read_file_bytes("random.bin")
    expect alone.stdout.starts_with(shown)
    expect left == unused or (left == bytes and shown.is_empty())
  })
}
STET
quietly stet test --thorough
