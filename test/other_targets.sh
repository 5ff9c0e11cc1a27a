#!/bin/sh
# The same bits have to give the same draws and bytes on any machine, so the recorded ones are also
# made by the JavaScript and Wasm builds. This runs in the package's folder.
set -eu

for tests in tests/repeatable.tests tests/bytes.tests tests/replay.tests; do
  stet test "$tests" --js
  stet test "$tests" --wasm
done
