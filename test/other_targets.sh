#!/bin/sh
# The same bits have to give the same draws on any machine, so the recorded draws are also made by
# the JavaScript and Wasm builds. This runs in the package's folder.
set -eu

stet test tests/repeatable.tests --js
stet test tests/repeatable.tests --wasm
