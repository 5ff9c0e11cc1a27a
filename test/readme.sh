#!/bin/sh
# No input and no bits may make one of README.md's examples panic, and the first has to run. The
# others have scripts of their own.
. test/caller

# The third is a program of its own.
{ echo 'must not panic'; example 1; example 2; example 4; } > src/main.stet
quietly stet prove
{ echo 'must not panic'; example 3; } > src/main.stet
quietly stet needs src/main.stet --fix
quietly stet prove

example 1 > src/main.stet
quietly stet run
