#!/bin/sh
# No input and no bits may make one of README.md's examples panic, and first_draws has to run.
# The others have scripts of their own.
. test/caller

# The day's end is a program of its own.
{ echo 'must not panic'; example first_draws; example deal; example free_used; } > src/main.stet
quietly stet prove
{ echo 'must not panic'; example days_end; } > src/main.stet
quietly stet needs src/main.stet --fix
quietly stet prove

example first_draws > src/main.stet
quietly stet run
