#!/bin/sh
# README.md's day's end plays from a file of random bytes.
. test/caller

example days_end > src/main.stet
quietly stet needs src/main.stet --fix
quietly stet build

# Its tables take 48 bytes, and its prize takes the 10 of 9e, which leaves 011110 00110111 01111001.
# That's the bytes 78 dd, and six bits more.
{ head -c 48 /dev/zero; printf '\236\067\171'; } > random.bin
quietly tmp/main
printf '\170\335' > expected.bin
quietly cmp random.bin expected.bin

# The next day there's too little for a hand, and the file mustn't keep the bits that were tried.
quietly tmp/main
quietly cmp random.bin /dev/null

# Makes a file of the hundred bytes from 64 to c7.
refill() { printf "$(printf '\\%o' $(seq 100 199))" > random.bin; }

cat > first.txt <<'TEXT'
Table 1 is dealt [25, 7, 23, 41, 29]
Table 2 is dealt [29, 8, 23, 24, 33]
Table 3 is dealt [33, 9, 24, 1, 37]
The door prize goes to table 3
6 bits didn't fill a byte, and weren't saved
TEXT
cat > second.txt <<'TEXT'
Table 1 is dealt [20, 38, 27, 29, 2]
Table 2 is dealt [36, 42, 28, 29, 43]
Table 3 is dealt [5, 44, 29, 25, 32]
The door prize goes to table 1
6 bits didn't fill a byte, and weren't saved
TEXT
printf '\114\134' > expected.bin

# One run after another.
refill
tmp/main > a.txt
quietly diff a.txt first.txt
quietly test "$(wc -c < random.bin)" -eq 51
tmp/main > b.txt
quietly diff b.txt second.txt
quietly cmp random.bin expected.bin

# Two runs that start together deal the same as those two, in either order.
for _ in $(seq 50); do
  refill
  tmp/main > a.txt &
  tmp/main > b.txt
  wait $!
  if cmp -s a.txt first.txt; then
    quietly diff b.txt second.txt
  else
    quietly diff a.txt second.txt
    quietly diff b.txt first.txt
  fi
  quietly cmp random.bin expected.bin
done

# A run that can't save shows nothing, and leaves the file as it was.
head -c 100000 /dev/zero > random.bin
cp random.bin expected.bin
if (ulimit -f 8; exec tmp/main > a.txt 2> /dev/null); then echo "It should have failed"; exit 1; fi
quietly diff a.txt /dev/null
quietly cmp random.bin expected.bin

# Nor does a run with no file deal anything, or make one.
rm random.bin
if tmp/main > a.txt 2> /dev/null; then echo "It should have failed"; exit 1; fi
quietly diff a.txt /dev/null
quietly test ! -e random.bin
