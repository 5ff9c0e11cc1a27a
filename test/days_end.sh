#!/bin/sh
# README.md's third example is a day's play, from a file of random bytes.
. test/caller

example 3 > src/main.stet
quietly stet needs src/main.stet --fix
quietly stet build

# Its tables take 48 bytes, and its prize takes the 10 of 9e, which leaves 011110 00110111 01111001.
# That's the bytes 78 dd, and six bits more.
{ head -c 48 /dev/zero; printf '\236\067\171'; } > random.bin
quietly tmp/main
printf '\170\335' > expected.bin
quietly cmp random.bin expected.bin

# The next day there's too little for a hand, and the file mustn't keep the bits that were tried.
quietly tmp/main
quietly cmp random.bin /dev/null
