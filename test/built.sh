#!/bin/sh
# Tests run rows a lane at a time, so this checks the vector instructions that a build makes.
set -eu

stet build test/compare.stet -o tmp/compare
tmp/compare
stet build test/compare.stet --no-avx512 -o tmp/compare_avx2
tmp/compare_avx2

# The wide fractions alone gave this answer, before there were rows.
stet build bench/station.stet -o tmp/built_station
expected="left out 20122353209985, checksum 2173147937057882630"
test "$(tmp/built_station)" = "$expected"
test "$(tmp/built_station into)" = "$expected"
