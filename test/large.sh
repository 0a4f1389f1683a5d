#!/bin/sh
# Runs a million readings of each shape through the built benchmark. That takes seconds, and would
# take many minutes if keeping a record cost time in proportion to the number of records, or if
# each band of what's rare cost time in proportion to the past.
set -e
stet build bench/main.stet -o tmp/large_bench
timeout 120 tmp/large_bench 1000000 > tmp/large.txt
cat tmp/large.txt

grep -q '^constant: 1 records .*; 1000000 news from 1000000 readings' tmp/large.txt
grep -q '^falling: 1000000 records .*; 1000000 news from 1000000 readings' tmp/large.txt
grep -q '^constant: .*; 1 without repeats' tmp/large.txt
grep -q '^falling: .*; 1 without repeats' tmp/large.txt
grep -q '^rising: .* from 3162 readings .*; 3162 without repeats' tmp/large.txt
grep -q '^rising: 1000000 records' tmp/large.txt
grep -q '^spikes: 500000 records' tmp/large.txt
grep -q '^widening: 1000000 records' tmp/large.txt
grep -q '^two_climbs: 250004 records' tmp/large.txt
grep -q '^rising: .* and 1000000 bands' tmp/large.txt
grep -q '^echo: .* and 999999 bands' tmp/large.txt
grep -q '^spikes_then_climb: .* and 500001 bands' tmp/large.txt
test "$(grep -c '^a century that warms by .* bands' tmp/large.txt)" = 3

# The slowest `latest_at` goes back through a million runs to the first, in under a second.
grep -Eq '^falling: .*; looked back to position 0 in [0-9]{1,3} ms' tmp/large.txt
