#!/bin/sh
# Follows a million readings of each of many trends, through a built program that fails if one stalls.
set -e
stet build bench/trends.stet -o tmp/trends_bench
tmp/trends_bench 1000000 > tmp/trends.txt
cat tmp/trends.txt

grep -q 'lowest_step: 1, highest_step: 1, .*: 1000000 alerts' tmp/trends.txt
grep -q 'lowest_step: -1, highest_step: -1, .*; 0 precedents and 0 longer runs' tmp/trends.txt
test "$(grep -c ' alerts in .* longer runs in ' tmp/trends.txt)" = 20
