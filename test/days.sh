#!/bin/sh
# Runs three full-size working days. The checksum covers every change, cursor and image, and is the
# one that the untuned code gave, whose copy is in tests/plain.
set -e
mkdir -p tmp
stet build bench/days.stet -o tmp/days-test
test "$(tmp/days-test 3 digest)" = 9e4d58dfa0bd1d31
