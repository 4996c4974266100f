#!/bin/sh
# Seals, loads, reads and detaches a library of over two million objects, in an optimized build.
# The benchmark panics if any answer is wrong.
set -e
stet build bench/main.stet -o tmp/bench
tmp/bench 3 30000
