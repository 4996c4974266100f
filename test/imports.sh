#!/bin/sh
# Rechecks libraries whose modules have many imports. The benchmark panics if that's too slow.
set -e
stet build bench/imports.stet -o tmp/imports-bench
tmp/imports-bench
