#!/bin/sh
# Hands in all 1,000 modules of the benchmark's library, one by one. The benchmark panics if that
# takes over twice as long as a single update that replaces them all.
set -e
stet build bench/library.stet -o tmp/steps-bench
tmp/steps-bench 1000 steps > tmp/steps-answers
diff - tmp/steps-answers <<END
added: 0 of 1000 modules needed rechecking
changed: 999 of 1000 modules needed rechecking
END
