#!/bin/sh
# Updates modules that have a chain or a cycle of a million objects, among other shapes. Each takes
# under a second, and would take hours if the time grew with the square of the size.
set -e
stet build bench/updating.stet -o tmp/updating-bench
tmp/updating-bench 1000000
