#!/bin/sh
# The expected hash comes from running the same program on the package before it was tuned.
set -e
stet build test/generated.stet -o tmp/generated
test "$(tmp/generated)" = d1ad7ce5e55bb2818ec545083bccf8a2e86a2936edc3235d421c6394f2bbc6a6
