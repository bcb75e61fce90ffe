#!/bin/sh
# Plain tests run as unoptimized native code. A recorded run has to replay in the other builds too.
set -eu

for build in --optimized --js --wasm; do
  stet test "$build" tests/recorded.tests
done
