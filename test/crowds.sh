#!/bin/sh
# Runs a million tasks at once through the built kernel. The benchmark checks its own answers, and
# wouldn't end in time if a queue, a timeout, a shutdown, a cancellation or retiring entries took
# quadratic work.
set -e
stet build bench/main.stet -o tmp/bench
timeout 60 tmp/bench 1000000
