#!/bin/sh
# Checks that using a kernel adds nothing to the memory that making it left resident.
set -e
if [ ! -r /proc/self/smaps_rollup ]; then
  echo "this system doesn't report a process's resident memory" > "$SKIP_FILE"
  exit 0
fi

stet build bench/memory.stet -o tmp/memory
for load in deadlines small_calls large_calls; do tmp/memory $load; done
