#!/bin/sh
# Trims `large` at full size, which is about two minutes' work for one core. Run it from the project's
# top, after `stet build`.
set -e
program=${PROGRAM:-tmp/main}

start=$(date +%s)
result=$("$program" trim 36000 large | sed -n 's/^result: //p')
seconds=$(($(date +%s) - start))
echo "$result, in $seconds s"

"$program" pace 36000 "$result" | grep -q '^keeps up  *yes$'

# It may take 120 seconds of one core's time for every 50 of its 128 pings.
[ $((seconds * $(nproc))) -lt $((120 * 128 / 50)) ]
