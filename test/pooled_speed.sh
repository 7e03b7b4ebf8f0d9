#!/bin/sh
# The times that are allowed are for a built program, and a script in Stet isn't optimized.
set -e
mkdir -p tmp
stet build bench/pooled_speed.stet -o tmp/pooled_speed
tmp/pooled_speed
