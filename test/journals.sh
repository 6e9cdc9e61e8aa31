#!/bin/sh
# Compacts long journals with keys. The benchmark fails unless it gets just the right answer, and the
# time limit catches work that has become quadratic. Each takes a few seconds at most.
set -e
stet build bench/journal.stet -o tmp/journal
compacts() { timeout 30 tmp/journal "$@"; }

compacts reversed_loads 2 8
compacts loads 250000 8
compacts truncate 100000
compacts blocked_truncate 100000
compacts opening_clear 1000000
compacts emptied 100000
compacts paused 100000
compacts sorts 200000 8
