#!/bin/sh
# Compacts long logs of each shape. The benchmark fails if replaying one gives another state, and
# the time limit catches work that has become quadratic.
set -e
stet build bench/main.stet -o tmp/long_logs
for shape in hot_keys many_keys all_different nested absorbed chain wide_chain all_protected; do
  timeout 60 tmp/long_logs "$shape" 1000000 8
done

# With keys, only a log whose surviving operations are mostly related needs a reach.
stet build bench/keyed.stet -o tmp/long_keyed_logs
for shape in many_keys snapshots clears all_protected hot_keys chain crowded; do
  timeout 60 tmp/long_keyed_logs "$shape" 1000000
done
for shape in one_key snapshots; do
  timeout 60 tmp/long_keyed_logs "$shape" 1000000 8
done

stet build bench/pausing.stet -o tmp/long_pausing
timeout 60 tmp/long_pausing 1000000
