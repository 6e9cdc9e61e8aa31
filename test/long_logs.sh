#!/bin/sh
# Compacts long logs of each shape. The benchmark fails if replaying one gives another state, and
# the time limit catches work that has become quadratic.
set -e
stet build bench/main.stet -o tmp/long_logs
for shape in hot_keys many_keys all_different nested absorbed chain wide_chain all_protected; do
  timeout 60 tmp/long_logs "$shape" 1000000 8
done
