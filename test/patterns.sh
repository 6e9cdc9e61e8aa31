#!/bin/sh
# Checks how the work grows with keys, for logs and rules that are drawn at random.
set -e
stet build checks/patterns.stet -o tmp/patterns
timeout 300 tmp/patterns steps 1 600
timeout 300 tmp/patterns time 1 80
