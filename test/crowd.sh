#!/bin/sh
# Fails if an edit to a crowd of 200,000 entries gives a wrong answer, or takes over two seconds.
# The program is in a folder of its own so that it's only timed in an optimized build.

set -eu

stet build test/crowd/main.stet -o tmp/crowd
tmp/crowd
