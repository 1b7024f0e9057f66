#!/bin/sh
# Runs tests/lingering_costs.stet, which fails if a table stays slow. It needs an optimized build,
# since a development one takes minutes, and its vector code would hide the misses of the cache.

set -eu
mkdir -p tmp
stet build tests/lingering_costs.stet -o tmp/lingering_costs
tmp/lingering_costs
