#!/bin/sh
# No call stalls with a thousand checks that each read several lookups, in a hundred shapes.
set -eu

sh bench/run.sh shapes 100
