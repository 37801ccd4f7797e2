#!/bin/sh
# No call stalls with a thousand checks that each read several lookups.
set -eu

sh bench/run.sh shapes lookups 6
