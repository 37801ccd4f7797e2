#!/bin/sh
# No call stalls with a thousand checks.
set -eu

sh bench/run.sh shapes ties
sh bench/run.sh saves
