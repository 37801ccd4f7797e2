#!/bin/sh
# A long list behind a gate costs about what its declared order does, over millions of records.
set -eu

sh bench/run.sh long_list
