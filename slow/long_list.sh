#!/bin/sh
# A long list behind a gate costs about what its declared order does, over millions of records.
set -eu

work=$(mktemp -d)
trap 'rm -rf "$work"' EXIT

stet build bench/long_list.stet -o "$work/long_list"
"$work/long_list"
