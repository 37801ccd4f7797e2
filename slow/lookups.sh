#!/bin/sh
# No call stalls with a thousand checks that each read several lookups, in a hundred shapes.
set -eu

work=$(mktemp -d)
trap 'rm -rf "$work"' EXIT

stet build bench/lookups.stet -o "$work/lookups"
"$work/lookups" 100
