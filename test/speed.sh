#!/bin/sh
# No call stalls with a thousand checks. Only an optimized build shows that.
set -eu

work=$(mktemp -d)
trap 'rm -rf "$work"' EXIT

stet build bench/shapes.stet -o "$work/shapes"
"$work/shapes"

stet build bench/saves.stet -o "$work/saves"
"$work/saves"
