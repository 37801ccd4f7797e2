#!/bin/sh
# Builds a benchmark and runs it, as in `sh bench/run.sh shapes ties`, from the project's top. Only
# an optimized build shows its speed, and `stet run` doesn't make one.
set -eu

name=$1
shift
work=$(mktemp -d)
trap 'rm -rf "$work"' EXIT

stet build "bench/$name.stet" -o "$work/$name"
"$work/$name" "$@"
