#!/bin/sh
# Checks, in an optimized build, that a tick takes no longer with an hour's mix than a minute's.
set -eu

folder=$(mktemp -d)
trap 'rm -rf "$folder"' EXIT

stet build examples/pass_benchmark.stet -o "$folder/pass_benchmark"
"$folder/pass_benchmark"
