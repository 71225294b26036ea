#!/bin/sh
# Runs bench/million.stet as an optimized build, since it has a time limit for each split.
set -eu

folder=$(mktemp -d)
trap 'rm -rf "$folder"' EXIT
stet build bench/million.stet -o "$folder/million"
"$folder/million"
