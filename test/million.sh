#!/bin/sh
# Runs tests/speed/million.stet, or the program that it's given, in each kind of release build.
# They take turns, since there's a time limit for each split.
set -eu

for build in '' --wasm --js; do
  echo "Release build: ${build:-native}"
  stet run --release $build "${1:-tests/speed/million.stet}"
done
