#!/bin/sh
# Builds and runs one of this folder's programs, with and without AVX-512. Tests and .stet scripts
# aren't optimized, so they only run vector code a lane at a time.
set -eu

folder=$(mktemp -d)
trap 'rm -rf "$folder"' EXIT

for flags in "" --no-avx512; do
  stet build "trials/$1.stet" $flags -o "$folder/$1"
  "$folder/$1"
done
