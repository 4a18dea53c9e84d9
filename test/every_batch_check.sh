#!/bin/sh
# This takes ten times as long without AVX-512, so it only runs the build that users get.
set -eu

folder=$(mktemp -d)
trap 'rm -rf "$folder"' EXIT

stet build trials/every_batch_check.stet -o "$folder/every_batch_check"
"$folder/every_batch_check"
