#!/bin/sh
# Builds and runs README.md's examples. A program in a subfolder sees only what a user would, so the
# package's scope is all that's changed. slow/as_a_dependency.sh runs them in a new project.
set -eu
. trials/examples.sh

mkdir -p tmp
folder=$(mktemp -d tmp/readme_XXXXXX)
trap 'rm -rf "$folder"' EXIT

for n in $(seq "$example_count"); do
  example "$n" | sed 's|^import broadcast/|import |' > "$folder/example_$n.stet"
  stet build "$folder/example_$n.stet" -o "$folder/example"
  check_example "$n" "$folder/example"
done
