#!/bin/sh
# Builds and runs README.md's examples. A program in a subfolder sees only what a user would, so the
# package's scope is all that's changed. slow/as_a_dependency.sh runs them in a new project.
set -eu

mkdir -p tmp
folder=$(mktemp -d tmp/readme_XXXXXX)
trap 'rm -rf "$folder"' EXIT

run_example() {
  awk -v wanted="$1" '/^```$/ { inside = 0 } inside && n == wanted; /^```stet$/ { inside = 1; n++ }' \
    README.md | sed 's|^import broadcast/|import |' > "$folder/example_$1.stet"
  stet build "$folder/example_$1.stet" -o "$folder/example"
  "$folder/example" > "$folder/played"
}

# A new example has to be added here.
test "$(grep -c '^```stet$' README.md)" -eq 3

run_example 1
test "$(grep -c 'bits corrected$' "$folder/played")" -eq 10

run_example 2
test "$(grep -c '^block ' "$folder/played")" -eq 9
test "$(sed -n '10,$p' "$folder/played")" = 'the end, after 263200 bytes'

run_example 3
test "$(grep -c '^block .*: 640 bytes$' "$folder/played")" -eq 44
test "$(sed -n '45,$p' "$folder/played")" = '7 more reports'
