#!/bin/sh
# Adds the package to a new project, and proves and runs README.md's example there. A `proved require`
# on a `pub` function would make that project prove most of this one's claims again.
set -eu

package=$(pwd)
folder=$(mktemp -d)
trap 'rm -rf "$folder"' EXIT

cd "$folder"
stet new . tool empty
stet add "$package" broadcast/staircase
rm -f src/*.tests
sed -n '/^```stet$/,/^```$/p' "$package/README.md" | grep -v '^```' > src/main.stet

stet prove -v > verdicts
if grep '^deps/.*proved' verdicts; then exit 1; fi

stet build -o example
test "$(./example | grep -c 'bits corrected$')" -eq 10
