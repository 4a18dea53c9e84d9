#!/bin/sh
# Adds the package to a new project, and proves and runs README.md's examples there. A `proved require`
# on a `pub` function would make that project prove most of this one's claims again.
# It takes over a minute with a cold cache. Run it from the package's top: slow/as_a_dependency.sh
set -eu

package=$(pwd)
folder=$(mktemp -d)
trap 'rm -rf "$folder"' EXIT

cd "$folder"
stet new . tool empty
stet add "$package" broadcast/staircase
rm -f src/*.tests
example() {
  awk -v wanted="$1" '/^```$/ { inside = 0 } inside && n == wanted; /^```stet$/ { inside = 1; n++ }' \
    "$package/README.md"
}

mkdir src/live src/slow
example 1 > src/main.stet
example 2 > src/live/main.stet
example 3 > src/slow/main.stet

stet prove -v > verdicts
if grep '^deps/.*proved' verdicts; then exit 1; fi

stet build src/main.stet -o example
test "$(./example | grep -c 'bits corrected$')" -eq 10

stet build src/live/main.stet -o live
./live > played
test "$(grep -c '^block ' played)" -eq 9
test "$(sed -n '10,$p' played)" = 'the end, after 263200 bytes'

stet build src/slow/main.stet --dev -o slow
./slow > played
test "$(grep -c '^block .*: 640 bytes$' played)" -eq 44
test "$(sed -n '45,$p' played)" = '7 more reports'
