#!/bin/sh
# Adds the package to a new project, and proves and runs README.md's examples there. A `proved require`
# on a `pub` function would make that project prove most of this one's claims again.
# It takes over a minute with a cold cache. Run it from the package's top: slow/as_a_dependency.sh
set -eu
. trials/examples.sh

package=$(pwd)
folder=$(mktemp -d)
trap 'rm -rf "$folder"' EXIT

cd "$folder"
stet new . tool empty
stet add "$package" broadcast/staircase
rm -f src/*.tests

# A project's first program is in src, and each other has a folder there.
main_of() {
  if [ "$1" -eq 1 ]; then echo src/main.stet; else echo "src/example_$1/main.stet"; fi
}

for n in $(seq "$example_count"); do
  mkdir -p "$(dirname "$(main_of "$n")")"
  example "$n" > "$(main_of "$n")"
done

stet prove -v > verdicts
if grep '^deps/.*proved' verdicts; then exit 1; fi

for n in $(seq "$example_count"); do
  for flags in "" --dev; do
    stet build "$(main_of "$n")" $flags -o example
    check_example "$n" ./example
  done
done
