#!/bin/sh
# Follows README.md as a new user would: adds the package to an empty program, pastes in each
# example, and runs it.
set -eu

package=$PWD
work=$(mktemp -d)
trap 'rm -rf "$work"' EXIT

stet new "$work/user" tool empty
cd "$work/user"
stet add "$package" local/xormap

# Prints the lines of the README's nth code block in a language.
block() {
  awk -v language="$1" -v n="$2" '
    /^```/ { inside = ($0 == "```" language && ++seen == n); next }
    inside
  ' "$package/README.md"
}

# These two have tests of their own, on copies that have to stay the same.
block stet 3 | sed 's|local/xormap|xormap|' | diff -u - "$package/demo/receiver.stet"
block stet 4 | sed 's|local/xormap|xormap|' | diff -u - "$package/demo/rebuild.stet"

rm -f src/*
for example in 1 2 3 4; do
  block stet $example > src/main.stet
  block text $example > "$work/promised"
  stet run src/main.stet > "$work/printed"
  diff -u "$work/promised" "$work/printed"
done
