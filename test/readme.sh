#!/bin/sh
# Follows README.md as a new user would: adds the package to an empty program, pastes in the
# example, and runs it.
set -eu

package=$PWD
work=$(mktemp -d)
trap 'rm -rf "$work"' EXIT

stet new "$work/user" tool empty
cd "$work/user"
stet add "$package" local/xormap

# Prints the lines of the README's code block in this language.
block() { sed -n "/^\`\`\`$1\$/,/^\`\`\`\$/p" "$package/README.md" | sed '1d;$d'; }

rm -f src/*
block stet > src/main.stet
block text > "$work/promised"
stet run src/main.stet > "$work/printed"
diff -u "$work/promised" "$work/printed"
