#!/bin/sh
# Runs the README's examples in an empty project, as a user would. It runs in the package's folder.
set -eu

package=$PWD
project=$(mktemp -d)
trap 'rm -rf "$project"' EXIT

# Takes a language and a number, and prints that block of the README, counting from 1.
block() {
  awk -v fence="\`\`\`$1" -v wanted="$2" '
    $0 == "```" { inside = 0 }
    inside { print }
    $0 == fence && ++seen == wanted { inside = 1 }
  ' "$package/README.md"
}

cd "$project"
cp "$package/package.stet" .
stet add "$package" net/red

# The first example draws its own key, so what it prints varies.
block stet 1 > main.stet
stet run main.stet > /dev/null

block stet 2 > main.stet
stet run main.stet > printed
block text 1 | diff - printed >&2

block stet 3 > main.stet
stet run main.stet > printed
block text 2 | diff - printed >&2
