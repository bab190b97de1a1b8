#!/bin/sh
# Runs README.md's first example as it's shown, with the built program in place of a release.
set -eu
readme=$(dirname "$0")/../README.md

# Prints the first block that's fenced as this language.
block() {
  awk -v fence="\`\`\`$1" 'inside && /^```/ { exit } inside; $0 == fence { inside = 1 }' "$readme"
}

mkdir out
ln -s "$PROGRAM" out/road
block sh | grep -v '^stet release ' | sh -e > printed
[ -s printed ]
block text | diff - printed
