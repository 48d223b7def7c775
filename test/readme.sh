#!/bin/sh
# README.md's example, run as it's shown there.
set -e
. "$(dirname "$0")/helpers.sh"

readme=$(dirname "$0")/../README.md

# Prints the contents of every block in the language $1.
blocks() {
  sed -n "/^\`\`\`$1\$/,/^\`\`\`\$/p" "$readme" | grep -v '^```'
}

blocks sh > example
shown=$(blocks text)
whole() { "$PROGRAM" "$@"; }
mkdir empty
(cd empty && . ../example) > log 2>&1
holds log "$shown"
